import test_tabs { BrowserTab, css, open_blank_tab, open_tab, wait }
import time
import ../helpers { Silence, lay, readings, run_trains, title, verdicts, win }
import ../rules/fairs
import ../rules/prize_fairs
import ./speaker { Speaker }

with test_tabs, Speaker = Silence {}

test "winning a day offers the next, which is also where the page then opens" {
  tab = open_tab("/")
  expect readings(tab) == ["PLANT", "PLAT"] and not tab.is_visible("Next day")
  lay(tab, "SPOON", 2)
  tab.click("Slide SPOON right")
  lay(tab, "BEARD", 3)
  tab.click("Slide BEARD left")
  run_trains(tab)
  expect tab.is_visible("9 of 9 coins") and tab.is_visible("Every stall traded all day!")
  expect tab.count(css(".confetti")) == 1
  tab.click("Next day")
  expect title(tab) == "Round the bend" and tab.count(css(".result, .word, .confetti")) == 0
  expect tab.texts(css(".tag")) == ["CASTLE", "FLOUR", "GAMBLE", "PETAL"]
  tab.visit("/")
  expect title(tab) == "Round the bend"
}

test "two stars are kept and lit, but don't finish a day" {
  tab = open_tab("/")
  lay(tab, "SPOON", 2)
  tab.click("Slide SPOON right")
  lay(tab, "BEARD", 3)
  tab.click("Slide BEARD right")
  run_trains(tab)
  expect tab.is_visible("7 of 9 coins") and tab.is_visible("2 of 3 stalls traded all day.")
  expect tab.count(css(".result .stars .won")) == 2
  expect tab.count(css(".confetti")) == 0 and not tab.is_visible("Next day")
  tab.visit("/")
  expect title(tab) == "Opening day" and tab.count(css(".notice .stars .won")) == 2
}

test "a market's verdicts are left behind with it" {
  tab = open_tab("/?day=1")
  run_trains(tab)
  expect verdicts(tab) == ["1 coin", "2 coins"]
  tab.click("Markets")
  tab.click("Day 2: Round the bend, 0 of 3 stars")
  tab.back()
  expect verdicts(tab) == ["a word?", "a word?"] and tab.count(css(".result")) == 0
}

test "leaving a market while a train is in it calls the train off" {
  tab = open_tab("/?day=1")
  tab.click("Run the trains")
  wait(1s)
  tab.click("Markets")
  tab.click("Day 5: Word gets around, 0 of 3 stars")
  wait(8s)
  expect tab.count(css(".passing, .result")) == 0
  tab.back()
  expect title(tab) == "Opening day" and verdicts(tab) == ["a word?", "a word?"]
}

test "a fair's address gives someone else the same fair" {
  tab = open_tab("/")
  tab.click("Markets")
  tab.click("Travelling fair")
  expect title(tab).starts_with("Fair no. ") and tab.count(css(".tag")) == 7
  friend = open_tab(tab.address(), browser: "friend")
  expect friend.texts(css(".tag")) == tab.texts(css(".tag"))
}

// A page runs as JavaScript, whose numbers aren't those of the rules' own tests.
test "a fair is the same in the browser, even with the largest number" {
  tab = open_tab("/?fair=20270109")
  expect tab.texts(css(".tag")).join(" ") == "BROWSERS BURST GARBLE MOPEDS PASTELS RETREAD SPLAT"
  tab.visit("/?fair={Int.max_value()}")
  largest = fairs.market(Int.max_value()) else panic("the largest number has no fair")
  expect tab.texts(css(".tag")) == largest.cart.map(word => word.upper_ascii())
}

test "a prize fair is the same in the browser, even with the largest number" {
  number = each(0, 20270109, Int.max_value())
  tab = open_tab("/?prize={number}")
  expect tab.is_visible("Prize fair") and tab.address() == "/?prize={number}"
  expect tab.texts(css(".tag")) == prize_fairs.market(number).cart.map(word => word.upper_ascii())
}

test "a mistyped address opens the first day" {
  expect title(open_tab("/?day=99&fair=x")) == "Opening day"
}

fn open_after_winning(day_count: Int) -> BrowserTab {
  tab = open_tab("/?day=1")
  var won = List<Text>()
  for day in 1..=day_count { won.push("\"day {day}\":\{\"best\":3}") }
  tab.store(:local, "railway-market", "\{\"markets\":\{{won.join(",")}}}")
  tab.visit("/")
  tab
}

test "the last day comes before the fairs" {
  expect title(open_after_winning(11)) == "The grand market"
}

test "today's fair is that of the player's own date" {
  // A test starts at 09:00 UTC on 1 March 2027.
  (zone, date) = each(("Pacific/Honolulu", "28 February 2027"), ("Asia/Tokyo", "1 March 2027"))
  tab = open_blank_tab()
  tab.set_time_zone(zone)
  tab.visit("/")
  tab.click("Markets")
  tab.click("Today's fair: {date}, 0 of 3 stars")
  expect title(tab) == date
}

test "once every day is won, the page opens at today's fair, and its address says so" {
  tab = open_after_winning(12)
  today = time.date(Clock.now())
  expect tab.address() == "/?fair={today.year}{today.month.zero_pad(2)}{today.day.zero_pad(2)}"
  expect tab.is_visible("Daily fair")
}

test "going from a full market to a smaller one leaves nothing behind" {
  tab = open_tab("/?day=12")
  win(tab)
  tab.click("Take back STARRING")
  tab.click("STARRING")
  tab.click("Markets")
  tab.click("Day 1: Opening day, 0 of 3 stars")
  expect readings(tab) == ["PLANT", "PLAT"] and tab.count(css(".landing, .result")) == 0
}

test "Back returns to a day that was won at the site's own address" {
  tab = open_tab("/")
  win(tab)
  tab.click("Next day")
  tab.back()
  expect title(tab) == "Opening day"
}

test "the address gives anyone the market that's open, however it was reached" {
  tab = open_after_winning(each(0, 5, 12))
  tab.visit(each("/", "/?day=99", "/?fair=x", "/?day=&fair=", "/?day=3", "/?day=0&fair=4"))
  friend = open_blank_tab(browser: "friend")

  // Left to its own progress, this browser would open the second day.
  friend.store(:local, "railway-market", `{"markets":{"day 1":{"best":3}}}`)
  friend.visit(tab.address())
  expect title(friend) == title(tab)
}
