test "an address names a day or a fair, or else nothing" {
  expect Outing.from_query("12", none) == :day(12)
  expect Outing.from_query(none, "0") == :fair(0)
  for day in ["0", "13", "-1", "two", "", "99999999999999999999"] {
    expect Outing.from_query(day, none) is none
  }

  expect Outing.from_query(none, "-5") is none and Outing.from_query(none, none) is none
}

test "a fair is named for its date, if its number is one" {
  date = time.Date.parse("2027-01-09") else panic("not a date")
  expect fair_of(date) == :fair(20270109)
  expect (fair_of(date).label(), fair_of(date).title()) == ("Daily fair", "9 January 2027")
  expect Outing.fair(20270231).title() == "Fair no. 20270231"
  expect Outing.fair(1010101).label() == "Travelling fair"
}

expect Outing.day(11).next_day() == :day(12) and Outing.day(12).next_day() is none
