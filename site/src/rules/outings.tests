test "an address names a day or a fair, or else nothing" {
  expect Outing.from_query("12", none, none) == :day(12)
  expect Outing.from_query(none, "0", none) == :fair(0)
  for day in ["0", "13", "-1", "two", "", "99999999999999999999"] {
    expect Outing.from_query(day, none, none) is none
  }

  expect Outing.from_query(none, "-5", none) is none and Outing.from_query(none, none, none) is none
}

test "a fair is named for its date, if its number is one" {
  date = time.Date.parse("2027-01-09") else panic("not a date")
  expect fair_of(date) == :fair(20270109)
  expect (fair_of(date).label(), fair_of(date).title()) == ("Daily fair", "9 January 2027")
  expect Outing.fair(20270231).title() == "Fair no. 20270231"
  expect Outing.fair(1010101).label() == "Travelling fair"
}

test "a prize fair takes the numbers that a fair does, and is named in the same way" {
  for number in [0, 42, Int.max_value()] {
    expect Outing.from_query(none, none, "{number}") == :prize(number)
  }

  for number in ["-1", "x", "", "99999999999999999999"] {
    expect Outing.from_query(none, none, number) is none
  }

  expect Outing.from_query(none, "5", "6") == :fair(5)
  expect Outing.prize(20270109).title() == "9 January 2027"
  expect Outing.prize(20270231).title() == "Prize fair no. 20270231"
}

expect Outing.day(11).next_day() == :day(12) and Outing.day(12).next_day() is none
