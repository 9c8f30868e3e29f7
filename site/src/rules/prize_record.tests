import ./outings { Outing }

fn date(text: Str) -> time.Date { time.Date.parse(text) else panic("{text} isn't a date") }

fn win(edit record: Record, fair: Str, on: Str) {
  number = number_of(date(fair))
  var game = Outing.prize(number).new_game()
  for row, answer in copy game.market.answers { _ = game.lay(answer.word, row, answer.start) }
  record.count_run(number, game, date(on))
}

fn new_year() -> Record {
  var record = Record()
  for day in ["2026-12-30", "2026-12-31", "2027-01-01"] { win(edit record, day, day) }
  record
}

test "the streak ends yesterday while today is undecided, and is gone a day later" {
  var record = new_year()
  expect Record().streak(date("2027-01-02")) == 0 and record.streak(date("2027-01-01")) == 3
  for _ in 0..2 { record.count_hint(20270102) }
  expect record.streak(date("2027-01-02")) == 3 and record.streak(date("2027-01-03")) == 0
}

test "any rosette today adds to the streak, and no rosette ends it" {
  var record = new_year()
  hints = each(0..=3)
  for _ in 0..hints { record.count_hint(20270102) }
  win(edit record, "2027-01-02", "2027-01-02")
  expect record.streak(date("2027-01-02")) == [4, 4, 4, 0][hints]
}

test "a rosette that's won late is kept, but doesn't mend the streak" {
  var record = new_year()
  win(edit record, "2027-01-02", "2027-01-03")
  expect record.card(20270102).award() == :gold and record.streak(date("2027-01-03")) == 0
  win(edit record, "2027-01-03", "2027-01-03")
  expect record.streak(date("2027-01-03")) == 1
}

test "a rosette that's won early counts once its date has come" {
  var record = new_year()
  win(edit record, "2027-01-02", "2026-12-25")
  expect record.streak(date("2027-01-01")) == 3 and record.streak(date("2027-01-02")) == 4
}

test "running the winning arrangement again doesn't change when it was won" {
  var record = new_year()
  win(edit record, "2027-01-01", "2027-01-02")
  expect record == new_year()
}

test "a leap day has to be won too" {
  var record = Record()
  for day in ["2028-02-28", "2028-03-01"] { win(edit record, day, day) }
  expect record.streak(date("2028-03-01")) == 1
  win(edit record, "2028-02-29", "2028-02-29")
  expect record.streak(date("2028-03-01")) == 3
}

test "rosettes from two browsers make one streak, and each keeps the date that it was won" {
  var record = new_year(), other = Record()
  win(edit other, "2027-01-02", "2027-01-02")
  win(edit other, "2026-12-29", "2026-12-30")
  win(edit other, "2026-12-31", "2027-01-02")
  record.take_in(other)
  expect record.card(20261229).award() == :gold and record.streak(date("2027-01-02")) == 4
}

test "the largest numbers keep their own tries when they're saved" {
  var record = Record()
  record.count_hint(Int.max_value())
  saved = json.decode<Record>(json.encode(record))
  expect saved.card(Int.max_value()).tries_left() == 2
  expect saved.card(Int.max_value() - 1).tries_left() == 3
}
