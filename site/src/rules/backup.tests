// This is a file as the page first wrote them, and it has to go on opening.
const first_file = `{"game":"The Railway Market","progress":{"markets":{`
  + `"day 12":{"best":1,"words":[{"word":"flour","row":0,"start":3}]},`
  + `"fair 0":{"best":0,"words":[]},"prize 43":{"best":2,"words":[]}}},`
  + `"prizes":{"cards":[[43,{"tries":["hint",{"run":{"rows":[`
  + `{"word":"a","start":1},{"word":"b","start":2},{"word":"c","start":3},`
  + `{"word":"d","start":4},{"word":"e","start":5}],`
  + `"traded":[true,false,true,true,true],"date":"2027-01-09"}}]}]]}}`

test "a file has its markets and tries, and is written as it was read" {
  backup = Backup.read(first_file)
  expect backup.progress.markets.keys() == ["day 12", "fair 0", "prize 43"]
  expect backup.prizes.card(43).tries_left() == 1
  expect Backup.of(backup.progress, backup.prizes).text() == first_file
}

test "a file still opens once it's been laid out by an editor" {
  expect Backup.read(json.pretty(first_file) + "\n") == Backup.read(first_file)
}

test "a file that's cut short anywhere is refused" {
  expect Backup.read("") fails Refusal.empty
  for size in 1..first_file.size { expect Backup.read(first_file[..size]) fails Refusal.damaged }
}

test "other files aren't saved progress" {
  stored = `{"markets":{"day 2":{"best":3}}}`
  for text in ["\{}", "[]", "null", "hello", stored, first_file.replace("Railway", "Canal")] {
    expect Backup.read(text) fails Refusal.not_progress
  }
}

test "a file with something that the page never saves is refused" {
  (right, wrong) = each(
    ("day 12", "day 13"),
    ("day 12", "day 0"),
    ("day 12", "day 012"),
    ("fair 0", "fair -1"),
    ("fair 0", "fete 0"),
    ("fair 0", "fair 99999999999999999999"),
    ("prize 43", "prize 44"),
    (`"best":2`, `"best":4`),
    (`"hint"`, `"hint","hint","hint"`),
    (`"hint"`, `"peek"`),
    ("true,false,true,true,true", ""),
    (`{"word":"a","start":1},`, ""),
    ("2027-01-09", "2027-02-30"),
    (`"prizes"`, `"prices"`),
  )
  expect Backup.read(first_file.replace(right, wrong)) fails Refusal.damaged
}

test "a prize fair that has a try and no words is one of the file's markets" {
  var prizes = Record()
  prizes.count_hint(Int.max_value())
  backup = Backup.read(Backup.of(Progress {}, prizes).text())
  expect backup.progress.markets.keys() == ["prize {Int.max_value()}"] and backup.prizes == prizes
}

expect time.Date.of(2027, 1, 9).map(file_name) == "railway-market-2027-01-09.json"
