fn read(word: Str, start: Column, lean: Side, train: Train) -> Text {
  Placement { word, start }.fold(Crossing { rails: 5, lean }.span(train)).reading()
}

test "PLANET becomes PLANT, PLAT or PET" {
  expect read("planet", 1, :left, :milk) == "plant"
  expect read("planet", 1, :left, :local) == "plat"
  expect read("planet", 3, :left, :timber) == "pet"
}

test "only a train of even width leans" {
  expect Train.all.map(train => read("abcdefg", 2, :left, train))
    == ["abcefg", "abefg", "abfg", "afg"]
  expect Train.all.map(train => read("abcdefg", 2, :right, train))
    == ["abcefg", "abcfg", "abfg", "abg"]
}

test "a train can take a whole end of a word" {
  expect read("splash", 4, :left, :circus) == "ash"
  expect read("boards", 1, :right, :circus) == "boa"
}

expect Train.all.map(train => train.time()) == ["07:15", "10:40", "14:20", "18:05"]
