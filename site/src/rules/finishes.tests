import ./days { days }

fn words_of_finishes(day: Int) -> List<Text> {
  market = days[day - 1].market() else panic("day {day} has no market")
  all(market).map(finish => finish.map(placement => placement.word).join(" ")).sorted()
}

test "a market's finishes include those that aren't its answers" {
  expect words_of_finishes(1) == ["beard spoon planet", "planet spoon beard"]
}

test "a word that lasts on a stall is in no finish there if another stall needs it" {
  // FORAGE lasts on stall 1, and BELLOW on stall 3.
  expect words_of_finishes(6) == ["palace bellow deprive forage"]
}
