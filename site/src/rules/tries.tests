import ./prize_fairs

const today: time.Date = time.Date.of(2027, 1, 9) else panic("not a date")

// Prize fair 42 with its answers laid, apart from the `wrong` rows, which have spares.
fn arranged(wrong: [Int]) -> Game {
  var game = Game.new(prize_fairs.market(42))
  for row, answer in copy game.market.answers { _ = game.lay(answer.word, row, answer.start) }
  for i, row in wrong { _ = game.lay_centered(["barren", "busily"][i], row) }
  game
}

type Deed = hint | win | lose | lose_another_way | run_with_a_gap

fn play(deeds: [Deed]) -> Card {
  var card = Card(), gap = arranged([])
  gap.take_back("terrace")
  for deed in deeds {
    match deed {
      :hint => card.count_hint()
      :win => card.count_run(arranged([]), today)
      :lose => card.count_run(arranged([1, 4]), today)
      :lose_another_way => card.count_run(arranged([0]), today)
      :run_with_a_gap => card.count_run(gap, today)
    }
  }

  card
}

fn standing(deeds: [Deed]) -> (Int, Award?) {
  card = play(deeds)
  (card.tries_left(), card.award())
}

test "a win on the first, second or third try is Gold, Silver or Bronze" {
  expect standing([]) == (3, none)
  expect standing([:win]) == (2, :gold)
  expect standing([:hint, :win]) == (1, :silver)
  expect standing([:lose, :lose_another_way, :win]) == (0, :bronze)
  expect standing([:lose, :hint, :lose_another_way]) == (0, :no_rosette)
}

test "a run with a bare stall uses no try, and nor does one that's been tried" {
  expect standing([:run_with_a_gap]) == (3, none)
  expect standing([:lose, :lose_another_way, :lose, :lose_another_way]) == (1, none)
}

test "nothing counts once the result is decided" {
  expect play([:win, :lose, :hint]) == play([:win])
  expect play([:hint, :hint, :hint, :win, :hint]) == play([:hint, :hint, :hint])
}

test "a run notes which stalls traded all day" {
  expect play([:lose]).tries is [:run(run)] and run.traded == [true, false, true, true, false]
}

test "the same words in other folds are another arrangement" {
  var game = arranged([1, 4])
  card = play([:lose])
  expect card.terms(game) == :free
  game.slide("terrace", -1)
  expect card.terms(game) == :one_try
}

test "a card reads back as it was saved" (deeds: [Deed; 4]) {
  card = play(deeds)
  expect json.try_decode<Card>(json.encode(card)) == card
}
