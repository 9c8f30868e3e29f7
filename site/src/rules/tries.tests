import ./prize_fairs

const today: time.Date = time.Date.of(2027, 1, 9) else panic("not a date")
const fair = prize_fairs.market(42)

// Prize fair 42 with its answers laid, apart from the `wrong` rows, which have spares.
fn arranged(wrong: [Int]) -> Game {
  var game = Game.new(fair)
  for row, answer in copy game.market.answers { _ = game.lay(answer.word, row, answer.start) }
  for i, row in wrong { _ = game.lay_centered(["barren", "busily"][i], row) }
  game
}

type Deed = hint | win | lose | lose_another_way | run_with_a_gap

fn play(deeds: [Deed]) -> Card {
  var card = Card(), gap = arranged([])
  gap.take_back("terrace")
  for deed in deeds {
    match deed {
      :hint => card.count_hint()
      :win => card.count_run(arranged([]), today)
      :lose => card.count_run(arranged([1, 4]), today)
      :lose_another_way => card.count_run(arranged([0]), today)
      :run_with_a_gap => card.count_run(gap, today)
    }
  }

  card
}

fn standing(deeds: [Deed]) -> (Int, Award?) {
  card = play(deeds)
  (card.tries_left(), card.award())
}

test "a win on the first, second or third try is Gold, Silver or Bronze" {
  expect standing([]) == (3, none)
  expect standing([:win]) == (2, :gold)
  expect standing([:hint, :win]) == (1, :silver)
  expect standing([:lose, :lose_another_way, :win]) == (0, :bronze)
  expect standing([:lose, :hint, :lose_another_way]) == (0, :no_rosette)
}

test "a run with a bare stall uses no try, and nor does one that's been tried" {
  expect standing([:run_with_a_gap]) == (3, none)
  expect standing([:lose, :lose_another_way, :lose, :lose_another_way]) == (1, none)
}

test "nothing counts once the result is decided" {
  expect play([:win, :lose, :hint]) == play([:win])
  expect play([:hint, :hint, :hint, :win, :hint]) == play([:hint, :hint, :hint])
}

test "a run notes which stalls traded all day" {
  expect play([:lose]).tries is [:run(run)] and run.traded == [true, false, true, true, false]
}

test "the same words in other folds are another arrangement" {
  var game = arranged([1, 4])
  card = play([:lose])
  expect card.terms(game) == :free
  game.slide("terrace", -1)
  expect card.terms(game) == :one_try
}

test "a card reads back as it was saved" (deeds: [Deed; 4]) {
  card = play(deeds)
  expect json.try_decode<Card>(json.encode(card)) == card
}

fn after_load(here: [Deed], file: [Deed]) -> Card {
  var card = play(here)
  card.take_in(play(file))
  card
}

test "a later copy of a card carries on, and an earlier one gives nothing back" (deeds: [Deed; 4]) {
  earlier = deeds[..each(0..=4)]
  expect after_load(earlier, deeds) == play(deeds) and after_load(deeds, earlier) == play(deeds)
}

test "tries that were used in two browsers add up" {
  expect after_load([:lose], [:win]) == play([:lose, :win])
  expect after_load([:hint], [:lose, :win]).award() == :bronze
  expect after_load([:lose, :lose_another_way], [:hint, :win]).award() == :no_rosette
  expect after_load([:lose, :hint], [:hint, :lose]) == play([:lose, :hint])
  expect after_load([:lose, :hint], [:hint, :hint]) == play([:lose, :hint, :hint])
}

test "a decided result stays, whether the other browser's is better or worse" {
  expect after_load([:hint, :hint, :hint], [:win]) == play([:hint, :hint, :hint])
  expect after_load([:hint, :win], [:win]) == play([:hint, :win])
  expect after_load([:win], [:hint, :hint, :hint]) == play([:win])
}

test "a run that both browsers made counts once, even on different dates" {
  var card = Card()
  card.count_run(arranged([1, 4]), today.plus_days(1) else panic("no tomorrow"))
  card.take_in(play([:lose, :win]))
  expect card.award() == :silver
}

test "a decided card decides the one that takes it in, and taking it in again does nothing" (
  here: [Deed; 3],
  file: [Deed; 3],
) {
  var card = after_load(here, file)
  expect play(file).award() is none or card.award() is not none
  card.take_in(play(file))
  expect card == after_load(here, file)
}
