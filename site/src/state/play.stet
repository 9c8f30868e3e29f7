// The market that's open, and what the player does to its stalls.
import widgets/toasts
import ../rules/game { Game, Step }
import ../rules/hints
import ../rules/outings { Outing }
import ./progress
import ./service
import ./sound
import ./travel

pub var outing = travel.destination()
pub var game = progress.resume(@outing)

// A word that's been chosen, and is waiting for a stall to be chosen too.
pub var in_hand: Text? = none

// What the latest hint said. It goes at the next move.
pub var hint_text: Text? = none

pub fn open(wanted: Outing) {
  @outing = wanted
  @game = progress.resume(wanted)
  tidy_up()
}

pub fn tidy_up() {
  @in_hand = none
  @hint_text = none
  offer_undo.stop()
}

// Every move comes through here, so none can be made under a moving train.
fn change(make_move: fn(edit Game)) {
  if service.is_running { return }
  tidy_up()
  before = copy @game.rows
  make_move(edit @game)
  if @game.rows == before { return }
  progress.save(@outing, @game)
  sound.clack()
}

pub fn pick_up(word: Str) {
  @in_hand = if service.is_running or @in_hand == word { none } else { word }
}

pub fn let_go() { @in_hand = none }

pub fn put_down(row: Int) {
  word = copy @in_hand else return
  change(it => { _ = it.lay_centered(word, row) })
}

pub fn take_back(word: Str) { change(it => it.take_back(word)) }

pub fn slide(word: Str, step: Step) { change(it => it.slide(word, step)) }

pub fn move_to_bare_stall(word: Str, step: Step) { change(it => it.move_to_bare_stall(word, step)) }

pub fn rearrange(next: Game) { change(it => it = next) }

pub fn give_hint() {
  if service.is_running { return }
  hint = hints.next(@game) else {
    @hint_text = "Every stall is ready for the trains."
    return
  }

  change(it => hints.follow(edit it, hint))
  name = hint.placement.word.upper_ascii()
  @hint_text = match hint.help {
    :word => "{name} suits stall {hint.row + 1}. See if you can find its fold."
    :move(from) => "{name} suits stall {hint.row + 1}. It came from stall {from + 1}, because the market can't be finished with it there."
    :slide => "That's where {name} folds."
  }
}

pub fn clear() {
  if service.is_running or @game.is_empty() { return }
  before = copy @game
  rearrange(Game.new(@game.market))
  offer_undo(before)
}

// The offer ends at the next move, so Undo can't wipe out newer work.
action offer_undo(before: Game) {
  restart if running

  if await toasts.show_with_button("The words are back on the cart.", "Undo") { rearrange(before) }
}
