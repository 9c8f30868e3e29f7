// The market that's open, and what the player does to its stalls.
import ../rules/game { Game }
import ../rules/outings { Outing }
import ./progress
import ./service
import ./travel

pub var outing = travel.destination()
pub var game = progress.resume(@outing)

// A word that's been chosen, and is waiting for a stall to be chosen too.
pub var in_hand: Text? = none

pub fn open(wanted: Outing) {
  @outing = wanted
  @game = progress.resume(wanted)
  @in_hand = none
}

// Every move comes through here, so none can be made under a moving train.
fn change(make_move: fn(edit Game)) {
  if service.is_running { return }
  @in_hand = none
  before = copy @game.rows
  make_move(edit @game)
  if @game.rows != before { progress.save(@outing, @game) }
}

pub fn pick_up(word: Str) {
  @in_hand = if service.is_running or @in_hand == word { none } else { word }
}

pub fn let_go() { @in_hand = none }

pub fn put_down(row: Int) {
  word = copy @in_hand else return
  change(it => { _ = it.lay_centered(word, row) })
}

pub fn take_back(word: Str) { change(it => it.take_back(word)) }

pub fn slide(word: Str, step: Int) { change(it => it.slide(word, step)) }

pub fn move_to_bare_stall(word: Str, step: Int) { change(it => it.move_to_bare_stall(word, step)) }

pub fn rearrange(next: Game) { change(it => it = next) }
