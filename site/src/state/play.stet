// The market that's open, and what the player does to its stalls.
import widgets/dialog
import widgets/toasts
import ../rules/game { Game, Step }
import ../rules/hints
import ../rules/outings { Outing }
import ./dragging
import ./prizes
import ./progress
import ./service
import ./sound
import ./travel

pub var outing = travel.destination()

// The words as the player's last move left them.
pub var settled = progress.resume(@outing)

// Where a word that's being dragged would land. It's only shown there, so a word that it passes
// over isn't knocked off its stall.
pub data Preview { word: Text, row: Int, start: Int }

var preview: Preview? = none

// The market as it's shown.
pub live game = with_preview(@settled, @preview)

fn with_preview(take shown: Game, landing: Preview?) -> Game {
  if landing is some(it) { _ = shown.lay(it.word, it.row, it.start) }
  shown
}

// A word that's been chosen, and is waiting for a stall to be chosen too.
pub var in_hand: Text? = none

// What the latest hint said. It goes at the next move.
pub var hint_text: Text? = none

pub fn open(wanted: Outing) {
  @outing = wanted
  @settled = progress.resume(wanted)
  ask_for_hint.stop()
  tidy_up()
}

live saved = progress.saved_game(@outing, @settled.market)

// Another tab's moves are taken up here, or this tab's next move would wipe them out.
task follow_other_tabs {
  run while not service.is_running
  restart on @saved

  newest = copy @saved else return
  if newest.rows == @settled.rows { return }
  @settled = newest
  tidy_up()
}

pub fn tidy_up() {
  let_go()
  @hint_text = none
  offer_undo.stop()
}

// Every move comes through here, so none can be made under a moving train.
fn change(make_move: fn(edit Game)) {
  if service.is_running { return }
  before = copy @settled.rows
  shown = copy @game.rows
  make_move(edit @settled)
  let_go()
  if @game.rows != shown { sound.clack() }
  if @settled.rows == before { return }
  tidy_up()
  progress.save_words(@outing, @settled)
}

// Shows where a dragged word would land, and returns whether there's such a place.
pub fn show_landing(landing: Preview?) -> Bool {
  shown = copy @game.rows
  @in_hand = none
  @preview = landing
  if @game.rows != shown { sound.clack() }
  landing is some(it) and @game.row_of(it.word) == it.row
}

pub fn drop() {
  landing = copy @preview else return
  change(it => { _ = it.lay(landing.word, landing.row, landing.start) })
}

pub fn pick_up(word: Str) {
  @in_hand = if service.is_running or @in_hand == word { none } else { word }
}

pub fn let_go() {
  @in_hand = none
  @preview = none
}

pub fn put_down(row: Int) {
  word = copy @in_hand else return
  change(it => { _ = it.lay_centered(word, row) })
}

pub fn take_back(word: Str) { change(it => it.take_back(word)) }

pub fn slide(word: Str, step: Step) { change(it => it.slide(word, step)) }

pub fn move_to_bare_stall(word: Str, step: Step) { change(it => it.move_to_bare_stall(word, step)) }

pub action ask_for_hint() {
  skip if running

  if service.is_running { return }
  if prizes.tries_for_hint() is some(tries_left) {
    dragging.cancel()
    is_agreed = await dialog.confirm(
      if tries_left == 1 { "Use your last try for a hint?" } else { "Use a try for a hint?" },
      detail: "A hint uses a try, even if it only says that every stall is ready.",
      accept: "Use a try",
      decline: "No hint",
      is_destructive: true,
    )
    if not is_agreed or not prizes.pay_for_hint() { return }
  }

  give_hint()
}

fn give_hint() {
  hint = hints.next(@settled) else {
    @hint_text = "Every stall is ready for the trains."
    return
  }

  said = hints.wording(@settled, hint)
  change(it => hints.follow(edit it, hint))
  @hint_text = said
}

pub fn clear() {
  if service.is_running or @settled.is_empty() { return }
  before = copy @settled
  change(it => it = Game.new(before.market))
  offer_undo(before)
}

// The offer ends at the next move, so Undo can't wipe out newer work.
action offer_undo(before: Game) {
  restart if running

  if await toasts.show_with_button("The words are back on the cart.", "Undo") {
    change(it => it = before)
  }
}
