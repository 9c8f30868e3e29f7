// Dragging a word from the cart, along a stall, to another stall, or off the market.
import page
import ../scene/geometry
import ./play { Preview }
import ./service

// A press that moves fewer pixels than this is a click.
const slack = 6.0

data Grip { word: Text, pointer: Int, from_x: F64, from_y: F64, dock_height: F64 }

// A word that's being dragged and isn't over a stall. Its position is in the window's pixels.
pub data Loose { word: Text, x: F64, y: F64 }

var grip: Grip? = none
pub var loose: Loose? = none

// Where the market lies depends on the dock's height, so that's kept as it is while a word is held.
pub live dock_height = @grip?.dock_height

// This stays true after the drop, since the browser then sends a click too.
var has_moved = false

// How far along the word it's being held, from 0 to 1.
var held_at = 0.5

pub fn is_click(event: PointerEvent) -> Bool { event.click_count == 0 or not @has_moved }

pub fn press(word: Str, event: PointerEvent) {
  if event.button != 0 or service.is_running or @grip is not none { return }
  dock = page.rect("#dock") else return
  @has_moved = false
  @grip = Grip {
    word,
    pointer: event.id,
    from_x: event.client_x,
    from_y: event.client_y,
    dock_height: dock.height,
  }
}

pub fn move(event: PointerEvent) {
  // Nothing is saved until the word is dropped.
  claim never uses Storage

  held = @grip else return
  if event.id != held.pointer { return }
  if not @has_moved {
    (dx, dy) = (event.client_x - held.from_x, event.client_y - held.from_y)
    if dx.hypot(dy) < slack { return }
    @has_moved = true
    @held_at = (event.x - dx) / max(event.width, 1.0)
  }

  is_on_stall = play.show_landing(spot_under(event, held))
  @loose = if is_on_stall {
    none
  } else {
    Loose { word: held.word, x: event.client_x, y: event.client_y }
  }
}

pub fn release(event: PointerEvent) {
  if @grip?.pointer != event.id { return }
  if @loose is some(dropped) { play.take_back(dropped.word) } else { play.drop() }
  cancel()
}

// Ends the drag without a move.
pub fn cancel() {
  if @grip is not none and @has_moved { play.let_go() }
  @grip = none
  @loose = none
}

fn is_inside(box: page.Rect, event: PointerEvent) -> Bool {
  0.0 <= event.client_x - box.x <= box.width and 0.0 <= event.client_y - box.y <= box.height
}

// Returns the row under the pointer, and the column that the word's first letter is nearest to.
fn spot_under(event: PointerEvent, held: Grip) -> Preview? {
  board = try page.rect("#board")

  // On an upright phone, the dock lies over the bottom of the market.
  if not is_inside(board, event) or is_inside(try page.rect("#dock"), event) { return none }
  scale = F64(geometry.width) / board.width
  word_left = (event.client_x - board.x) * scale - @held_at * F64(held.word.size * geometry.cell)
  row = try geometry.row_near((event.client_y - board.y) * scale)
  Preview { word: held.word, row, start: try geometry.column_near(word_left) }
}
