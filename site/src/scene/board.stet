// The picture of the market, and the controls that lie over it.
import icons { Icon }
import ../rules/folding { Placement }
import ../state/dragging
import ../state/play
import ../state/service
import ./awnings { Frame, NumberPlate, Word }
import ./confetti { Confetti }
import ./geometry { cell, column_left, row_top }
import ./ground { Ground }
import ./placard { Placard }
import ./rolling_stock { PassingTrain }
import ./scenery { Scenery }
import ./timetable { EntriesBelow }

pub view Board() {
  <div
    id="board"
    class="board"
    class.running={service.is_running}
    role="group"
    aria-label="The market"
  >
    <Ground market={play.game.market}/>
    <Scenery game={play.game}/>
    <div class="daylight at-{service.train?.name else "rest"}"></div>
    for row in 0..play.game.rows.size { <Frame market={play.game.market} row={row}/> }

    // Words are drawn in the cart's order, so that one keeps the focus as it moves between stalls.
    for word in play.game.market.cart {
      row = play.game.row_of(word) else continue
      placement = play.game.rows[row] else continue
      <LaidWord row={row} placement={placement}/>
    }
    for row in 0..play.game.rows.size { <NumberPlate market={play.game.market} row={row}/> }
    if not service.is_running {
      for row in 0..play.game.rows.size { <EntriesBelow row={row}/> }
    }
    if play.in_hand is some(word) {
      for row in 0..play.game.rows.size { <Landing word={word} row={row}/> }
    }
    if service.is_won { <Confetti/> }
    if service.trip is some(trip) {
      <PassingTrain market={play.game.market} trip={trip}/>
      for row in 0..play.game.rows.size {
        if trip.is_folding(row) { <Placard row={row} train={trip.train}/> }
      }
    }
  </div>
}

view LaidWord(row: Int, placement: Placement) {
  live word = placement.word
  live name = placement.word.upper_ascii()
  live stall = play.game.market.stalls[row]
  live starts = @stall.placements(@word).map(it => it.start)
  live folded = service.folded_span(row)
  live is_shut =
    @folded is not none and service.train is some(train) and service.verdict(row, train) == 0
  live over_rails = @stall.crossing.rails - placement.start

  fn press(event: KeyEvent) {
    // These are the browser's, as Alt+Left is for Back.
    if event.alt or event.ctrl or event.meta { return }

    match event.key {
      "ArrowLeft" => play.slide(@word, -1)
      "ArrowRight" => play.slide(@word, 1)
      "ArrowUp" => play.move_to_bare_stall(@word, -1)
      "ArrowDown" => play.move_to_bare_stall(@word, 1)
      "Enter" | " " => if not event.repeat { play.pick_up(@word) }
      "Delete" | "Backspace" => {
        Window.focus("cart-{@word}")
        play.take_back(@word)
      }
      else => return
    }

    event.prevent_default()
  }

  <Word
    market={play.game.market}
    row={row}
    placement={placement}
    folded={@folded}
    id="laid-{@word}"
    class="laid"
    class.in-hand={play.in_hand == @word}
    class.leaving={dragging.loose?.word == @word}
    class.shut={@is_shut}
    role="slider"
    aria-disabled={service.is_running}
    tabindex="0"
    aria-label="{@name} on stall {row + 1}"
    aria-valuemin={@starts.first()}
    aria-valuemax={@starts.last()}
    aria-valuenow={placement.start}
    aria-valuetext="Letter {@over_rails + 1}, {Char(@name[@over_rails])}, is over the rails"
    on.keydown={press(event)}
    on.pointerdown={dragging.press(@word, event)}
    on.pointermove={dragging.move(event)}
    on.click={if dragging.is_click(event) { play.pick_up(@word) }}
  />
  if service.is_running { return }
  if @starts.first() != placement.start {
    <Nudge
      row={row}
      column={placement.start - 1}
      aria-label="Slide {@name} left"
      on.click={play.slide(@word, -1)}
    >
      <Icon name={icons.chevron_left}/>
    </Nudge>
  }
  if @starts.last() != placement.start {
    <Nudge
      row={row}
      column={placement.start + @word.size}
      aria-label="Slide {@name} right"
      on.click={play.slide(@word, 1)}
    >
      <Icon name={icons.chevron_right}/>
    </Nudge>
  }
}

// The arrow keys do the same job, so Tab passes over these.
view Nudge(row: Int, column: Int, children: view(), ...button) {
  <button
    class="plain spot nudge"
    tabindex="-1"
    style.--x={column_left(column)}
    style.--y={row_top(row)}
    ...
  >
    children()
  </button>
}

// A stall is a button while there's a word in the player's hand.
view Landing(word: Str, row: Int) {
  stall = play.game.market.stalls[row]
  is_bare = play.game.rows[row] is none

  <button
    class="plain spot landing"
    style.--x={column_left(stall.first)}
    style.--y={row_top(row)}
    style.--columns={stall.last - stall.first + 1}
    aria-label="Lay {word.upper_ascii()} on stall {row + 1}"
    autofocus={row == (play.game.row_of(word) else play.game.rows.find(none) else 0)}
    on.click={
      play.put_down(row)
      Window.focus("laid-{word}")
    }
  >
    if is_bare { <span>"Lay {word.upper_ascii()} here"</span> }
  </button>
}
