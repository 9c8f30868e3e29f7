// Everything that's only there to be looked at. Each prop is drawn about its own middle.
import ../rules/game { Game }
import ./geometry
import ./props { Prop }

pub view Scenery(game: Game) {
  live market = game.market
  live scattered = props.scatter(@market)

  <svg class="scenery" viewBox="0 0 {geometry.width} {geometry.height(@market)}" aria-hidden="true">
    for i, prop in @scattered key i {
      // Shoppers only come to a stall that has a word.
      if prop.kind == :shopper and prop.row is some(row) and game.rows[row] is none { continue }
      <g class="look-{prop.look}" transform="translate({prop.x} {prop.y})"><Figure prop={prop}/></g>
    }
  </svg>
}

view Figure(prop: Prop) {
  match prop.kind {
    :crate => <Crate/>
    :shopper => <Shopper/>
    :parasol => <Parasol/>
    :flowers => <Flowers/>
    :tree => <Tree/>
  }
}

view Crate() {
  <rect class="shadow" x="-22" y="-10" width="48" height="26" rx="3"/>
  <rect class="wood" x="-23" y="-13" width="46" height="25" rx="2"/>

  // A line with round dashes is a row of fruit.
  <path class="fruit rind" d="M-15 -5h31M-15 4.5h31"/>
  <path class="fruit" d="M-15 -5h31M-15 4.5h31"/>
  <path class="fruit shine" d="M-16.5 -6.5h31M-16.5 3h31"/>
}

view Shopper() {
  <g class="shopper">
    <ellipse class="shadow" cx="2" cy="3" rx="14" ry="8"/>
    <circle class="wood" cx="14" cy="-3" r="5"/>
    <ellipse class="coat" rx="13" ry="7"/>
    <circle class="brim" cy="-1" r="8"/>
    <circle class="crown" cy="-1" r="4"/>
  </g>
}

view Parasol() {
  <circle class="shadow" cx="4" cy="6" r="25"/>
  <path fill="#fffaf0" d="M25 0L18 18L0 25L-18 18L-25 0L-18 -18L0 -25L18 -18Z"/>
  <path class="coat" d="M0 0L25 0L18 18ZM0 0L0 25L-18 18ZM0 0L-25 0L-18 -18ZM0 0L0 -25L18 -18Z"/>
  <circle class="wood" r="2.5"/>
}

view Flowers() {
  <path class="petals" d="M-8 -3h0M5 -7h0M1 6h0M11 3h0"/>
  <path class="petals middles" d="M-8 -3h0M5 -7h0M1 6h0M11 3h0"/>
}

view Tree() {
  <circle class="shadow" cx="5" cy="7" r="28"/>
  <g class="leaves">
    <path stroke="#3f7a3d" stroke-width="30" d="M-13 -7h0M2 -14h0M14 -3h0M8 12h0M-9 11h0M0 0h0"/>
    <path stroke="#559448" stroke-width="22" d="M-11 -7h0M2 -11h0M8 -1h0M-5 5h0"/>
    <path stroke="#74b05a" stroke-width="11" d="M-11 -9h0M0 -12h0M-4 -2h0"/>
  </g>
}
