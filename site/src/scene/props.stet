// Where the scenery goes. It's the same each time that a market is opened, and out of the trains'
// way.
import random { Rng }
import ../rules/folding { column_count }
import ../rules/market { Market }
import ./geometry { Course, cell, column_left, row_middle, row_top }

pub table Kind | radius: Int {
  crate        | 24
  shopper      | 26
  parasol      | 25
  flowers      | 12
  tree         | 32
}

// `look` chooses among a kind's colors, and `row` is the stall that a crate or a shopper is at.
pub data Prop { kind: Kind, x: Int, y: Int, look: Int, row: Int? = none }

pub const look_count = 6

pub fn scatter(market: Market) -> List<Prop> {
  var rng = random.new(market.cart.sum(word => word.bytes.sum(letter => Int(letter))))
  var props = List<Prop>()
  for row in 0..market.stalls.size { props.append(round_stall(market, row, edit rng)) }

  props.append(hedgerow(8, edit rng))
  if geometry.has_meadow(market) {
    props.append(hedgerow(geometry.height(market) - 26, edit rng))
  }

  widest = market.trains[market.trains.size - 1]
  course = geometry.load(market, widest)
  props.filter(prop => is_clear(prop, course, widest.width * cell / 2))
}

fn is_clear(prop: Prop, course: Course, reach: Int) -> Bool {
  [prop.y - 14, prop.y + 14].all(y => {
    (course.x_at(y) - F64(prop.x)).abs() >= F64(reach + prop.kind.radius)
  })
}

fn round_stall(market: Market, row: Int, edit rng: Rng) -> List<Prop> {
  stall = market.stalls[row]
  var props = List<Prop>()
  for column in 0..column_count {
    x = column_left(column) + cell / 2
    look = rng.below(look_count)
    if stall.first <= column <= stall.last {
      props.push(Prop { kind: :crate, x, y: row_top(row) + 78, look, row })
      if rng.chance(0.4) {
        props.push(Prop {
          kind: :shopper,
          x,
          y: row_top(row) + 108,
          look: rng.below(look_count),
          row,
        })
      }
    } else if rng.chance(0.75) {
      kind: Kind = if rng.chance(0.5) { :parasol } else { :tree }
      outward = if column < stall.first { -10 } else { 10 }
      props.push(Prop { kind, x: x + outward, y: row_middle(row) + rng.between(-8, 26), look })
    }
  }

  props
}

fn hedgerow(y: Int, edit rng: Rng) -> List<Prop> {
  var props = List<Prop>()
  for x in 12..geometry.width by 46 {
    kind: Kind = if rng.chance(0.6) { :tree } else { :flowers }
    props.push(Prop {
      kind,
      x: x + rng.between(-8, 8),
      y: y + rng.below(18),
      look: rng.below(look_count),
    })
  }

  props
}
