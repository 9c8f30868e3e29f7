// A stall's bare frame, its number, and the lettered awnings that hang on it.
import ../rules/folding { Placement, Span, Train }
import ../rules/market { Market }
import ./geometry { cell, column_left, row_top }

// The narrowest of the day's trains that reaches a column. Every later one reaches it too.
fn first_to_fold(market: Market, row: Int, column: Int) -> Train? {
  market.trains.first_where(train => market.stalls[row].crossing.span(train).has(column))
}

pub view Frame(market: Market, row: Int) {
  stall = market.stalls[row]

  <div class="frame" style.--x={column_left(stall.first)} style.--y={row_top(row)}>
    for column in stall.first..=stall.last {
      if first_to_fold(market, row, column) is some(train) {
        <span class="bay hinged train-{train.name}" data-width={train.width}></span>
      } else {
        <span class="bay"></span>
      }
    }
  </div>
}

// Hints name a stall by this number. A screen reader hears it in the label of the stall's word.
pub view NumberPlate(market: Market, row: Int) {
  <span
    class="number-plate"
    style.--x={column_left(market.stalls[row].first)}
    style.--y={row_top(row)}
    aria-hidden="true"
  >
    "{row + 1}"
  </span>
}

pub view Word(market: Market, row: Int, placement: Placement, folded: Span?, ...div) {
  <div
    class="word stall-{row}"
    style.--x={column_left(placement.start)}
    style.--y={row_top(row)}
    ...
  >
    for i, letter in placement.word.upper_ascii().bytes key i {
      train = first_to_fold(market, row, placement.start + i)
      <span
        class="awning train-{train?.name else "none"}"
        class.hinged={train is not none}
        class.folded={folded is some(span) and span.has(placement.start + i)}
        data-width={train?.width}
      >
        "{Char(letter)}"
      </span>
    }
  </div>
}
