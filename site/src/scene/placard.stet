// While a train is passing a stall, the two ends of its word meet on a sign above it.
import ../rules/folding { Train }
import ../state/play
import ../state/service
import ./geometry
import ./reading { Reading }

pub view Placard(row: Int, train: Train) {
  placement = play.game.rows[row] else return
  span = play.game.market.stalls[row].crossing.span(train)
  coins = service.verdict(row, train)

  <div
    class="placard train-{train.name}"
    class.trades={(coins else 0) > 0}
    class.shuts={coins == 0}
    style.--x={geometry.load(play.game.market, train).xs[row]}
    style.--y={geometry.row_top(row)}
    aria-hidden="true"
  >
    <Reading fold={placement.fold(span)}/>
    if coins is some(taken) and taken > 0 { <span class="coin">"+{taken}"</span> }
  </div>
}
