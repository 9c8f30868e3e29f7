// The day's trains, with what each will leave of every stall. Its rows line up with the stalls.
import icons { Icon }
import ../rules/folding { Train }
import ../state/play
import ../state/service
import ./geometry
import ./reading { Reading }

pub view Timetable() {
  market = play.game.market

  <table class="timetable" aria-label="Timetable">
    <thead>
      <tr>
        <th class="sr-only" scope="col">"Stall"</th>
        for train in market.trains { <Heading train={train}/> }
      </tr>
    </thead>
    <tbody>
      for row in 0..market.stalls.size {
        <tr>
          <th class="sr-only" scope="row">"Stall {row + 1}"</th>
          for train in market.trains {
            <td class="train-{train.name}"><Entry row={row} train={train}/></td>
          }
        </tr>
      }
    </tbody>
  </table>
}

view Heading(train: Train) {
  <th
    scope="col"
    class="train-{train.name}"
    class.waiting={service.is_running and service.train != train}
  >
    <time>{train.time()}</time>
    <span class="title">{train.title}</span>
    <span class="gauge">
      for i in 0..train.width { <i></i> }
      <span>"{train.width} wide"</span>
    </span>
  </th>
}

// The reading is shown at once, but whether it's a word is left to the player until the train
// comes.
pub view Entry(row: Int, train: Train) {
  placement = play.game.rows[row] else return
  span = play.game.market.stalls[row].crossing.span(train)
  coins = service.verdict(row, train)

  <span class="entry" class.trades={(coins else 0) > 0} class.shuts={coins == 0}>
    <Reading fold={placement.fold(span)}/>
    match coins {
      none => <span class="verdict"><span>"a word?"</span></span>
      some(0) => <span class="verdict"><Icon name={icons.x}/><span>"shut"</span></span>
      some(taken) => <span class="verdict">
        <Icon name={icons.check}/><span>{taken.with_noun("coin", "coins")}</span>
      </span>
    }
  </span>
}

// On a phone there's no room beside the stalls, so each one's entries go below it.
pub view EntriesBelow(row: Int) {
  <div class="entries-below" style.--y={geometry.row_top(row)}>
    for train in play.game.market.trains {
      <span class="train-{train.name}"><Entry row={row} train={train}/></span>
    }
  </div>
}
