import ./panel/cart { Cart }
import ./panel/controls { Controls }
import ./panel/loose_word { LooseWord }
import ./scene/board { Board }
import ./scene/geometry
import ./scene/timetable { Timetable }
import ./state/dragging
import ./state/play

view Page() {
  <div
    class="page light"
    on.keydown.escape={
      dragging.cancel()
      play.let_go()
    }
  >
    <header class="masthead"><h1>"The Railway Market"</h1></header>
    <main>
      <div class="stage">
        <div
          class="scene"
          style.--board-height={geometry.height(play.game.market)}
          style.--trains={play.game.market.trains.size}
        >
          <Board/>
          <Timetable/>
        </div>
      </div>
      <section id="dock" class="dock" aria-label="Your words"><Cart/><Controls/></section>
    </main>
    <LooseWord/>
  </div>
}
