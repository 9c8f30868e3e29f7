import icons { Icon }
import widgets/toasts
import ./panel/calendar { Calendar }
import ./panel/cart { Cart }
import ./panel/controls { Controls }
import ./panel/loose_word { LooseWord }
import ./panel/outcome { Outcome }
import ./panel/stars { StarRow }
import ./scene/board { Board }
import ./scene/geometry
import ./scene/timetable { Timetable }
import ./state/dragging
import ./state/play
import ./state/progress
import ./state/service
import ./state/sound
import ./state/speaker { BrowserSpeaker, Speaker }

with Speaker = BrowserSpeaker {}

view Page() {
  var is_choosing = false

  <div
    class="page light"
    on.keydown.escape={
      dragging.cancel()
      play.let_go()
    }
  >
    <header class="masthead">
      <h1>"The Railway Market"</h1>
      <button class="ghost" on.click={@is_choosing = true}>
        <Icon name={icons.calendar_days}/><span>"Markets"</span>
      </button>
      <button class="ghost" aria-pressed={sound.is_on} on.click={sound.toggle()}>
        <Icon name={if sound.is_on { icons.volume_2 } else { icons.volume_x }}/><span>"Sound"</span>
      </button>
    </header>
    <main>
      <section class="notice">
        <p class="label">{play.outing.label()}<StarRow stars={progress.best(play.outing)}/></p>
        <h2>{play.outing.title()}</h2>
        <p>{play.outing.advice()}</p>
      </section>
      <div class="stage">
        <div
          class="scene"
          style.--board-height={geometry.height(play.game.market)}
          style.--trains={play.game.market.trains.size}
        >
          <Board/>
          <Timetable/>
        </div>
      </div>
      <section id="dock" class="dock" class.running={service.is_running} aria-label="Your words">
        <p class="caption">"Drag a word to a stall, and slide it across the rails."</p>
        <Cart/>
        <Controls/>
        <Outcome/>
      </section>
    </main>
    <LooseWord/>
    <toasts.ToastList/>
    if @is_choosing { <Calendar on.close={@is_choosing = false}/> }
  </div>
}
