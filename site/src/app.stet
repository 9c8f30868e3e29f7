import icons { Icon }
import widgets/dialog
import widgets/shortcuts
import widgets/toasts
import ./panel/dock { Dock }
import ./panel/help { Help }
import ./panel/loose_word { LooseWord }
import ./panel/markets { Markets }
import ./panel/stars { StarRow }
import ./scene/board { Board }
import ./scene/geometry
import ./scene/timetable { Timetable }
import ./state/commands { Action, commands }
import ./state/copier { BrowserCopier, Copier }
import ./state/dragging
import ./state/play
import ./state/progress
import ./state/service
import ./state/sound
import ./state/speaker { BrowserSpeaker, Speaker }

with Speaker = BrowserSpeaker {}, Copier = BrowserCopier {}

type Sheet = markets | help

var sheet: Sheet? = none

fn perform(wanted: Action) {
  match wanted {
    :run => service.run_or_skip()
    :hint => play.ask_for_hint()
    :markets => @sheet = :markets
    :help => @sheet = :help
    :cancel => play.let_go()
  }
}

view Page() {
  var keys = shortcuts.Listener()

  <div
    class="page light"
    on.keydown={
      wanted = @keys.press(event, commands) else return
      if event.repeat { return }
      dragging.cancel()
      perform(wanted)
    }
    // These are here because the word that's being dragged may have gone by the time it's let go.
    on.pointerup={dragging.release(event)}
    on.pointercancel={dragging.cancel()}
  >
    <Masthead/>
    <main>
      <Notice/>
      <div class="stage">
        <div
          class="scene"
          style.--board-height={geometry.height(play.game.market)}
          style.--trains={play.game.market.trains.size}
        >
          <Board/>
          <Timetable/>
        </div>
      </div>
      <Dock/>
    </main>
    <LooseWord/>
    <toasts.ToastList/>
    <dialog.ConfirmDialog/>
    if @sheet == :markets { <Markets on.close={@sheet = none}/> }
    if @sheet == :help { <Help on.close={@sheet = none}/> }
  </div>
}

view Masthead() {
  <header class="masthead">
    <h1>"The Railway Market"</h1>
    <button class="ghost" on.click={perform(:markets)}>
      <Icon name={icons.calendar_days}/><span>"Markets"</span>
    </button>
    <button class="ghost" on.click={perform(:help)}>
      <Icon name={icons.circle_question_mark}/><span>"How to play"</span>
    </button>
    <button class="ghost" aria-pressed={sound.is_on} on.click={sound.toggle()}>
      <Icon name={if sound.is_on { icons.volume_2 } else { icons.volume_x }}/><span>"Sound"</span>
    </button>
  </header>
}

view Notice() {
  <section class="notice">
    <p class="label">{play.outing.label()}<StarRow stars={progress.best(play.outing)}/></p>
    <h2>{play.outing.title()}</h2>
    <p>{play.outing.advice()}</p>
  </section>
}
