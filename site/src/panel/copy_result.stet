// The button that copies a prize fair's result, and what's shown if the browser won't.
import icons { Icon }
import widgets/dialog
import widgets/toasts
import ../rules/report
import ../rules/tries { Card }
import ../state/copier { Copier }
import ../state/travel

pub view CopyResult(number: Int, card: Card) {
  var refused: Text? = none

  action copy_result() {
    skip if running

    lines = report.lines(number, card, travel.full_address(:prize(number))) else return
    text = lines.join("\n")
    if await Copier.write(text) is :copied {
      toasts.show("Your result is copied.", kind: :success)
    } else {
      @refused = text
    }
  }

  <button class="copy" on.click={copy_result()}>
    <Icon name={icons.clipboard_copy}/>"Copy result"
  </button>
  if @refused is some(text) {
    <dialog.Dialog aria-label="Your result" on.close={@refused = none}>
      <header>
        <h2>"Your result"</h2>
        <button class="ghost icon" aria-label="Close" on.click={@refused = none}>
          <Icon name={icons.x}/>
        </button>
      </header>
      <p>"This browser wouldn't copy it, so here it is to copy by hand."</p>
      <pre class="report" tabindex="0">{text}</pre>
    </dialog.Dialog>
  }
}
