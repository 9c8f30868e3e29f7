// The button that copies a prize fair's result, and what's shown if the browser won't.
import icons { Icon }
import widgets/toasts
import ../rules/report
import ../rules/tries { Card }
import ../state/copier { Copier }
import ../state/travel
import ./titled_dialog { TitledDialog }

pub view CopyResult(number: Int, card: Card) {
  var refused: Text? = none

  action copy_result() {
    skip if running

    lines = report.lines(number, card, travel.full_address(:prize(number))) else return
    text = lines.join("\n")
    if await Copier.write(text) is :copied {
      toasts.show("Your result is copied.", kind: :success)
    } else {
      @refused = text
    }
  }

  <button class="copy" on.click={copy_result()}>
    <Icon name={icons.clipboard_copy}/>"Copy result"
  </button>
  if @refused is some(text) {
    <TitledDialog title="Your result" on.close={@refused = none}>
      <p>"This browser wouldn't copy it, so here it is to copy by hand."</p>
      <pre class="report" tabindex="0">{text}</pre>
    </TitledDialog>
  }
}
