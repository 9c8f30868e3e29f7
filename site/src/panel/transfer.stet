// The buttons that take progress to another browser.
import icons { Icon }
import ../state/transfer

pub view Transfer() {
  <div class="transfer">
    <p>"Take your words, stars and rosettes to another browser, in a file."</p>
    <button on.click={transfer.save()}><Icon name={icons.download}/>"Save progress"</button>
  </div>
}
