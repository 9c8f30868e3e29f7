// The buttons that take progress to another browser.
import icons { Icon }
import uploads
import ../state/service
import ../state/transfer

pub view Transfer() {
  <div class="transfer">
    <p>"Take your words, stars and rosettes to another browser, in a file."</p>
    <button on.click={transfer.save()}><Icon name={icons.download}/>"Save progress"</button>
    <uploads.FileButton
      accept=".json,application/json"
      multiple={false}
      disabled={service.is_running}
      on.files={for file in value { transfer.load(file) }}
    >
      <Icon name={icons.upload}/>"Load progress"
    </uploads.FileButton>
  </div>
}
