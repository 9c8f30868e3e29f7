// The buttons that take progress to another browser.
import icons { Icon }
import uploads
import ../state/service
import ../state/transfer

pub view Transfer() {
  <div class="transfer">
    <p>"Take your words, stars and rosettes to another browser, in a file."</p>
    // A double click or a held key saves one file.
    <button
      on.click={if event.click_count < 2 { transfer.save() }}
      on.keydown={if event.key == "Enter" and event.repeat { event.prevent_default() }}
    >
      <Icon name={icons.download}/>"Save progress"
    </button>
    <uploads.FileButton
      accept=".json,application/json"
      multiple={false}
      disabled={service.is_running}
      on.files={for file in value { transfer.load(file) }}
    >
      <Icon name={icons.upload}/>"Load progress"
    </uploads.FileButton>
  </div>
}
