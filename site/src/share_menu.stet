// The Share menu, and the progress of a recording that it has begun.
import icons { Icon }
import widgets/menus
import ./recording
import ./sharing

pub view ShareMenu() {
  <menus.Menu aria-busy={sharing.download_recording.running}>
    view label() { <Icon name={icons.share_2}/>"Share" }
    <menus.MenuItem on.click={sharing.copy_link()}>"Copy a link"</menus.MenuItem>
    <menus.MenuItem
      disabled={sharing.download_recording.running}
      on.click={sharing.download_recording()}
    >
      "Download the song as WAV"
    </menus.MenuItem>
  </menus.Menu>
}

pub view RecordingProgress() {
  if sharing.download_recording.running {
    <label class="recording">
      "Recording… {recording.percent_done}%"
      <progress max="100" value={recording.percent_done}></progress>
    </label>
  }
}
