// Ways to take a groove elsewhere, and to open one that was sent.
import browser
import router
import widgets/toasts
import ./groove_code
import ./player
import ./recording
import ./studio

pub action copy_link() {
  skip if running

  (page_address, _) = window.location.href.cut('#')
  link = "{page_address}#{groove_code.encode(studio.groove)}"
  if await Clipboard.write(link) {
    toasts.show("Copied a link to this groove.", kind: :success)
  } else {
    toasts.show("Copy this link by hand: {link}", kind: :warning, duration: 0s)
  }
}

pub action download_recording() {
  skip if running

  snapshot = copy studio.groove
  sound = await recording.record(snapshot) catch _ {
    return toasts.show("This browser couldn't record the groove.", kind: :error)
  }

  Files.download(File([sound], "green-wave-groove.wav", type: "audio/wav"))
}

task open_link {
  restart on router.fragment()

  if router.fragment().is_empty() { return }
  if groove_code.decode(router.fragment()) is some(shared) {
    player.load(shared)
    toasts.show("Opened a shared groove.")
  } else {
    toasts.show("That link doesn't hold a groove. It may have been cut short.", kind: :warning)
  }

  // Left in the address, the link would replace later edits at each reload.
  router.replace("./")
}
