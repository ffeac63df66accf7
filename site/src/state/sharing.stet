// Sending a piece to a friend, and opening one of theirs.
import browser
import router
import worker
import widgets/toasts
import ../audio/recording
import ../rules/link
import ./studio
import ./visits

const prefix = "tune="
const rounds_of_one_place = 4

pub action copy_link() {
  skip if running

  (page_address, _) = window.location.href.cut('#')
  address = "{page_address}#{prefix}{link.encode(studio.music)}"
  if await Clipboard.write(address) {
    toasts.show("A link to this street has been copied.", kind: :success)
  } else {
    toasts.show("This browser wouldn't copy the link, so here it is: {address}", duration: 0s)
  }
}

pub action download_recording() {
  skip if running

  (music, title) = (studio.music, studio.street.title)
  has_one_place = music.song.places.size == 1
  rounds = if has_one_place { rounds_of_one_place } else { 1 }
  toasts.show(
    if has_one_place { "Recording {rounds} times round the loop…" } else { "Recording the song…" }
  )
  if await worker.run(() => recording.wav_of(music, rounds)) is some(wav) {
    Files.download(File([Uint8Array(wav)], "{title}.wav", type: "audio/wav"))
  } else {
    toasts.show("The recording couldn't be made.", kind: :error)
  }
}

pub fn open_link(fragment: Str) {
  code = fragment.strip_prefix(prefix) else return
  if link.decode(code) is some(music) {
    visits.receive(music)
  } else {
    toasts.show("That link is damaged. It may have been cut short.", kind: :error)
  }

  // Otherwise a reload would open the link again.
  router.replace("#")
}
