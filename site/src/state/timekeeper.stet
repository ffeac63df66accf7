// The clock that the music goes by. It's the speaker's, unless there's no sound to be had. The
// street then plays in mime, by the page's own clock.
import ../audio/speaker { Speaker }

var mime_ends = Clock.monotonic()

fn mime_left() -> Duration { max(@mime_ends - Clock.monotonic(), 0s) }

pub fn start_afresh() { @mime_ends = Clock.monotonic() }
pub fn add_step(length: Duration) { @mime_ends = Clock.monotonic() + mime_left() + length }
pub fn time_queued() -> Duration { Speaker.queued() else mime_left() }

pub fn let_pass(time: Duration) {
  if await Speaker.wait(time) is not :waited { await sleep(time) }
}
