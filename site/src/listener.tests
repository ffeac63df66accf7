// A speaker for page tests, which makes no sound and leaves the page to keep time.
import ./audio/speaker { Speaker }
import ./rules/tone { Chord }

pub data Listener {}

pub Listener is Speaker {
  fn open(self) -> Speaker.open { :ok }
  fn play(self, _chord: Chord, _seconds: F64) {}
  fn queued(self) -> Duration? { none }
  fn wait(self, _time: Duration) -> Speaker.wait { :no_sound }
  fn hush(self) {}
}

// Every chord that has gone to the speaker, whether it has been heard yet or not.
pub fn chords_queued() -> List<Chord> { Speaker.play.calls.map(it => it.args.chord) }

fn letter(chord: Chord) -> Text {
  if chord == Chord {} { return "." }
  chord.tones.map(it => "{it.site / 2}").join("") + (if chord.spray > 0 { "C" } else { "" })
}

// Spells out the rows of `hands.turns` in each chord that has gone to the speaker, after this many
// chords.
pub fn rows_queued(after: Size) -> Text { chords_queued()[after..].map(letter).join("") }
