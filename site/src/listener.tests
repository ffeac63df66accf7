// A speaker for page tests, which keeps time but makes no sound.
import ./audio/speaker { Speaker }
import ./rules/tone { Chord }

pub data Listener {}

pub Listener is Speaker {
  fn open(self) -> Speaker.open { :ok }
  fn play(self, _chord: Chord, _seconds: F64) -> F64 { speaker.cue_seconds }
  fn hush(self) {}
}
