// Sounds a single step, while the music is paused.
import ../audio/speaker { Speaker }
import ../rules/tone { Chord }
import ./playhead
import ./switches

const chord_seconds = 0.3
const ring_out_seconds = 0.8

pub action sound_the_playhead() {
  restart if running

  _ = await Speaker.open()
  Speaker.play(switches.current.chord(playhead.current_beat), chord_seconds)
  Speaker.play(Chord {}, ring_out_seconds)
}

pub fn stop() { sound_the_playhead.stop() }
