// The rows' Mute and Solo switches. They're no part of the piece, so nothing saves, shares, records
// or undoes them.
import ../rules/mixer { Mixer, Switch }
import ../rules/score { Site }
import ./studio

var pressed = Mixer()

pub live current = @pressed.for_score(studio.music.score)

// Otherwise an outlet that came back, as by Undo, would bring its switches with it.
task forget_rows_that_have_gone {
  restart on @current

  @pressed = @current
}

pub fn flip(switch: Switch, site: Site) { @pressed.flip(switch, site) }
pub fn clear() { @pressed = Mixer() }
