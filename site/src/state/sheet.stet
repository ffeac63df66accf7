// The pass that the grid shows and edits. It's the playhead's, unless a drag on the grid is holding
// one that the music has left.
import ../rules/beat
import ../rules/network { TankLevel }
import ../rules/score { Step }
import ../rules/song { Place }
import ./playhead
import ./strokes
import ./studio

pub data Pass { place: Place, level: TankLevel }

live playing = studio.music.song.places[playhead.place_index]

live left_behind = if strokes.held_pass is some(held) and held.place != @playing {
  held
} else {
  none
}

pub live place = @left_behind?.place else @playing
pub live section = @place.section
pub live playhead: Step? = if @left_behind is none { playhead.step } else { none }

pub live beats = match @left_behind {
  some(held) => beat.play_pass(studio.music, @section, held.level)
  none => playhead.beats
}

pub fn pass() -> Pass { Pass { place: @place, level: @beats[0].tank_before } }
