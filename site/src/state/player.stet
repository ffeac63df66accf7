// Where the performance has got to, and what the water is doing there.
import ../rules/beat
import ../rules/network { tank_capacity }
import ../rules/score { Step }
import ./studio

var playhead: Step = 0

pub live beats = beat.play_round(studio.music, tank_capacity)

// The loop may have been shortened since the playhead last moved.
pub live step: Step = min(@playhead, @beats.size - 1)
pub live now = @beats[@step]

pub fn look_at(wanted: Step) { @playhead = wanted }
