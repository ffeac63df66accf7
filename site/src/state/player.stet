// Where the performance has got to, and what the water is doing there.
import ../rules/beat
import ../rules/network { tank_capacity }
import ./studio

pub live beats = beat.play_round(studio.piece, tank_capacity)
pub live now = @beats[0]
