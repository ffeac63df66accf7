// The piece that's being arranged.
import ../rules/tunes

pub var piece = tunes.swoon_street()
