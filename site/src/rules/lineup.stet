// The steps that have gone to the speaker and haven't yet ended. It's too late to change how they
// sound, so it's too late to change their water too.
import ./piece { Piece }
import ./playhead { Cue, follows }

// A step is queued this long before it's due. That outlasts a freeze of 0.3 s with time to spare,
// and an edit is still heard within 0.5 s.
const lookahead = 450ms

// The first cue is the one that's being heard. Below, `queued` is how much sound the speaker has
// left to play.
pub type Lineup { cues: List<Cue> }
  claim @cues.size > 0
  claim every at in 1..@cues.size { follows(@cues[at - 1], @cues[at]) }

pub fn Lineup.new(first: Cue) -> Lineup { Lineup { cues: [first] } }

pub fn Lineup.heard(self) -> read Cue { @cues[0] }

// Lines up one more step if it's due within the lookahead, and returns it for the speaker.
pub fn Lineup.cue_next(edit self, music: Piece, is_repeating: Bool, queued: Duration) -> Cue? {
  claim match result {
    some(cue) => @cues == old @cues + [cue]
      and cue.music == music
      and cue.is_repeating == is_repeating
      and queued < 500ms
    none => identical(self, old self) and queued > 300ms
  }

  if queued > lookahead { return none }
  cue = @cues[@cues.size - 1].next(music, is_repeating: is_repeating)
  @cues.push(cue)
  cue
}

// Drops the steps that have ended.
pub fn Lineup.catch_up(edit self, queued: Duration) {
  claim @cues == (old @cues)[(old @cues).size - @cues.size..]

  while @cues.size > 1 and @left_of_step(queued) <= 0s { _ = @cues.remove(0) }
}

// How long it is until a step ends, or another has to be queued.
pub fn Lineup.rest(self, queued: Duration) -> Duration {
  min(@left_of_step(queued), queued - lookahead)
}

fn Lineup.left_of_step(self, queued: Duration) -> Duration {
  var left = queued
  for cue in @cues[1..] { left -= cue.duration() }
  left
}
