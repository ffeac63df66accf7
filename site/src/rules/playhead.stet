// How the playhead goes from step to step, and from one round of the loop to the next.
import ./beat { Beat }
import ./network { TankLevel, tank_capacity }
import ./piece { Piece }
import ./score { Step }
import ./tone { Chord, chord_of }

// The tank's water carries over from one round of the loop to the next, so no two rounds need
// sound alike. `starting_level` is what it held when this one began.
pub data Position { step: Step = 0, starting_level: TankLevel = tank_capacity }

// The loop may have been shortened since the playhead last moved, which leaves it on the last step.
pub fn Position.step_in(self, music: Piece) -> Step {
  claim result == (if @step < music.length.steps { @step } else { music.length.steps - 1 })

  min(@step, music.length.steps - 1)
}

// A chord to play, and where the playhead goes as it begins.
pub data Cue { position: Position, chord: Chord }

// `round` is the round that's under way, which has already been worked out for the grid.
pub fn Position.next(self, music: Piece, round: [Beat]) -> Cue {
  require round.size == music.length.steps

  // No step is skipped or repeated, and the first follows the last.
  claim result.position.step == (@step_in(music) + 1) % music.length.steps
  claim result.position.starting_level
    == (if result.position.step == 0 { round[round.size - 1].tank_after } else { @starting_level })

  step = @step_in(music)
  if step + 1 < round.size {
    return Cue { position: Position { ..self, step: step + 1 }, chord: chord_of(round[step + 1]) }
  }

  level = round[step].tank_after
  Cue { position: Position { starting_level: level }, chord: chord_of(beat.play(music, 0, level)) }
}

// The next chord is played with what this step leaves in the tank, even if it begins another round.
pub proof fn the_tank_carries_over(music: Piece, position: Position) {
  claim if beat.play_round(music, position.starting_level) returns round
      and position.next(music, round) returns cue {
    cue.chord
      == chord_of(beat.play(music, cue.position.step, round[position.step_in(music)].tank_after))
  }
}

// It's the chord of the step that the page shows, once the playhead has moved.
pub proof fn what_is_heard_is_shown(music: Piece, position: Position) {
  claim if beat.play_round(music, position.starting_level) returns round
      and position.next(music, round) returns cue
      and beat.play_round(music, cue.position.starting_level) returns shown {
    cue.chord == chord_of(shown[cue.position.step])
  }
}

// However the piece is edited, a step that the playhead has come to starts with the water that the
// last one left. No edit can reach back and fill the tank, or drain it.
pub proof fn no_edit_makes_water(music: Piece, edited: Piece, position: Position) {
  claim if beat.play_round(music, position.starting_level) returns round
      and position.next(music, round) returns cue
      and beat.play_round(edited, cue.position.starting_level) returns shown {
    now = shown[cue.position.step_in(edited)]
    now.tank_after + now.water.from_tank == round[position.step_in(music)].tank_after
  }
}
