// How the playhead goes from step to step, and from one round of the loop to the next.
import ./beat { Beat, is_played }
import ./network { TankLevel, tank_capacity }
import ./piece { Piece }
import ./score { Step }
import ./tone { Chord, chord_of }

// The tank's water carries over from one round of the loop to the next, so no two rounds need
// sound alike. `starting_level` is what it held when this one began, and `level` is what it held
// when this step did. That's none for a step that was picked by hand, and hasn't been played.
pub data Position {
  step: Step = 0,
  starting_level: TankLevel = tank_capacity,
  level: TankLevel? = none,
}

// The loop may have been shortened since the playhead last moved, which leaves it on the last step.
pub fn Position.step_in(self, music: Piece) -> Step {
  claim result == (if @step < music.length.steps { @step } else { music.length.steps - 1 })

  min(@step, music.length.steps - 1)
}

// The round that the page shows. `planned` is the piece played from `starting_level`, which after
// an edit isn't how the playhead got here. So from here on, it's played with what's in the tank.
pub fn Position.round(self, music: Piece, planned: [Beat]) -> List<Beat> {
  require planned.size == music.length.steps
  spec here = @step_in(music)
  claim result.size == planned.size
  claim if is_played(music, planned) { is_played(music, result) }
  claim result[here].tank_before == (@level else planned[here].tank_before)
  claim every step in 0..here { result[step] == planned[step] }
  claim every step in here + 1..result.size {
    result[step].tank_before == result[step - 1].tank_after
  }

  first = @step_in(music)
  var round: List<Beat> = planned[..first]
  for step in first..planned.size {
    level = if step == first {
      @level else planned[step].tank_before
    } else {
      round[step - 1].tank_after
    }

    round.push(
      if planned[step].tank_before == level { planned[step] } else { beat.play(music, step, level) }
    )
  }

  round
}

// A chord to play, and where the playhead goes as it begins.
pub data Cue { position: Position, chord: Chord }

// `round` is the round that's under way, which has already been worked out for the grid.
pub fn Position.next(self, music: Piece, round: [Beat]) -> Cue {
  require round.size == music.length.steps

  // No step is skipped or repeated, and the first follows the last.
  claim result.position.step == (@step_in(music) + 1) % music.length.steps
  claim result.position.starting_level
    == (if result.position.step == 0 { round[round.size - 1].tank_after } else { @starting_level })
  claim result.position.level == round[@step_in(music)].tank_after

  step = @step_in(music)
  level = round[step].tank_after
  if step + 1 < round.size {
    return Cue {
      position: Position { ..self, step: step + 1, level },
      chord: chord_of(round[step + 1]),
    }
  }

  Cue {
    position: Position { starting_level: level, level },
    chord: chord_of(beat.play(music, 0, level)),
  }
}

// The next chord is played with what this step leaves in the tank, even if it begins another round.
pub proof fn the_tank_carries_over(music: Piece, position: Position) {
  claim if position.round(music, beat.play_round(music, position.starting_level)) returns round
      and position.next(music, round) returns cue {
    cue.chord
      == chord_of(beat.play(music, cue.position.step, round[position.step_in(music)].tank_after))
  }
}

// It's the chord of the step that the page shows, once the playhead has moved.
pub proof fn what_is_heard_is_shown(music: Piece, position: Position) {
  claim if position.round(music, beat.play_round(music, position.starting_level)) returns round
      and position.next(music, round) returns cue
      and cue.position.round(
        music,
        beat.play_round(music, cue.position.starting_level),
      ) returns shown {
    cue.chord == chord_of(shown[cue.position.step])
  }
}

// However the piece is edited, a step that the playhead has come to starts with the water that the
// last one left. No edit can reach back and fill the tank, or drain it.
pub proof fn no_edit_makes_water(music: Piece, round: [Beat], edited: Piece, position: Position) {
  claim if round.size == music.length.steps
      and position.next(music, round) returns cue
      and beat.play_round(edited, cue.position.starting_level) returns planned
      and cue.position.round(edited, planned) returns shown {
    now = shown[cue.position.step_in(edited)]
    now.tank_after + now.water.from_tank == round[position.step_in(music)].tank_after
  }
}
