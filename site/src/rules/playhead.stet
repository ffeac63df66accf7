// How the playhead goes from step to step, and from one round of the loop to the next.
import ./beat { Beat, is_played }
import ./network { TankLevel, tank_capacity }
import ./piece { Piece }
import ./score { Step }

// The tank's water carries over from one round of the loop to the next, so no two rounds need
// sound alike. `starting_level` is what it held when this one began, and `level` is what it held
// when this step did. That's none for a step that was picked by hand, and hasn't been played.
pub data Position {
  step: Step = 0,
  starting_level: TankLevel = tank_capacity,
  level: TankLevel? = none,
}

// The loop may have been shortened since the playhead last moved, which leaves it on the last step.
pub fn Position.step_in(self, music: Piece) -> Step {
  claim result
    == (if @step < music.length(:verse).steps { @step } else { music.length(:verse).steps - 1 })

  min(@step, music.length(:verse).steps - 1)
}

// The round that the page shows. `planned` is the piece played from `starting_level`, which after
// an edit isn't how the playhead got here. So from here on, it's played with what's in the tank.
pub fn Position.round(self, music: Piece, planned: [Beat]) -> List<Beat> {
  require planned.size == music.length(:verse).steps
  spec here = @step_in(music)
  claim result.size == planned.size
  claim if is_played(music, :verse, planned) { is_played(music, :verse, result) }
  claim result[here].tank_before == (@level else planned[here].tank_before)
  claim every step in 0..here { result[step] == planned[step] }
  claim every step in here + 1..result.size {
    result[step].tank_before == result[step - 1].tank_after
  }

  first = @step_in(music)
  var round: List<Beat> = planned[..first]
  for step in first..planned.size {
    level = if step == first {
      @level else planned[step].tank_before
    } else {
      round[step - 1].tank_after
    }

    round.push(
      if planned[step].tank_before == level {
        planned[step]
      } else {
        beat.play(music, :verse, step, level)
      }
    )
  }

  round
}

// A step as it's heard, and where the playhead goes as it begins. `music` is the piece as it stood
// when the step was cued.
pub type Cue {
  pub readonly position: Position,
  pub readonly music: Piece,
  pub readonly played: Beat,
}
  claim @position.step < @music.length(:verse).steps and @position.level == @played.tank_before
  claim @played == beat.play(@music, :verse, @position.step, @played.tank_before)

pub fn Position.cue(self, music: Piece, level: TankLevel) -> Cue {
  claim result.position == Position { ..self, step: @step_in(music), level }
  claim result.music == music

  step = @step_in(music)
  Cue {
    position: Position { ..self, step, level },
    music,
    played: beat.play(music, :verse, step, level),
  }
}

pub fn Cue.duration(self) -> Duration {
  Duration.from_float_seconds(@music.step_seconds()) else panic("a step lasts for under a second")
}

// No step is skipped or repeated, and the first follows the last, or any that's been cut from the
// loop. Each starts with the water that the one before it left.
pub spec fn follows(earlier: Cue, later: Cue) -> Bool {
  ends_round = earlier.position.step + 1 >= later.music.length(:verse).steps
  later.position.step == (if ends_round { 0 } else { earlier.position.step + 1 })
    and later.played.tank_before == earlier.played.tank_after
    and later.position.starting_level
      == (if ends_round { earlier.played.tank_after } else { earlier.position.starting_level })
}

pub fn Cue.next(self, music: Piece) -> Cue {
  claim follows(self, result) and result.music == music

  (step, level) = (@position.step + 1, @played.tank_after)
  if step < music.length(:verse).steps { return Position { ..@position, step }.cue(music, level) }
  Position { starting_level: level }.cue(music, level)
}

// The next step is played with what this one leaves in the tank, even if it begins another round.
pub proof fn the_tank_carries_over(music: Piece, last: Cue) {
  claim if last.next(music) returns cue {
    cue.played == beat.play(music, :verse, cue.position.step, last.played.tank_after)
  }
}

// Unless there's been an edit since, it's the step that the grid shows once the playhead has moved.
pub proof fn what_is_heard_is_shown(music: Piece, last: Cue) {
  claim if last.next(music) returns cue
      and beat.play_pass(music, :verse, cue.position.starting_level) returns planned
      and cue.position.round(music, planned) returns shown {
    cue.played == shown[cue.position.step]
  }
}

// However the piece is edited, a step that the playhead has come to starts with the water that the
// last one left. No edit can reach back and fill the tank, or drain it.
pub proof fn no_edit_makes_water(music: Piece, edited: Piece, last: Cue) {
  claim if last.next(music) returns cue
      and beat.play_pass(edited, :verse, cue.position.starting_level) returns planned
      and cue.position.round(edited, planned) returns shown {
    now = shown[cue.position.step_in(edited)]
    now.tank_after + now.water.from_tank == last.played.tank_after
  }
}
