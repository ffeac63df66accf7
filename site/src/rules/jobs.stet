// Plumbing jobs, in which a given tune has to be made to play well on a budget.
import ./beat { Beat, Reading }
import ./mains { Bore }
import ./piece { Piece }
import ./score { Site }

pub const tank_price = 5

pub table pipe_price(bore: Bore) -> Int {
  :narrow => 1
  :wide   => 3
}

pub fn cost(music: Piece) -> Int {
  music.mains.pipes.sum(pipe => pipe_price(pipe.bore))
    + (if music.tank is none { 0 } else { tank_price })
}

// A job is judged over several rounds, so that a tank can't pass it by slowly running dry.
pub const rounds_judged = 8

pub type Goal =
  // No note is starved or dry, from this house to the end of the street.
  | steady_from(Site)
  // Up to this house, the notes are starved while a hydrant is open, and steady otherwise.
  | swoons_through(Site)
  // Each hydrant gets this many milliliters whenever it opens.
  | hydrants_get(Int)
  | costs_at_most(Int)
  | same_tune

pub data Check { goal: Goal, is_met: Bool }

// What a goal asks of one open outlet, on one step.
spec fn suits(goal: Goal, reading: Reading, played: Beat) -> Bool {
  match (goal, reading.fitting) {
    (:steady_from(first), :whistle(_)) if reading.site >= first => reading.condition == :flowing
    (:swoons_through(last), :whistle(_)) if reading.site <= last => reading.condition != :dry
      and (reading.condition is :starved(_)) == played.readings.any(it => it.fitting is :hydrant(_))
    (:hydrants_get(least), :hydrant(_)) => reading.drawn >= least
    else => true
  }
}

spec fn is_achieved(goal: Goal, music: Piece, original: Piece, beats: [Beat]) -> Bool {
  match goal {
    :costs_at_most(budget) => cost(music) <= budget
    :same_tune => music.outline() == original.outline() and music.parts() == original.parts()
    else => every played in beats {
      every reading in played.readings { suits(goal, reading, played) }
    }
  }
}

pub fn inspect(music: Piece, original: Piece, goals: [Goal]) -> List<Check> {
  // A goal is ticked just when it holds on every step of eight rounds, from a full tank.
  claim result.size == goals.size
  claim if beat.play_rounds(music, 8) returns judged {
    every at, check in result {
      check.goal == goals[at] and check.is_met == is_achieved(check.goal, music, original, judged)
    }
  }

  if goals.is_empty() { return [] }
  beats = beat.play_rounds(music, rounds_judged)
  goals.map(goal => Check { goal, is_met: is_met(goal, music, original, beats) })
}

fn is_met(goal: Goal, music: Piece, original: Piece, beats: [Beat]) -> Bool {
  claim result == is_achieved(goal, music, original, beats)

  match goal {
    :steady_from(first) => beats.all(played => is_steady(played, first))
    :swoons_through(last) => beats.all(played => swoons(played, last))
    :hydrants_get(least) =>
      beats.all(played => played.readings.all(it => it.fitting is :whistle(_) or it.drawn >= least))
    :costs_at_most(budget) => cost(music) <= budget
    :same_tune => music.outline() == original.outline() and music.parts() == original.parts()
  }
}

fn is_steady(played: Beat, first: Site) -> Bool {
  played.readings.all(
    it => it.site < first or it.fitting is :hydrant(_) or it.condition == :flowing
  )
}

fn swoons(played: Beat, last: Site) -> Bool {
  is_splashing = played.readings.any(it => it.fitting is :hydrant(_))
  chord = played.readings.filter(it => it.site <= last and it.fitting is :whistle(_))
  chord.all(note => if is_splashing {
    note.condition is :starved(_)
  } else {
    note.condition == :flowing
  })
}
