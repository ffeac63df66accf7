// Everything that an arranger makes: the plumbing, the score and how it's played.
import json { Json }
import ./mains { Mains }
import ./score { Outlet, Score, Site, is_house }

pub const slowest_tempo = 50
pub const fastest_tempo = 200

// A tempo is in beats a minute, and a beat is two steps.
pub type Tempo = Int where slowest_tempo <= it <= fastest_tempo

pub type StepCount = Int where 1 <= it <= score.most_steps

// Marks past the end of a short loop are kept, and come back if it's made longer.
pub table Length | steps: StepCount | bar: StepCount | label: Str {
  short_waltz    | 12               | 6              | "12 steps, waltz"
  short_march    | 16               | 4              | "16 steps"
  long_waltz     | 24               | 6              | "24 steps, waltz"
  long_march     | 32               | 4              | "32 steps"
}

pub type House = Site where is_house(it)

pub data Piece {
  mains: Mains = Mains(),
  score: Score = Score(),
  tank: House? = none,
  tempo: Tempo = 110,
  length: Length = :short_march,
}

pub Piece is Json

pub fn Piece.step_seconds(self) -> F64 { 30.0 / F64(@tempo) }

// The outlets that are in the tune, with the marks that are played. A stray click can add a whistle
// or a hydrant, but it isn't in the tune until it has a mark within the loop.
pub fn Piece.parts(self) -> List<Outlet> {
  var parts = copy @score.outlets
  for edit outlet in parts { outlet.marks.retain(step => step < @length.steps) }
  parts.filter(it => not it.marks.is_empty())
}
