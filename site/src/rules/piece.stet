// Everything that an arranger makes: the plumbing, the score and how it's played.
import json { Json }
import ./mains { Mains }
import ./score { Outlet, Score, Section, Site, is_house, section_count }
import ./song { Song }

pub const slowest_tempo = 50
pub const fastest_tempo = 200

// A tempo is in beats a minute, and a beat is two steps.
pub type Tempo = Int where slowest_tempo <= it <= fastest_tempo

pub type StepCount = Int where 1 <= it <= score.most_steps

// Marks past the end of a short section are kept, and come back if it's made longer.
pub table Length | steps: StepCount | bar: StepCount | label: Str {
  short_waltz    | 12               | 6              | "12 steps, waltz"
  short_march    | 16               | 4              | "16 steps"
  long_waltz     | 24               | 6              | "24 steps, waltz"
  long_march     | 32               | 4              | "32 steps"
}

pub type House = Site where is_house(it)

// `lengths` has one for each section.
pub data Piece {
  mains: Mains = Mains(),
  score: Score = Score(),
  tank: House? = none,
  tempo: Tempo = 110,
  lengths: [Length; section_count] = [:short_march; section_count],
  song: Song = Song(),
}

pub Piece is Json {
  is_saved = true
  version = 2

  fn upgrade(take earlier: PieceV1) -> Piece {
    claim result.song.sections() == [:verse] and result.length(:verse) == earlier.length
    claim result.mains == earlier.mains and result.score == earlier.score
    claim result.tank == earlier.tank and result.tempo == earlier.tempo

    Piece {
      mains: earlier.mains,
      score: earlier.score,
      tank: earlier.tank,
      tempo: earlier.tempo,
      lengths: verse_of(earlier.length),
    }
  }
}

// A piece as it was saved before there were sections.
data PieceV1 {
  mains: Mains = Mains(),
  score: Score = Score(),
  tank: House? = none,
  tempo: Tempo = 110,
  length: Length = :short_march,
}

pub PieceV1 is Json

// The lengths of a piece in which only the Verse has been resized.
pub fn verse_of(length: Length) -> [Length; section_count] {
  [length, :short_march, :short_march, :short_march]
}

pub fn Piece.step_seconds(self) -> F64 { 30.0 / F64(@tempo) }
pub fn Piece.length(self, section: Section) -> Length { @lengths[Int(section)] }

// Whether they differ in nothing but their places' ids, which can't be seen or heard.
pub fn Piece.is_like(self, other: Piece) -> Bool {
  claim result
    == (@mains == other.mains
      and @score == other.score
      and @tank == other.tank
      and @tempo == other.tempo
      and @lengths == other.lengths
      and @song.sections() == other.song.sections())

  @song.sections() == other.song.sections() and Piece { ..self, song: other.song } == other
}

pub fn Piece.resize(edit self, section: Section, length: Length) {
  claim every other: Section {
    @length(other) == (if other == section { length } else { (old self).length(other) })
  }

  claim identical(self, Piece { ..old self, lengths: @lengths })

  @lengths[Int(section)] = length
}

pub fn Piece.copy_section(edit self, from: Section, to: Section) {
  claim every section: Section {
    source = if section == to { from } else { section }
    @length(section) == (old self).length(source)
      and score.has_same_marks(@score, section, old @score, source)
  }

  claim score.has_same_fittings(@score, old @score)
  claim identical(self, Piece { ..old self, score: @score, lengths: @lengths })

  @score.copy_marks(from, to)
  @resize(to, @length(from))
}

// Each place's section, and its length.
pub fn Piece.outline(self) -> List<(Section, Length)> {
  @song.places.map(it => (it.section, @length(it.section)))
}

// The outlets that are in the tune, with the marks that are played. A stray click can add a whistle
// or a hydrant, but it isn't in the tune until it has a mark that's played.
pub fn Piece.parts(self) -> List<Outlet> {
  var parts = copy @score.outlets
  for edit outlet in parts {
    for section in Section.all {
      outlet.marks[Int(section)].retain(
        (step, _) => @song.sections().has(section) and step < @length(section).steps
      )
    }
  }

  parts.filter(it => it.marks.any(row => not row.is_empty()))
}
