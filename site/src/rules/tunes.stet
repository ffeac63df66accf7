// The streets that come with the page.
import ./mains { Bore, Column, Mains, Row, junction_at }
import ./piece { Piece, verse_of }
import ./score { Opening, Pitch, Score, Section, Site, Voice, Whistle }
import ./song { Song }

// A run of pipe from one column and row to another.
type Run = (Column, Row, Column, Row, Bore)

fn laid(runs: [Run]) -> Mains {
  var street = Mains()
  for (column, row, end_column, end_row, bore) in runs {
    street.set_between(junction_at(column, row), junction_at(end_column, end_row), bore)
  }

  street
}

fn site_of(symbol: u8) -> Site {
  if symbol.is_digit() { 2 * Int(symbol - '0') } else { 2 * Int(symbol - 'A') + 1 }
}

// A part has a character for each step. A house's number or a hydrant's letter begins a note, a
// dash holds it, and a dot is a rest. So a number that comes straight after its own note strikes.
fn add_section(edit written: Score, section: Section, parts: [Str]) {
  for line in parts {
    var sounding: Site? = none
    for step, symbol in line.bytes {
      last = sounding
      if symbol != '-' {
        sounding = if symbol == '.' { none } else { site_of(symbol) }
      }

      site = sounding else continue
      written.mark(section, site, step, true)
      written.strike(section, site, step, symbol != '-' and last == site)
    }
  }
}

// The whistles go on the houses in order, and a hydrant on each curb that the Verse's parts name.
fn scored(whistles: [(Pitch, Voice)], hydrants: Opening, verse: [Str]) -> Score {
  var written = Score()
  for at, (pitch, voice) in whistles { written.fit(2 * at + 2, :whistle(Whistle { pitch, voice })) }
  for symbol in verse.join("").bytes {
    if symbol is 'A'..='Z' { written.fit(site_of(symbol), :hydrant(hydrants)) }
  }

  add_section(edit written, :verse, verse)
  written
}

pub fn swoon_street() -> Piece {
  Piece {
    mains: laid([
      (0, 0, 8, 0, :narrow),
      (0, 0, 0, 2, :wide),
      (0, 2, 10, 0, :wide),
      (10, 0, 16, 0, :narrow),
      (10, 1, 16, 0, :narrow),
    ]),
    score: scored(
      [
        (53, :calliope), (57, :calliope), (60, :calliope), (64, :calliope), (72, :flute),
        (74, :flute), (76, :flute), (79, :warbler),
      ],
      :half,
      [
        "7-.8-.765--.676.7-.8-.786-765--.",
        "4--------------.4--------------.",
        "3--------------.3--------------.",
        "1--------------.2--------------.",
        "B...B...B...B...B...B...B...B...",
      ],
    ),
    tank: 14,
    lengths: verse_of(:long_march),
  }
}

pub fn water_tower_waltz() -> Piece {
  Piece {
    mains: laid([(0, 0, 16, 0, :narrow)]),
    score: scored(
      [
        (53, :calliope), (48, :calliope), (60, :calliope), (67, :flute), (69, :flute), (72, :flute),
        (74, :flute), (77, :warbler),
      ],
      :half,
      [
        "5-6-8-7-6-5-6-5-4-6---..",
        "..3.3...3.3...3.3...3.3.",
        "1-....1-....2-....2-....",
        "C.....C.....C.....C.....",
      ],
    ),
    tank: 12,
    tempo: 150,
    lengths: verse_of(:long_waltz),
  }
}

// The tune is "Twinkle, Twinkle, Little Star".
pub fn the_last_drop() -> Piece {
  Piece {
    mains: laid([(0, 0, 1, 0, :narrow), (2, 0, 12, 0, :narrow)]),
    score: scored(
      [(74, :flute), (76, :flute), (78, :flute), (79, :flute), (81, :flute), (83, :warbler)],
      :half,
      ["1.1.5.5.6.6.5-..4.4.3.3.2.2.1-.."],
    ),
    tank: 10,
    tempo: 120,
    lengths: verse_of(:long_march),
  }
}

// The tune is Beethoven's "Ode to Joy".
pub fn joy_street() -> Piece {
  var written = scored(
    [
      (48, :calliope), (55, :calliope), (67, :calliope), (72, :flute), (74, :flute), (76, :flute),
      (77, :flute), (79, :flute),
    ],
    :half,
    [
      "6-6-7-8-8-7-6-5-4-4-5-6-6--55---",
      "1---1---2---2---1---1---2---2---",
      "E.......E.......E.......E.......",
    ],
  )
  add_section(edit written, :chorus, [
    "6-6-7-8-8-7-6-5-4-4-5-6-5--44---",
    "..3...3...3...3...3...3...3.....",
    "1---1---2---2---1---1---2---1---",
    "E...E...E...E...E...E...E...E...",
  ])
  add_section(edit written, :bridge, ["5-5-6-4-5-676-4-5-676-5-4-5-3---"])
  add_section(edit written, :ending, [
    "6-6-7-8-8-7-6-5-4-4-5-6-5--44--.",
    "4-4-5-6-6-5-4-3-3-3-3-4-3---6--.",
    "1---1---2---2---1---1---2---1--.",
    "E.......E.......E.......E...E...",
  ])

  Piece {
    mains: laid([(0, 0, 8, 0, :narrow), (8, 0, 16, 0, :wide)]),
    score: written,
    tank: 10,
    tempo: 132,
    lengths: [:long_march; 4],
    song: Song.of([:verse, :chorus, :bridge, :chorus, :bridge, :ending])
      else panic("it has six places"),
  }
}

// The tune is "Frère Jacques", over a drone.
pub fn the_dry_end() -> Piece {
  Piece {
    mains: laid([(0, 0, 10, 0, :narrow)]),
    score: scored(
      [
        (48, :calliope), (55, :calliope), (60, :calliope), (72, :flute), (74, :flute), (76, :flute),
        (77, :flute), (79, :flute),
      ],
      :half,
      [
        "4-5-6-4.4-5-6-4.6-7-8--.6-7-8--.",
        "3--------------.3--------------.",
        "2--------------.2--------------.",
        "1--------------.1--------------.",
      ],
    ),
    tempo: 140,
    lengths: verse_of(:long_march),
  }
}

pub fn keep_the_wobble() -> Piece {
  Piece {
    mains: laid([(0, 0, 16, 0, :narrow)]),
    score: scored(
      [
        (57, :calliope), (60, :calliope), (64, :calliope), (69, :flute), (72, :flute), (74, :flute),
        (76, :flute), (79, :warbler),
      ],
      :half,
      [
        "4-.57-.68-76.54.",
        "3---------------",
        "2---------------",
        "1---------------",
        "B..B..B.B..B..B.",
      ],
    ),
  }
}

// The tune is after "London's Burning".
pub fn fire_drill() -> Piece {
  Piece {
    mains: laid([(0, 0, 3, 0, :wide), (3, 0, 12, 0, :narrow)]),
    score: scored(
      [
        (62, :calliope), (67, :calliope), (69, :calliope), (71, :calliope), (72, :calliope),
        (74, :warbler),
      ],
      :full,
      [
        "2.2-1-2.2-3-4.4-3-6.6543",
        "A.....A.....A.....A.....",
        "B.....B.....B.....B.....",
      ],
    ),
    tempo: 130,
    lengths: verse_of(:long_waltz),
  }
}
