// Networks and pieces for tests.
import random
import ./mains { Bore, Junction, Mains, Pipe, junction_at }
import ./network { Network, OpenTap, Tank }
import ./piece { Piece }
import ./score { Fitting, Opening, Section, Site, Whistle }
import ./song { Song }
import ./tunes

// A run of pipe between any two junctions.
pub type Run = (Junction, Junction, Bore)

pub fn pipes_of(runs: [Run]) -> List<Pipe> {
  var laid = Mains()
  for (start, end, bore) in runs { laid.set_between(start, end, bore) }
  laid.pipes
}

// A network that's often looped, and sometimes in pieces, whose tank is often at a limit.
pub fn tangle(seed: Int) -> Network {
  var dice = random.new(seed)
  runs: List<Run> = List.filled_by(
    dice.below(16),
    at => (if at % 5 == 2 { 0 } else { dice.below(54) }, dice.below(54), Bore.all[dice.below(2)]),
  )
  taps = List.filled_by(dice.below(18), _ => OpenTap {
    junction: dice.below(54),
    thirst: if dice.below(4) == 0 { 24_000 } else { 1000 + dice.below(2000) },
  })

  level = [0, 1, 700, dice.below(60_000), 59_999, 60_000][dice.below(6)]
  tank = Tank { junction: 1 + dice.below(53), level }
  Network { pipes: pipes_of(runs), taps, tank: if seed % 4 == 0 { none } else { tank } }
}

// A tangle that's cut off from the pump, and whose tank is about to run dry.
pub fn last_drops(seed: Int) -> Network {
  var dice = random.new(seed), plumbing = tangle(seed)
  plumbing.pipes.retain(pipe => pipe.trench.from != mains.pump_junction)
  plumbing.tank = Tank {
    junction: 1 + dice.below(53),
    level: [50, 51, 50 + dice.below(5000)][seed % 3],
  }

  plumbing
}

// Nearly every trench has a pipe, and from none to all of the sites have a tap open.
pub fn crowded(seed: Int) -> Network {
  var dice = random.new(seed), runs = List<Run>()
  for from in seed % 2..mains.junction_count {
    for to in [mains.moved(from, 1, 0), mains.moved(from, 0, 1)] {
      runs.push((from, to, if dice.below(4) < seed % 5 { :wide } else { :narrow }))
    }
  }

  taps = List.filled_by(dice.below(18), at => OpenTap {
    junction: score.junction_under(17 - at),
    thirst: if at % 2 == 0 { 22_000 } else { 1200 },
  })

  level = [0, 49, 50, 60_000][dice.below(4)]
  Network { pipes: pipes_of(runs), taps, tank: Tank { junction: 6 + 6 * dice.below(8), level } }
}

// A long, winding main with every site fitted, so that almost no pressure reaches the far end. All
// the taps open on the first step, and fewer on each one after. Odd seeds are cut off from the
// pump.
pub fn thirsty_street(seed: Int) -> Piece {
  var dice = random.new(seed), music = Piece { lengths: piece.verse_of(:short_waltz) }
  for column in seed % 2..17 {
    (row, bore) = (dice.below(3), if dice.below(10) < seed % 7 { Bore.wide } else { Bore.narrow })
    music.mains.set_between(junction_at(column, row), junction_at(column + 1, row), bore)
    music.mains.set_between(junction_at(column, 0), junction_at(column, 2), :narrow)
  }

  for site in 1..18 {
    whistle = Whistle { pitch: 48 + dice.below(37), voice: :flute }
    music.score.fit(
      site,
      if site % 2 == 0 { :whistle(whistle) } else { :hydrant(Opening.all[dice.below(3)]) },
    )
    for step in 0..12 { music.score.mark(:verse, site, step, dice.below(11) >= step) }
  }

  if seed % 5 != 0 { music.tank = 2 + 2 * dice.below(8) }
  music
}

// The sampler in the first version of links. This was packed by hand, and not by `link.encode`.
pub const sampler_link = "AYkCBAQGAQwO0wEAAAEAAAACADACAQAAAwEAAAAAAAQBPYAAAQAQAlT_____EQIAAACAgA"

// Has every voice and opening, and both bores laid both across and down.
pub fn sampler() -> Piece {
  var music = Piece { tempo: 137, lengths: piece.verse_of(:long_waltz), tank: 4 }
  runs: List<Run> = [(0, 3, :wide), (3, 6, :narrow), (3, 4, :narrow), (52, 53, :wide)]
  for (start, end, bore) in runs { music.mains.set_between(start, end, bore) }

  outlets: List<(Site, Fitting, Text)> = [
    (1, :hydrant(:crack), "x"),
    (2, :whistle(Whistle { pitch: 48, voice: :flute }), ".x......x"),
    (3, :hydrant(:half), ""),
    (4, :whistle(Whistle { pitch: 61, voice: :calliope }), ".......x........x"),
    (16, :whistle(Whistle { pitch: 84, voice: :warbler }), "x".repeat(32)),
    (17, :hydrant(:full), ".......................x.......x"),
  ]
  for (site, fitting, marks) in outlets {
    music.score.fit(site, fitting)
    for step, mark in marks.bytes { music.score.mark(:verse, site, step, mark == 'x') }
  }

  music
}

// The sampler, as the page saved it before there were songs.
pub const sampler_saved = `{"mains":{"pipes":[{"trench":{"from":0,"to":3},"bore":"wide"},`
  + `{"trench":{"from":3,"to":6},"bore":"narrow"},{"trench":{"from":3,"to":4},"bore":"narrow"},`
  + `{"trench":{"from":52,"to":53},"bore":"wide"}]},"score":{"outlets":[`
  + `{"site":1,"fitting":{"hydrant":"crack"},"marks":[0]},`
  + `{"site":2,"fitting":{"whistle":{"pitch":48,"voice":"flute"}},"marks":[1,8]},`
  + `{"site":3,"fitting":{"hydrant":"half"},"marks":[]},`
  + `{"site":4,"fitting":{"whistle":{"pitch":61,"voice":"calliope"}},"marks":[7,16]},`
  + `{"site":16,"fitting":{"whistle":{"pitch":84,"voice":"warbler"}},"marks":[0,1,2,3,4,5,6,7,8,9,`
  + `10,11,12,13,14,15,16,17,18,19,20,21,22,23,24,25,26,27,28,29,30,31]},`
  + `{"site":17,"fitting":{"hydrant":"full"},"marks":[23,31]}]},`
  + `"tank":4,"tempo":137,"length":"long_waltz"}`

pub fn song_of(sections: [Section]) -> Song {
  Song.of(sections) else panic("a song has 1 to 12 places")
}

// The Last Drop, with the rest of "Twinkle, Twinkle, Little Star".
pub fn twinkle() -> Piece {
  var music = Piece { ..tunes.the_last_drop(), song: song_of([:verse, :chorus, :chorus, :verse]) }
  for (house, first, second) in [(5, 0, 2), (4, 4, 6), (3, 8, 10), (2, 12, 13)] {
    for step in [first, second] { music.score.mark(:chorus, 2 * house, step, true) }
  }

  music
}
