// Plays a piece: opens the marked taps, solves the network and says how each note fares.
import ./mains { Pipe }
import ./network { Network, OpenTap, Tank, TankLevel }
import ./piece { Piece }
import ./pressure
import ./reach
import ./score { Fitting, Outlet, Section, Site, Step, junction_under }
import ./water { Pressure, Water }

pub const starved_below = 750

// The thirstiest open outlet on a whistle's own pipes, and the thirstiest on the whole street.
pub data Cause { own: Site, street: Site }

// A dry outlet has no path to a supply. Only a whistle can be starved.
pub type Condition = flowing | starved(Cause) | dry

// One open outlet, during one step.
pub data Reading {
  key site: Site,
  fitting: Fitting,
  drawn: Int,
  pressure: Pressure,
  condition: Condition,
  is_struck: Bool,
}

// All that happens during one step.
pub type Beat {
  pub readonly water: Water,
  pub readonly readings: List<Reading>,
  pub readonly tank_before: TankLevel,
  pub readonly tank_after: TankLevel,
}
  claim @tank_after == @tank_before - @water.from_tank

pub fn Beat.at(self, site: Site) -> read Reading? { @readings.first_where(it => it.site == site) }

fn tank_of(music: Piece, level: TankLevel) -> Tank? {
  Tank { junction: junction_under(try music.tank), level }
}

// Whether pipes lead from a site to the pump, or to a tank that holds water. The claims spell out
// README.md's numbers, so that changing one of the code's constants can't change a rule too.
pub spec fn is_supplied(music: Piece, level: TankLevel, site: Site) -> Bool {
  supplies = match music.tank {
    some(house) if level >= 50 => [mains.pump_junction, junction_under(house)]
    else => [mains.pump_junction]
  }

  reach.has_path(music.mains.pipes, supplies, junction_under(site))
}

// An outlet is dry just when it has no path to a supply, and then it gets no water.
spec fn dry_outlets_are_flagged(music: Piece, level: TankLevel, readings: [Reading]) -> Bool {
  every reading in readings {
    (reading.condition == :dry) == (not is_supplied(music, level, reading.site))
      and (reading.condition != :dry or reading.drawn == 0)
  }
}

// A whistle that has water is flagged just when it has less than 75% of full pressure.
spec fn starved_notes_are_flagged(readings: [Reading]) -> Bool {
  every reading in readings {
    (reading.condition is :starved(_))
      == (reading.fitting is :whistle(_) and reading.condition != :dry and reading.pressure < 750)
  }
}

// Whether laid pipe leads from one site to the other, even if only by way of the pump's peg.
spec fn are_joined(music: Piece, site: Site, other: Site) -> Bool {
  reach.has_path(music.mains.pipes, [junction_under(site)], junction_under(other))
}

// A starved note names the open outlet that's drawing the most water on its own pipes, and the one
// on the street. Those differ just when the street's isn't joined to it.
spec fn starved_notes_name_the_thirstiest(music: Piece, readings: [Reading]) -> Bool {
  every note in readings {
    if note.condition is :starved(cause) {
      draws_most(readings, cause.street)
        and draws_most_nearby(music, readings, note.site, cause.own)
        and (cause.own == cause.street) == are_joined(music, note.site, cause.street)
    }
  }
}

// A tie goes to the outlet that's nearest the pump's end of the street.
spec fn outdraws(most: Reading, other: Reading) -> Bool {
  other.drawn < most.drawn or (other.drawn == most.drawn and other.site >= most.site)
}

spec fn draws_most(readings: [Reading], site: Site) -> Bool {
  any most in readings {
    most.site == site and (every other in readings { outdraws(most, other) })
  }
}

spec fn draws_most_nearby(music: Piece, readings: [Reading], whistle: Site, site: Site) -> Bool {
  are_joined(music, whistle, site)
    and (any most in readings {
      most.site == site
        and (every other in readings {
          outdraws(most, other) or not are_joined(music, whistle, other.site)
        })
    })
}

// `level` is what the tank holds as the step begins.
pub fn play(music: Piece, section: Section, step: Step, level: TankLevel) -> Beat {
  // Taps open on exactly the steps that are marked in this section.
  claim every site: Site {
    result.readings.any(it => it.site == site) == music.score.is_marked(section, site, step)
  }

  claim every reading in result.readings {
    reading.is_struck == music.score.is_struck(section, reading.site, step)
  }

  // No outlet is read twice.
  claim every later in 0..result.readings.size {
    every earlier in 0..later { result.readings[earlier].site < result.readings[later].site }
  }

  // The water that balances is the water in this piece's pipes, and it leaves by those taps alone.
  claim result.water.flows.size == music.mains.pipes.size
  claim every at, pipe in music.mains.pipes { result.water.flows[at].trench == pipe.trench }
  claim result.water.taps.size == result.readings.size
  claim every at, reading in result.readings {
    result.water.taps[at].junction == junction_under(reading.site)
      and result.water.taps[at].amount == reading.drawn
  }

  // Each reading is of the fitting that's at its site, and has the pressure that's under it.
  claim every reading in result.readings {
    music.score.outlets.any(it => it.site == reading.site and it.fitting == reading.fitting)
      and reading.pressure == result.water.pressures[junction_under(reading.site)]
  }

  // The tank's water goes in and out under its own house, and it loses just what it gives.
  claim result.water.tank_junction == music.tank.map(house => junction_under(house))
  claim result.tank_before == level and result.tank_after == level - result.water.from_tank

  claim dry_outlets_are_flagged(music, level, result.readings)
  claim starved_notes_are_flagged(result.readings)
  claim starved_notes_name_the_thirstiest(music, result.readings)

  // Only the floating point can stop a tune, by a flow that's not a number or is far too large.
  claim terminates
  claim never panics except [pressure.whole, water.plus, water.minus]

  open = music.score.outlets.filter(outlet => outlet.is_marked(section, step))
  solved = Water(Network {
    pipes: music.mains.pipes,
    taps: open.map(it => OpenTap {
      junction: junction_under(it.site),
      thirst: it.fitting.thirst(),
    }),
    tank: tank_of(music, level),
  })

  Beat {
    readings: read_outlets(open, section, step, music.mains.pipes, solved),
    tank_before: level,
    tank_after: level - solved.from_tank,
    water: solved,
  }
}

fn read_outlets(
  open: [Outlet],
  section: Section,
  step: Step,
  pipes: [Pipe],
  solved: Water,
) -> List<Reading> {
  proved require solved.taps.size == open.size and solved.pressures.size == mains.junction_count

  thirstiest = largest_draw(solved.taps)
  List.filled_by(open.size, at => {
    (site, fitting) = (open[at].site, open[at].fitting)
    pressure = solved.pressures[junction_under(site)]
    condition: Condition = if not solved.reaches(junction_under(site)) {
      :dry
    } else if fitting is :whistle(_) and pressure < starved_below {
      own = largest_joined_draw(solved.taps, pipes, at)
      :starved(Cause { own: open[own].site, street: open[thirstiest].site })
    } else {
      :flowing
    }

    is_struck = open[at].is_struck(section, step)
    Reading { site, fitting, drawn: solved.taps[at].amount, pressure, condition, is_struck }
  })
}

fn largest_draw(taps: [water.Draw]) -> Size {
  claim taps.is_empty() or result < taps.size
  claim every tap in taps { tap.amount <= taps[result].amount }
  claim every earlier in 0..result { taps[earlier].amount < taps[result].amount }

  var largest: Size = 0
  for at, tap in taps {
    if tap.amount > taps[largest].amount { largest = at }
  }

  largest
}

// The largest draw among the taps that pipes lead to from `taps[start]`, which is one of them.
fn largest_joined_draw(taps: [water.Draw], pipes: [Pipe], start: Size) -> Size {
  proved require start < taps.size
  spec source = [taps[start].junction]
  claim result < taps.size and reach.has_path(pipes, source, taps[result].junction)
  claim every at, tap in taps {
    tap.amount < taps[result].amount
      or (tap.amount == taps[result].amount and at >= result)
      or not reach.has_path(pipes, source, tap.junction)
  }

  joined = reach.explore(pipes, [taps[start].junction])
  prove every tap in taps {
    reach.is_reached(joined, tap.junction) == reach.has_path(pipes, source, tap.junction)
  } by {
    reach.reached_by_paths(pipes, source, tap.junction)
  }

  var largest = start
  for at, tap in taps {
    is_larger =
      tap.amount > taps[largest].amount or (tap.amount == taps[largest].amount and at < largest)
    if is_larger and reach.is_reached(joined, tap.junction) { largest = at }
  }

  largest
}

// What the tank holds as `beats[at]` begins, which is what the step before it left there.
pub spec fn level_before(beats: [Beat], at: Size, starting_level: TankLevel) -> TankLevel {
  require at <= beats.size

  if at == 0 { starting_level } else { beats[at - 1].tank_after }
}

// Each beat is its step of this section, so all that `play` claims is true of it.
pub spec fn is_played(music: Piece, section: Section, pass: [Beat]) -> Bool {
  pass.size == music.length(section).steps
    and (every step, played in pass { played == play(music, section, step, played.tank_before) })
}

// Plays once through a section.
pub fn play_pass(music: Piece, section: Section, starting_level: TankLevel) -> List<Beat> {
  claim is_played(music, section, result)

  // Each step is played with what the last one left in the tank.
  claim every step, beat in result {
    beat == play(music, section, step, level_before(result, step, starting_level))
  }

  claim every step, beat in result {
    every site: Site {
      beat.readings.any(it => it.site == site) == music.score.is_marked(section, site, step)
    }
  }

  claim every step, beat in result {
    dry_outlets_are_flagged(music, level_before(result, step, starting_level), beat.readings)
      and starved_notes_are_flagged(beat.readings)
      and starved_notes_name_the_thirstiest(music, beat.readings)
  }

  // No water appears in the tank between steps, and none vanishes.
  claim result[result.size - 1].tank_after == starting_level - result.sum(it => it.water.from_tank)

  var beats = List<Beat>()
  for step in 0..music.length(section).steps {
    invariant level_before(beats, beats.size, starting_level)
      == starting_level - beats.sum(it => it.water.from_tank)

    beats.push(play(music, section, step, beats.last()?.tank_after else starting_level))
  }

  beats
}

// What's left in the tank at the end of a pass.
pub fn level_after(pass: [Beat]) -> TankLevel {
  claim pass.last()?.tank_after == result

  pass[pass.size - 1].tank_after
}

// The passes go round and round the song in its order, from a full tank, and each is played with
// what the last one left. So all that `play_pass` claims is true of each, at that level.
spec fn is_performance(music: Piece, passes: [List<Beat>]) -> Bool {
  every at, pass in passes {
    pass == play_pass(
      music,
      music.song.places[at % music.song.places.size].section,
      if at == 0 { 60_000 } else { level_after(passes[at - 1]) },
    )
  }
}

fn play_passes(music: Piece, count: Size) -> List<List<Beat>> {
  claim result.size == count and is_performance(music, result)

  var passes = List<List<Beat>>()
  for at in 0..count {
    level = if at == 0 { network.tank_capacity } else { level_after(passes[at - 1]) }
    passes.push(play_pass(music, music.song.places[at % music.song.places.size].section, level))
  }

  passes
}

// Plays several times through the song, starting with a full tank.
pub fn play_rounds(music: Piece, rounds: Size) -> List<Beat> {
  claim result == play_passes(music, rounds * music.song.places.size).flat_map(pass => pass)

  play_passes(music, rounds * music.song.places.size).flat_map(pass => pass)
}
