import ./names
import ./samples
import ./score { Whistle }
import ./tone

const full = network.tank_capacity

// Six narrow lengths run past a hydrant at 3 to a whistle at 6, which draws 2.4 liters. The whistle
// at 10 has no pipe. Both whistles play steps 0 and 1, and the hydrant opens on 1 and 2.
fn little_street() -> Piece {
  var music = Piece {}
  music.mains.set_between(mains.pump_junction, junction_under(6), :narrow)
  music.score.fit(3, :hydrant(:half))
  for house in [6, 10] {
    music.score.fit(house, :whistle(Whistle { pitch: 60, voice: :flute }))
  }

  for (site, step) in [(6, 0), (6, 1), (10, 0), (10, 1), (3, 1), (3, 2)] {
    music.score.mark(:verse, site, step, true)
  }

  music
}

fn conditions(played: Beat) -> List<(Site, Condition)> {
  played.readings.map(it => (it.site, it.condition))
}

fn starved_by(site: Site) -> Condition { :starved(Cause { own: site, street: site }) }

test "a hydrant starves a whistle, and a whistle with no pipe is dry" {
  beats = play_pass(little_street(), :verse, full)
  expect conditions(beats[0]) == [(6, :flowing), (10, :dry)]
  expect conditions(beats[1]) == [(3, :flowing), (6, starved_by(3)), (10, :dry)]
  expect conditions(beats[2]) == [(3, :flowing)]
  expect beats[3..].all(it => it.readings.is_empty() and it.water.from_pump == 0)
}

test "a starved whistle sags and softens, and a dry one is left out of the chord" {
  beats = play_pass(little_street(), :verse, full)
  expect tone.chord_of(beats[0]).tones.map(it => (it.site, it.cents, it.strength))
    == [(6, 6000, 966)]
  expect tone.chord_of(beats[1]).tones.map(it => (it.site, it.cents, it.strength))
    == [(6, 5934, 592)]
}

test "the outlet that's named is the one that gets the most, and not the biggest" {
  var music = little_street()
  music.score.fit(9, :hydrant(:full))
  music.score.mark(:verse, 9, 1, true)
  expect play(music, :verse, 1, full).at(6)?.condition == starved_by(3)
}

test "a tank on the roof holds a whistle up, and fills again in the rests" {
  beats = play_pass(Piece { ..little_street(), tank: 6 }, :verse, full)
  expect beats[1].at(6)?.condition == Condition.flowing
  expect beats[2].tank_after < full - 10_000 and beats[15].tank_after == full
}

test "a whistle that has only a tank sings until that runs dry" {
  music = Piece { ..little_street(), tank: 10 }
  first = play_pass(music, :verse, 3000)
  expect first[0].at(10)?.condition == Condition.flowing
  expect first[1].at(10)?.condition == Condition.starved(Cause { own: 10, street: 3 })
  expect play_pass(music, :verse, first[15].tank_after)[0].at(10)?.condition == Condition.dry
}

test "each round goes on with what the last one left in the tank" {
  music = Piece { ..little_street(), tank: 10 }
  first = play_pass(music, :verse, 60_000)
  expect first[15].tank_after < 56_000
  expect play_rounds(music, 2) == first + play_pass(music, :verse, first[15].tank_after)
  expect play_rounds(music, 0).is_empty()
}

test "any piece plays, and no water is made or lost over a pass" (music: Piece, level: TankLevel) {
  beats = play_pass(music, :verse, level)
  let_out = beats.sum(played => played.readings.sum(it => it.drawn))
  expect level + beats.sum(it => it.water.from_pump) == let_out + beats[beats.size - 1].tank_after
}

test "a whistle that starves by itself names itself" {
  expect conditions(on_tank_alone(500)) == [(10, starved_by(10))]
}

test "a tie goes to the first outlet" {
  taps = [3, 7, 7].map(amount => water.Draw { junction: 3, amount })
  expect largest_draw(taps) == 1 and largest_joined_draw(taps, [], each(0, 1, 2)) == 1
}

// The whistle at 10 by itself, with only a tank that holds this much.
fn on_tank_alone(level: TankLevel) -> Beat {
  var music = Piece { ..little_street(), tank: 10 }
  music.score.remove(6)
  play(music, :verse, 0, level)
}

// The whistle gets all that's in the tank, so its pressure is (level / 2400)².
test "a note is starved at 74.9%, and steady at 75%" {
  expect on_tank_alone(2077).readings.map(it => (it.pressure, it.condition))
    == [(749, starved_by(10))]
  expect on_tank_alone(2078).readings.map(it => (it.pressure, it.condition)) == [(750, :flowing)]
}

test "a tank is a supply with 50 mL, and not with 49" {
  (enough, too_little) = (on_tank_alone(50), on_tank_alone(49))
  expect conditions(enough) == [(10, starved_by(10))] and enough.tank_after == 0
  expect tone.chord_of(enough).tones.size == 1
  expect conditions(too_little) == [(10, :dry)] and too_little.tank_after == 49
  expect tone.chord_of(too_little).tones.is_empty()
}

// Pressures are rounded to a thousandth at each end, and flows are evened out by a few milliliters.
fn follows_square_law(drop: Int, resistance: F64, milliliters: Int) -> Bool {
  (F64(drop) - resistance * F64(milliliters * milliliters.abs()) / 1000.0).abs() < 3.0
}

// The claims would hold of any pressures at all, so this ties those that are shown to the flows.
test "the pressures that are shown would drive the flows that are shown" {
  for seed in 0..210 {
    music = samples.thirsty_street(seed)
    for played in play_pass(music, :verse, [0, 49, 50, 5000, 59_990, 60_000][seed / 2 % 6]) {
      pressures = played.water.pressures
      expect follows_square_law(1000 - pressures[0], 0.0002, played.water.from_pump)
      for at, flow in played.water.flows {
        resistance = if music.mains.pipes[at].bore == :wide { 0.00005 } else { 0.001 }
        drop = pressures[flow.trench.from] - pressures[flow.trench.to]
        expect follows_square_law(drop, resistance, flow.amount)
      }

      for reading in played.readings {
        resistance = (1000.0 / F64(reading.fitting.thirst())).powi(2)
        expect follows_square_law(reading.pressure, resistance, reading.drawn)
      }

      // A tank pushes by how full it is, unless it runs dry or reaches the brim.
      if played.water.tank_junction is some(tank) and 50 <= played.tank_after < 60_000 {
        head = 820 + 130 * played.tank_before / 60_000
        expect follows_square_law(head - pressures[tank], 0.002, played.water.from_tank)
      }
    }
  }
}

test "a strike changes no water" {
  for seed in 0..20 {
    music = samples.thirsty_street(seed)
    var struck = copy music
    for step in 0..12 {
      for house in 1..=8 { struck.score.strike(:verse, 2 * house, step, true) }
    }

    (before, after) = (play_pass(music, :verse, 9000), play_pass(struck, :verse, 9000))
    expect after[0].readings.count(it => it.is_struck) == 8
    expect after.map(it => (it.water, conditions(it)))
      == before.map(it => (it.water, conditions(it)))
  }
}

test "a round goes through the song in its order, and the tank carries on from place to place" {
  round = play_rounds(samples.twinkle(), 1)
  expect round.size == 96
  expect [0, 32, 48, 64].map(
    at => (names.liters(round[at].tank_before), round[at].readings[0].site)
  ) == [("60.0 L", 2), ("37.3 L", 10), ("26.2 L", 10), ("15.3 L", 2)]
}
