import ./network { OpenTap }
import ./samples { Run, pipes_of }

fn estimated(plumbing: Network) -> Estimate {
  estimate(plumbing, reach.explore(plumbing.pipes, network.supplies(plumbing.tank)))
}

// Opens a tap of ten liters, whose resistance is 0.01, four columns from the pump.
fn with_one_tap(runs: [Run], tank: Tank? = none) -> Estimate {
  estimated(Network {
    pipes: pipes_of(runs),
    taps: [OpenTap { junction: 12, thirst: 10_000 }],
    tank,
  })
}

fn is_near(a: F64, b: F64) -> Bool { (a - b).abs() < 0.000001 }

test "resistances in a line add up" {
  found = with_one_tap([(0, 12, :narrow)])
  expect is_near(found.pressures[12], 0.01 / 0.0142)
  expect is_near(found.pressures[6], 0.012 / 0.0142)
  expect found.draws == [8391]
}

test "a wide main keeps more of the pressure" {
  expect is_near(with_one_tap([(0, 12, :wide)]).pressures[12], 0.01 / 0.0104)
}

test "a loop shares the flow" {
  // Four lengths lie beside six, and side by side it's the inverse square roots that add up.
  both = 1.0 / (0.004).sqrt() + 1.0 / (0.006).sqrt()
  found = with_one_tap([(0, 13, :narrow), (13, 0, :narrow)])
  expect is_near(found.pressures[12], 0.01 / (0.0102 + 1.0 / (both * both)))
}

test "a tank feeds a tap by itself, but gives no more than it holds" {
  full = with_one_tap([], tank: Tank { junction: 12, level: 60_000 })
  expect is_near(full.pressures[12], 0.95 * 0.01 / 0.012)
  low = with_one_tap([], tank: Tank { junction: 12, level: 2000 })
  expect low.from_tank == 2000 and is_near(low.pressures[12], 0.04)
}

test "a tank fills while the street rests, but only to the brim" {
  resting = Network { pipes: pipes_of([(0, 12, :narrow)]), taps: [] }
  expect estimated(Network { ..resting, tank: Tank { junction: 12, level: 0 } }).from_tank == -5388
  expect estimated(Network { ..resting, tank: Tank { junction: 12, level: 59_900 } }).from_tank
    == -100
}

test "in any network, every pipe and tap follows the square law to the milliliter" {
  networks = List.filled_by(1500, seed => samples.tangle(seed))
    + List.filled_by(500, seed => samples.last_drops(seed))
    + List.filled_by(500, seed => samples.crowded(seed))
  for plumbing in networks {
    found = estimated(plumbing)
    expect found.pressures.all(it => -0.000001 <= it <= 1.000001)
    for at, pipe in plumbing.pipes {
      drop = found.pressures[pipe.trench.from] - found.pressures[pipe.trench.to]
      speed = 1000.0 * (drop.abs() / resistance_of(pipe.bore)).sqrt()
      expect (F64(found.flows[at]) - (if drop < 0.0 { -speed } else { speed })).abs() < 1.0
    }

    for at, tap in plumbing.taps {
      drawn = F64(tap.thirst) * found.pressures[tap.junction].abs().sqrt()
      expect -0.1 < drawn - F64(found.draws[at]) < 1.1
    }
  }
}
