import ./samples

test "every junction balances, when the water is counted another way" {
  for seed in 0..1000 {
    plumbing = samples.tangle(seed)
    found = Water(plumbing)
    var left_over = List.filled(junction_count, 0)
    left_over[pump_junction] += found.from_pump
    if plumbing.tank is some(tank) { left_over[tank.junction] += found.from_tank }
    for tap in found.taps { left_over[tap.junction] -= tap.amount }
    for flow in found.flows {
      left_over[flow.trench.from] -= flow.amount
      left_over[flow.trench.to] += flow.amount
    }

    expect left_over.all(it => it == 0)
  }
}

// Evening out would balance any flows at all, so this checks that it only has rounding to mend.
test "evening out hardly moves the solver's flows, and never overdraws or overfills the tank" {
  for seed in 0..3000 {
    plumbing = samples.tangle(seed)
    found = Water(plumbing)
    estimate = pressure.estimate(plumbing, found.stops)
    for at, flow in found.flows { expect (flow.amount - estimate.flows[at]).abs() <= 20 }
    if plumbing.tank is some(tank) { expect 0 <= tank.level - found.from_tank <= 60_000 }
  }
}

// Rationing would hide a solver that asked for too much, so this checks that it has nothing to do.
test "each tap gets just what the solver gave it, even from a tank's last drops" {
  var emptied = 0
  for seed in 0..1000 {
    for plumbing in [samples.tangle(seed), samples.last_drops(seed)] {
      found = Water(plumbing)
      asked = pressure.estimate(plumbing, found.stops).draws
      expect found.taps.map(it => it.amount) == asked.map(it => max(it, 0))
      if plumbing.tank is some(tank) and tank.level - found.from_tank < 50 <= tank.level {
        emptied += 1
      }
    }
  }

  expect emptied > 500
}

test "taps that ask a tank for too much get what it has, and the pump's taps aren't touched" {
  plumbing = Network {
    pipes: samples.pipes_of([(0, 3, :narrow), (6, 12, :narrow)]),
    taps: [6, 3, 9, 12, 15].map(junction => network.OpenTap { junction, thirst: 1000 }),
    tank: network.Tank { junction: 6, level: 100 },
  }

  stops = reach.explore(plumbing.pipes, supplies(plumbing.tank))
  given = ration([70, 900, 70, 70, 70], plumbing, stops, reach.first_tree(stops))
  expect given.map(it => it.amount) == [70, 900, 30, 0, 0]
}

test "opening one more tap never raises the pressure anywhere" {
  for seed in 0..1000 {
    var plumbing = samples.tangle(seed)
    busier = Water(plumbing)
    _ = plumbing.taps.pop()
    for junction, calmer in Water(plumbing).pressures {
      expect busier.pressures[junction] <= calmer
    }
  }
}
