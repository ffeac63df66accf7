import ./samples

test "every junction balances, when the water is counted another way" {
  for seed in 0..1000 {
    plumbing = samples.tangle(seed)
    found = Water(plumbing)
    var left_over = List.filled(junction_count, 0)
    left_over[pump_junction] += found.from_pump
    if plumbing.tank is some(tank) { left_over[tank.junction] += found.from_tank }
    for tap in found.taps { left_over[tap.junction] -= tap.amount }
    for flow in found.flows {
      left_over[flow.trench.from] -= flow.amount
      left_over[flow.trench.to] += flow.amount
    }

    expect left_over.all(it => it == 0)
  }
}

// Evening out would balance any flows at all, so this checks that it only has rounding to mend.
test "evening out hardly moves the solver's flows, and never overdraws or overfills the tank" {
  for seed in 0..3000 {
    plumbing = samples.tangle(seed)
    found = Water(plumbing)
    estimate = pressure.estimate(plumbing, found.stops)
    for at, flow in found.flows { expect (flow.amount - estimate.flows[at]).abs() <= 20 }
    if plumbing.tank is some(tank) { expect 0 <= tank.level - found.from_tank <= 60_000 }
  }
}

test "opening one more tap never raises the pressure anywhere" {
  for seed in 0..1000 {
    var plumbing = samples.tangle(seed)
    busier = Water(plumbing)
    _ = plumbing.taps.pop()
    for junction, calmer in Water(plumbing).pressures {
      expect busier.pressures[junction] <= calmer
    }
  }
}
