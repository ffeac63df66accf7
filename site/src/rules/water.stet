// Where the water goes during one step. The solver proposes it in floating point, and this file
// turns that into whole milliliters that balance exactly.
import ./mains { Junction, Pipe, Trench, junction_count, pump_junction }
import ./network { Network, supplies }
import ./pressure
import ./reach { Stop, has_path, is_forest, is_reached, is_sealed }

part proofs/water

// A pressure is in thousandths of what the pump gives when nothing is open.
pub const full_pressure = 1000

pub type Pressure = Int where 0 <= it <= full_pressure

// `amount` runs from the trench's `from` to its `to`, or the other way if it's negative.
pub data Flow { trench: Trench, amount: Int }

// Water that leaves the mains through a tap.
pub data Draw { junction: Junction, amount: Int }

spec fn share_of(trench: Trench, amount: Int, junction: Int) -> Int {
  if trench.to == junction { amount } else if trench.from == junction { -amount } else { 0 }
}

// What the pipes bring to a junction, less what they carry away.
pub spec fn arriving(flows: [Flow], junction: Int) -> Int {
  flows.sum(flow => share_of(flow.trench, flow.amount, junction))
}

pub spec fn drawn(taps: [Draw], junction: Int) -> Int {
  taps.sum(tap => if tap.junction == junction { tap.amount } else { 0 })
}

// `flows` has an item for each pipe, and `taps` one for each open tap.
pub type Water {
  pub readonly pressures: List<Pressure>,
  pub readonly flows: List<Flow>,
  pub readonly taps: List<Draw>,
  pub readonly from_pump: Int,
  pub readonly from_tank: Int,
  pub readonly tank_junction: Junction?,
  stops: List<Stop>,
}
  // Flow into each junction balances flow out.
  claim every junction in 0..junction_count {
    arriving(@flows, junction)
        + (if junction == pump_junction { @from_pump } else { 0 })
        + (if @tank_junction == junction { @from_tank } else { 0 })
      == drawn(@taps, junction)
  }

pub fn Water.reaches(self, junction: Junction) -> Bool { is_reached(@stops, junction) }

pub fn Water.new(plumbing: Network) -> Water {
  spec sources = supplies(plumbing.tank)
  claim every junction: Junction {
    result.reaches(junction) == has_path(plumbing.pipes, sources, junction)
  }

  claim result.flows.size == plumbing.pipes.size and result.taps.size == plumbing.taps.size
  claim result.pressures.size == junction_count
  claim result.tank_junction == plumbing.tank?.junction
  claim every at, pipe in plumbing.pipes { result.flows[at].trench == pipe.trench }
  claim every at, tap in plumbing.taps { result.taps[at].junction == tap.junction }

  // No tap runs backward, and none gets water from nowhere.
  claim every tap in result.taps {
    tap.amount >= 0 and (result.reaches(tap.junction) or tap.amount == 0)
  }

  // The tank is never overdrawn or overfilled, whatever the floating point comes to.
  claim match plumbing.tank {
    some(tank) => 0 <= tank.level - result.from_tank <= 60_000
    none => result.from_tank == 0
  }

  stops = reach.explore(plumbing.pipes, supplies(plumbing.tank))
  prove every junction: Junction {
    is_reached(stops, junction) == has_path(plumbing.pipes, sources, junction)
  } by {
    reach.reached_by_paths(plumbing.pipes, sources, junction)
  }

  estimate = pressure.estimate(plumbing, stops)
  pumped = reach.first_tree(stops)
  taps = ration(estimate.draws, plumbing, stops, pumped)

  tank_junction = plumbing.tank?.junction
  needs = List.filled_by(junction_count, junction => {
    minus(
      total_drawn(taps, junction),
      if tank_junction == junction { estimate.from_tank } else { 0 },
    )
  })

  var flows = List<Flow>()
  for at, pipe in plumbing.pipes {
    amount = if is_reached(stops, pipe.trench.from) { estimate.flows[at] } else { 0 }
    flows.push(Flow { trench: pipe.trench, amount })
  }

  prove every junction: Junction {
    if not is_reached(stops, junction) {
      arriving(flows, junction) == 0 and drawn(taps, junction) == 0
    }
  }

  even_out(edit flows, needs, plumbing, stops)

  prove is_sealed(plumbing.pipes, pumped) and is_reached(pumped, pump_junction)
  prove every junction: Junction {
    junction == pump_junction
      or tank_junction == junction
      or arriving(flows, junction) == drawn(taps, junction)
  }

  // In the pump's tree, only the pump has no feed, so every other junction has been evened out.
  prove every stop in pumped { stop.junction == pump_junction or stop.feed is not none }
  prove every stop in pumped {
    stop.junction == pump_junction or arriving(flows, stop.junction) == needs[stop.junction]
  }

  // A tank that the pump reaches gives just what the solver asked of it. Any other gives what the
  // taps on its own pipes draw, and those have been rationed.
  prove every tank: Junction {
    if tank_junction == tank and is_reached(pumped, tank) {
      drawn(taps, tank) - arriving(flows, tank) == estimate.from_tank
    }
  }

  prove every tank: Junction {
    if tank_junction == tank and not is_reached(pumped, tank) {
      drawn(taps, tank) - arriving(flows, tank) == drawn_beyond(taps, pumped)
    }
  } by {
    lone_tank_feeds_its_taps(flows, taps, pumped, tank)
  }

  Water {
    pressures: estimate.pressures.map(
      share => (share * F64(full_pressure)).round().to_int_clamped(0, full_pressure)
    ),
    from_pump: shortfall(flows, taps, pump_junction),
    from_tank: if tank_junction is some(junction) { shortfall(flows, taps, junction) } else { 0 },
    flows,
    taps,
    tank_junction,
    stops,
  }
}

// What's drawn by the taps that the pump doesn't reach.
spec fn drawn_beyond(taps: [Draw], pumped: [Stop]) -> Int {
  taps.sum(tap => if is_reached(pumped, tap.junction) { 0 } else { tap.amount })
}

// Gives each tap what it asks for, except that those beyond the pump share what's in the tank.
fn ration(asked: [Int], plumbing: Network, stops: [Stop], pumped: [Stop]) -> List<Draw> {
  proved require asked.size == plumbing.taps.size
  claim result.size == plumbing.taps.size
  claim every at, tap in plumbing.taps { result[at].junction == tap.junction }
  claim every tap in result {
    tap.amount >= 0 and (is_reached(stops, tap.junction) or tap.amount == 0)
  }

  claim 0 <= drawn_beyond(result, pumped) <= (plumbing.tank?.level else 0)

  var taps = List<Draw>(), in_tank: Int = plumbing.tank?.level else 0
  for at, tap in plumbing.taps {
    invariant 0 <= in_tank <= (plumbing.tank?.level else 0)
    invariant drawn_beyond(taps, pumped) + in_tank == (plumbing.tank?.level else 0)

    var amount = if is_reached(stops, tap.junction) { max(asked[at], 0) } else { 0 }
    if not is_reached(pumped, tap.junction) {
      amount = min(amount, in_tank)
      in_tank -= amount
    }

    taps.push(Draw { junction: tap.junction, amount })
  }

  taps
}

// What a supply at this junction has to give.
fn shortfall(flows: [Flow], taps: [Draw], junction: Junction) -> Int {
  minus(total_drawn(taps, junction), net_inflow(flows, junction))
}

fn total_drawn(taps: [Draw], junction: Int) -> Int {
  claim result == drawn(taps, junction)

  var total = 0
  for tap in taps {
    if tap.junction == junction { total = plus(total, tap.amount) }
  }

  total
}

fn net_inflow(flows: [Flow], junction: Int) -> Int {
  claim result == arriving(flows, junction)

  var total = 0
  for flow in flows {
    if flow.trench.to == junction { total = plus(total, flow.amount) }
    if flow.trench.from == junction { total = minus(total, flow.amount) }
  }

  total
}

// Rounding leaves a milliliter or two over at some junctions. Working in from the far ends, each
// hands its surplus back along the pipe that it was reached by, until that gets to a supply.
fn even_out(edit flows: List<Flow>, needs: [Int], plumbing: Network, stops: [Stop]) {
  proved require is_forest(plumbing.pipes, supplies(plumbing.tank), stops)
  proved require flows.size == plumbing.pipes.size and needs.size == junction_count
  proved require every at, pipe in plumbing.pipes { flows[at].trench == pipe.trench }
  claim flows.size == plumbing.pipes.size
  claim every at, pipe in plumbing.pipes { flows[at].trench == pipe.trench }
  claim every stop in stops {
    stop.feed is none or arriving(flows, stop.junction) == needs[stop.junction]
  }

  claim every junction: Junction {
    is_reached(stops, junction) or arriving(flows, junction) == arriving(old flows, junction)
  }

  for done, stop in reverse stops {
    invariant every later in stops[done..] {
      later.feed is none or arriving(flows, later.junction) == needs[later.junction]
    }

    feed = stop.feed else continue
    surplus = minus(net_inflow(flows, stop.junction), needs[stop.junction])
    is_inward = plumbing.pipes[feed.pipe].trench.to == stop.junction
    add_flow(edit flows, feed.pipe, if is_inward { minus(0, surplus) } else { surplus })
  }
}

fn add_flow(edit flows: List<Flow>, pipe: Size, amount: Int) {
  claim flows.size == (old flows).size
  claim every at, flow in old flows { flows[at].trench == flow.trench }
  claim every junction: Junction {
    arriving(flows, junction)
      == arriving(old flows, junction) + share_of(flows[pipe].trench, amount, junction)
  }

  flows[pipe].amount = plus(flows[pipe].amount, amount)
}

// Flows are added up by these two, so that a claim can allow their overflow and no other panic.
fn plus(a: Int, b: Int) -> Int { a + b }
fn minus(a: Int, b: Int) -> Int { a - b }
