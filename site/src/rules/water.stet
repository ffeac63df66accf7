// Where the water goes during one step. The solver proposes it in floating point, and this file
// turns that into whole milliliters that balance exactly.
import ./mains { Junction, Pipe, Trench, junction_count, pump_junction }
import ./network { Network, supplies }
import ./pressure
import ./reach { Stop, has_path, is_forest, is_reached }

// A pressure is in thousandths of what the pump gives when nothing is open.
pub const full_pressure = 1000

pub type Pressure = Int where 0 <= it <= full_pressure

// `amount` runs from the trench's `from` to its `to`, or the other way if it's negative.
pub data Flow { trench: Trench, amount: Int }

// Water that leaves the mains through a tap.
pub data Draw { junction: Junction, amount: Int }

spec fn share_of(trench: Trench, amount: Int, junction: Int) -> Int {
  if trench.to == junction { amount } else if trench.from == junction { -amount } else { 0 }
}

// What the pipes bring to a junction, less what they carry away.
pub spec fn arriving(flows: [Flow], junction: Int) -> Int {
  flows.sum(flow => share_of(flow.trench, flow.amount, junction))
}

pub spec fn drawn(taps: [Draw], junction: Int) -> Int {
  taps.sum(tap => if tap.junction == junction { tap.amount } else { 0 })
}

// `flows` has an item for each pipe, and `taps` one for each open tap.
pub type Water {
  pub readonly pressures: List<Pressure>,
  pub readonly flows: List<Flow>,
  pub readonly taps: List<Draw>,
  pub readonly from_pump: Int,
  pub readonly from_tank: Int,
  pub readonly tank_junction: Junction?,
  stops: List<Stop>,
}
  // Flow into each junction balances flow out.
  claim every junction in 0..junction_count {
    arriving(@flows, junction)
        + (if junction == pump_junction { @from_pump } else { 0 })
        + (if @tank_junction == junction { @from_tank } else { 0 })
      == drawn(@taps, junction)
  }

pub fn Water.reaches(self, junction: Junction) -> Bool { is_reached(@stops, junction) }

pub fn Water.new(plumbing: Network) -> Water {
  spec sources = supplies(plumbing.tank)
  claim every junction: Junction {
    result.reaches(junction) == has_path(plumbing.pipes, sources, junction)
  }

  claim result.flows.size == plumbing.pipes.size and result.taps.size == plumbing.taps.size
  claim result.tank_junction == plumbing.tank?.junction
  claim every at, pipe in plumbing.pipes { result.flows[at].trench == pipe.trench }
  claim every at, tap in plumbing.taps { result.taps[at].junction == tap.junction }

  // No tap runs backward, and none gets water from nowhere.
  claim every tap in result.taps {
    tap.amount >= 0 and (result.reaches(tap.junction) or tap.amount == 0)
  }

  stops = reach.explore(plumbing.pipes, supplies(plumbing.tank))
  prove every junction: Junction {
    is_reached(stops, junction) == has_path(plumbing.pipes, sources, junction)
  } by {
    reach.reached_by_paths(plumbing.pipes, sources, junction)
  }

  estimate = pressure.estimate(plumbing, stops)
  taps = List.filled_by(plumbing.taps.size, at => {
    junction = plumbing.taps[at].junction
    Draw {
      junction,
      amount: if is_reached(stops, junction) { max(estimate.draws[at], 0) } else { 0 },
    }
  })

  tank_junction = plumbing.tank?.junction
  needs = List.filled_by(junction_count, junction => {
    total_drawn(taps, junction) - (if tank_junction == junction { estimate.from_tank } else { 0 })
  })

  var flows = List.filled_by(plumbing.pipes.size, at => {
    trench = plumbing.pipes[at].trench
    Flow { trench, amount: if is_reached(stops, trench.from) { estimate.flows[at] } else { 0 } }
  })

  prove every junction: Junction {
    if not is_reached(stops, junction) {
      arriving(flows, junction) == 0 and drawn(taps, junction) == 0
    }
  }

  even_out(edit flows, needs, plumbing, stops)

  Water {
    pressures: estimate.pressures.map(
      share => (share * F64(full_pressure)).round().to_int_clamped(0, full_pressure)
    ),
    from_pump: shortfall(flows, taps, pump_junction),
    from_tank: if tank_junction is some(junction) { shortfall(flows, taps, junction) } else { 0 },
    flows,
    taps,
    tank_junction,
    stops,
  }
}

// What a supply at this junction has to give.
fn shortfall(flows: [Flow], taps: [Draw], junction: Junction) -> Int {
  total_drawn(taps, junction) - net_inflow(flows, junction)
}

fn total_drawn(taps: [Draw], junction: Int) -> Int {
  claim result == drawn(taps, junction)

  var total = 0
  for tap in taps {
    if tap.junction == junction { total += tap.amount }
  }

  total
}

fn net_inflow(flows: [Flow], junction: Int) -> Int {
  claim result == arriving(flows, junction)

  var total = 0
  for flow in flows {
    if flow.trench.to == junction { total += flow.amount }
    if flow.trench.from == junction { total -= flow.amount }
  }

  total
}

// Rounding leaves a milliliter or two over at some junctions. Working in from the far ends, each
// hands its surplus back along the pipe that it was reached by, until that gets to a supply.
fn even_out(edit flows: List<Flow>, needs: [Int], plumbing: Network, stops: [Stop]) {
  proved require is_forest(plumbing.pipes, supplies(plumbing.tank), stops)
  proved require flows.size == plumbing.pipes.size
  proved require every at, pipe in plumbing.pipes { flows[at].trench == pipe.trench }
  claim flows.size == plumbing.pipes.size
  claim every at, pipe in plumbing.pipes { flows[at].trench == pipe.trench }
  claim every stop in stops {
    stop.feed is none or arriving(flows, stop.junction) == needs[stop.junction]
  }

  claim every junction: Junction {
    is_reached(stops, junction) or arriving(flows, junction) == arriving(old flows, junction)
  }

  for done, stop in reverse stops {
    invariant every later in stops[done..] {
      later.feed is none or arriving(flows, later.junction) == needs[later.junction]
    }

    feed = stop.feed else continue
    surplus = net_inflow(flows, stop.junction) - needs[stop.junction]
    is_inward = plumbing.pipes[feed.pipe].trench.to == stop.junction
    add_flow(edit flows, feed.pipe, if is_inward { -surplus } else { surplus })
  }
}

fn add_flow(edit flows: List<Flow>, pipe: Size, amount: Int) {
  claim flows.size == (old flows).size
  claim every at, flow in old flows { flows[at].trench == flow.trench }
  claim every junction: Junction {
    arriving(flows, junction)
      == arriving(old flows, junction) + share_of(flows[pipe].trench, amount, junction)
  }

  flows[pipe].amount += amount
}
