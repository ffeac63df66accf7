// Works out the pressure throughout the network, in floating point. A pressure here is a share of
// what the pump gives when nothing is open, and a flow is in liters a step.
//
// Every pipe, tap and supply loses pressure by its resistance times the square of its flow. That's
// solved by Newton's method, in the form that Todini and Pilati gave it for water mains.
import ./equations { Equations }
import ./mains { Bore, Junction, Trench }
import ./network { Network, Tank, tank_capacity }
import ./reach { Stop, is_reached }

const pump_resistance = 0.0002
const tank_resistance = 0.002
const empty_tank_pressure = 0.82
const full_tank_pressure = 0.95

const most_rounds = 60
const close_enough = 0.00001

// Newton's method divides by each flow, so it takes still water to be moving by this much.
const first_round_flow = 2.0
const least_flow = 0.0001

table resistance_of(bore: Bore) -> F64 {
  :narrow => 0.001
  :wide   => 0.00005
}

// Water runs along a trench, or out of the mains to something whose pressure is known.
type Route = along(Trench) | out_of(junction: Junction, pressure: F64)
type Link { route: Route, resistance: F64, is_wet: Bool, flow: F64 = 0.0 }

// `flows` has an item for each pipe, and `draws` one for each tap. Those and `from_tank` are
// rounded to milliliters, so they may not quite balance.
pub data Estimate { pressures: List<F64>, flows: List<Int>, draws: List<Int>, from_tank: Int }

pub fn estimate(plumbing: Network, stops: [Stop]) -> Estimate {
  claim result.pressures.size == mains.junction_count
  claim result.flows.size == plumbing.pipes.size and result.draws.size == plumbing.taps.size
  claim if plumbing.tank is some(tank) { 0 <= tank.level - result.from_tank <= tank_capacity }

  var links = links_of(plumbing, stops)
  (pressures, from_tank) = match plumbing.tank {
    some(tank) if is_reached(stops, tank.junction) => solve_with_tank(edit links, tank)
    else => (solve(edit links, Equations()), 0)
  }

  first_tap = plumbing.pipes.size
  taps = links[first_tap..first_tap + plumbing.taps.size]
  Estimate {
    pressures,
    flows: links[..first_tap].map(link => nearest_milliliters(link.flow)),
    // These round down, so that a tank's last drops go round without any tap being cut short.
    draws: taps.map(link => whole((link.flow * 1000.0).floor())),
    from_tank,
  }
}

fn whole(amount: F64) -> Int { amount.to_int() else panic("a flow is always finite") }
fn nearest_milliliters(liters: F64) -> Int { whole((liters * 1000.0).round()) }

// The pipes come first, then the taps, and then the pump.
fn links_of(plumbing: Network, stops: [Stop]) -> List<Link> {
  pipes = plumbing.pipes.map(pipe => Link {
    route: :along(pipe.trench),
    resistance: resistance_of(pipe.bore),
    is_wet: is_reached(stops, pipe.trench.from),
  })

  taps = plumbing.taps.map(tap => Link {
    route: :out_of(tap.junction, 0.0),
    resistance: 1_000_000.0 / F64(tap.thirst * tap.thirst),
    is_wet: is_reached(stops, tap.junction),
  })

  pump = Link {
    route: :out_of(mains.pump_junction, 1.0),
    resistance: pump_resistance,
    is_wet: true,
  }

  pipes + taps + [pump]
}

fn tank_pressure(tank: Tank) -> F64 {
  fullness = F64(tank.level) / F64(tank_capacity)
  empty_tank_pressure + fullness * (full_tank_pressure - empty_tank_pressure)
}

// Returns the pressures, and the milliliters that the tank gives. If it would run dry or overflow
// during the step, the network is solved again with just what it can give or take.
fn solve_with_tank(edit links: List<Link>, tank: Tank) -> (List<F64>, Int) {
  route = Route.out_of(tank.junction, tank_pressure(tank))
  links.push(Link { route, resistance: tank_resistance, is_wet: true })
  pressures = solve(edit links, Equations())
  wanted = nearest_milliliters(-links.remove(links.size - 1).flow)
  given = wanted.clamp(tank.level - tank_capacity, tank.level)
  if given == wanted { return (pressures, given) }

  var fixed = Equations()
  fixed.pour(tank.junction, F64(given) / 1000.0)
  (solve(edit links, fixed), given)
}

// Sets each link's flow, and returns the pressures. `fixed` has any flow that's already known.
fn solve(edit links: List<Link>, fixed: Equations) -> List<F64> {
  claim links.size == (old links).size

  var pressures = List<F64>()
  for round in 0..most_rounds {
    slowest = if round == 0 { first_round_flow } else { least_flow }
    var system = copy fixed
    for link in links {
      if link.is_wet { link.add_to(edit system, slowest) }
    }

    pressures = system.solve()
    var largest_change = 0.0
    for edit link in links {
      flow = link.flow_under(pressures, slowest)
      largest_change = max(largest_change, (flow - link.flow).abs())
      link.flow = flow
    }

    if largest_change < close_enough { break }
  }

  pressures
}

// Near its present flow, a link carries `base` plus `conductance` times its drop in pressure.
fn Link.tangent(self, slowest: F64) -> (F64, F64) {
  conductance = 0.5 / (@resistance * max(@flow.abs(), slowest))
  base = @flow - conductance * @resistance * @flow * @flow.abs()
  (base, conductance)
}

fn Link.add_to(self, edit system: Equations, slowest: F64) {
  (base, conductance) = @tangent(slowest)
  match @route {
    :along(trench) => {
      system.join(trench, conductance)
      system.pour(trench.from, -base)
      system.pour(trench.to, base)
    }
    :out_of(junction, outside) => {
      system.anchor(junction, outside, conductance)
      system.pour(junction, -base)
    }
  }
}

fn Link.flow_under(self, pressures: [F64], slowest: F64) -> F64 {
  (base, conductance) = @tangent(slowest)
  drop = match @route {
    :along(trench) => pressures[trench.from] - pressures[trench.to]
    :out_of(junction, outside) => pressures[junction] - outside
  }

  base + conductance * drop
}
