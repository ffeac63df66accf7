// Finds the junctions that have a path of pipes to a supply, and one such path for each.
import ./mains { Junction, Pipe }

pub spec data Walk { path: List<Junction> }

pub spec fn is_path(pipes: [Pipe], path: [Junction]) -> Bool {
  every i in 1..path.size {
    any pipe in pipes { pipe.trench.joins(path[i - 1], path[i]) }
  }
}

pub spec fn leads_to(pipes: [Pipe], supplies: [Junction], path: [Junction], end: Junction) -> Bool {
  path.size > 0 and supplies.has(path[0]) and path[path.size - 1] == end and is_path(pipes, path)
}

pub spec fn has_path(pipes: [Pipe], supplies: [Junction], junction: Junction) -> Bool {
  any walk: Walk { leads_to(pipes, supplies, walk.path, junction) }
}

// How a junction was reached: through `pipes[pipe]`, from the earlier stop at `parent`.
pub data Feed { pipe: Size, parent: Size }

// A junction that was reached. One with no feed is a supply.
pub data Stop { junction: Junction, feed: Feed? }

pub fn is_reached(stops: [Stop], junction: Junction) -> Bool {
  stops.any(stop => stop.junction == junction)
}

// The stops make a tree for each supply that they start from, with no junction in it twice.
pub spec fn is_forest(pipes: [Pipe], supplies: [Junction], stops: [Stop]) -> Bool {
  every i in 0..stops.size {
    (every earlier in 0..i { stops[earlier].junction != stops[i].junction })
      and match stops[i].feed {
        none => supplies.has(stops[i].junction)
        some(feed) => feed.parent < i
          and feed.pipe < pipes.size
          and pipes[feed.pipe].trench.joins(stops[feed.parent].junction, stops[i].junction)
      }
  }
}

// No pipe joins these stops to any other junction.
pub spec fn is_sealed(pipes: [Pipe], stops: [Stop]) -> Bool {
  every pipe in pipes {
    is_reached(stops, pipe.trench.from) == is_reached(stops, pipe.trench.to)
  }
}

pub fn explore(pipes: [Pipe], supplies: [Junction]) -> List<Stop> {
  claim is_forest(pipes, supplies, result)
  claim every supply in supplies { is_reached(result, supply) }
  claim is_sealed(pipes, result)

  // A later supply only starts a tree of its own once the earlier ones can reach no further.
  claim supplies.is_empty() or result[0].junction == supplies[0]
  claim every at, stop in result { stop.feed is not none or is_sealed(pipes, result[..at]) }

  var stops = List<Stop>(), stop_indexes: List<Size?> = List.filled(mains.junction_count, none)
  loop {
    decreases stop_indexes.count(index => index is none)
    invariant every i in 0..stops.size { stop_indexes[stops[i].junction] == i }
    invariant every j in 0..stop_indexes.size {
      if stop_indexes[j] is some(i) { i < stops.size and stops[i].junction == j }
    }

    stop = next_stop(pipes, supplies, stop_indexes) else return stops
    stop_indexes[stop.junction] = stops.size
    stops.push(stop)
  }
}

// `stop_indexes` has each junction's index among the stops, once it has been reached.
fn next_stop(pipes: [Pipe], supplies: [Junction], stop_indexes: [Size?]) -> Stop? {
  for at, pipe in pipes {
    (from, to) = (pipe.trench.from, pipe.trench.to)
    match (stop_indexes[from], stop_indexes[to]) {
      (some(parent), none) => return Stop { junction: to, feed: Feed { pipe: at, parent } }
      (none, some(parent)) => return Stop { junction: from, feed: Feed { pipe: at, parent } }
      else => {}
    }
  }

  Stop { junction: try supplies.first_where(supply => stop_indexes[supply] is none), feed: none }
}

// The stops that the first supply reaches.
pub fn first_tree(stops: [Stop]) -> [Stop] {
  for at in 1..stops.size {
    if stops[at].feed is none { return stops[..at] }
  }

  stops
}

proof fn stop_has_path(pipes: [Pipe], supplies: [Junction], stops: [Stop], at: Size) {
  require is_forest(pipes, supplies, stops) and at < stops.size
  claim has_path(pipes, supplies, stops[at].junction)
  decreases at

  junction = stops[at].junction
  if stops[at].feed is some(feed) {
    stop_has_path(pipes, supplies, stops, feed.parent)
    prove every walk: Walk {
      if leads_to(pipes, supplies, walk.path, stops[feed.parent].junction) {
        has_path(pipes, supplies, junction)
      }
    } by {
      prove leads_to(pipes, supplies, walk.path + [junction], junction)
    }
  } else {
    prove leads_to(pipes, supplies, [junction], junction)
  }
}

proof fn path_is_reached(pipes: [Pipe], stops: [Stop], path: [Junction], at: Int) {
  require is_path(pipes, path) and 0 <= at < path.size and is_reached(stops, path[0])
  require is_sealed(pipes, stops)
  claim is_reached(stops, path[at])

  if at > 0 { path_is_reached(pipes, stops, path, at - 1) }
}

// A junction is reached if it has a path to a supply, and only then.
pub proof fn reached_by_paths(pipes: [Pipe], supplies: [Junction], junction: Junction) {
  claim is_reached(explore(pipes, supplies), junction) == has_path(pipes, supplies, junction)

  stops = explore(pipes, supplies)
  if stops.find_where(stop => stop.junction == junction) is some(at) {
    stop_has_path(pipes, supplies, stops, at)
  }

  prove every walk: Walk {
    if leads_to(pipes, supplies, walk.path, junction) { is_reached(stops, junction) }
  } by {
    path_is_reached(pipes, stops, walk.path, walk.path.size - 1)
  }
}
