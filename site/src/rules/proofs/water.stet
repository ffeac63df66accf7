part of water

// Where the pump doesn't reach, all that the taps draw comes from the tank. That's shown by adding
// up the balance of each junction there.
proof fn lone_tank_feeds_its_taps(flows: [Flow], taps: [Draw], pumped: [Stop], tank: Junction) {
  require not is_reached(pumped, tank) and others_balance(flows, taps, pumped, tank)
  require every flow in flows {
    is_reached(pumped, flow.trench.from) == is_reached(pumped, flow.trench.to)
  }

  claim drawn(taps, tank) - arriving(flows, tank) == drawn_beyond(taps, pumped)

  balances_add_up(flows, taps, pumped, tank, junction_count)

  // Every pipe counts once at each end, and so cancels out.
  prove arriving_before(flows, pumped, junction_count) == 0
}

spec fn others_balance(flows: [Flow], taps: [Draw], pumped: [Stop], tank: Junction) -> Bool {
  every junction: Junction {
    junction == tank
      or is_reached(pumped, junction)
      or arriving(flows, junction) == drawn(taps, junction)
  }
}

// The sums below are over the junctions before `end` that the pump doesn't reach.
spec fn counted(amount: Int, junction: Junction, pumped: [Stop], end: Int) -> Int {
  if junction < end and not is_reached(pumped, junction) { amount } else { 0 }
}

spec fn drawn_before(taps: [Draw], pumped: [Stop], end: Int) -> Int {
  taps.sum(tap => counted(tap.amount, tap.junction, pumped, end))
}

spec fn arriving_before(flows: [Flow], pumped: [Stop], end: Int) -> Int {
  flows.sum(
    flow => counted(flow.amount, flow.trench.to, pumped, end)
      - counted(flow.amount, flow.trench.from, pumped, end)
  )
}

proof fn balances_add_up(flows: [Flow], taps: [Draw], pumped: [Stop], tank: Junction, end: Int) {
  require not is_reached(pumped, tank) and others_balance(flows, taps, pumped, tank)
  require 0 <= end <= junction_count
  claim drawn_before(taps, pumped, end) - arriving_before(flows, pumped, end)
    == (if tank < end { drawn(taps, tank) - arriving(flows, tank) } else { 0 })

  if end > 0 {
    balances_add_up(flows, taps, pumped, tank, end - 1)

    // One more junction adds what its taps draw to one side,
    drawn_at_one_more(taps, pumped, end - 1)

    // and what its pipes bring to the other.
    arriving_at_one_more(flows, pumped, end - 1)
  }
}

proof fn drawn_at_one_more(taps: [Draw], pumped: [Stop], last: Junction) {
  claim drawn_before(taps, pumped, last + 1)
    == drawn_before(taps, pumped, last) + counted(drawn(taps, last), last, pumped, last + 1)
}

proof fn arriving_at_one_more(flows: [Flow], pumped: [Stop], last: Junction) {
  claim arriving_before(flows, pumped, last + 1)
    == arriving_before(flows, pumped, last) + counted(arriving(flows, last), last, pumped, last + 1)
}
