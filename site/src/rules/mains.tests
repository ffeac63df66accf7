test "a run of pipe goes along its row, and then up or down" {
  ends = trenches_between(junction_at(3, 2), junction_at(1, 0)).map(it => (it.from, it.to))
  expect ends == [(5, 8), (8, 11), (3, 4), (4, 5)]
  expect trenches_between(7, 7).is_empty()
}

test "each trench holds what was last put in it" (changes: List<(Row, Row, Bore?)>) {
  var mains = Mains(), expected = Map<Trench, Bore?>()
  for (column, row, bore) in changes {
    mains.set_between(pump_junction, junction_at(column, row), bore)
    for trench in trenches_between(pump_junction, junction_at(column, row)) {
      expected[trench] = bore
    }
  }

  for trench, bore in expected { expect mains.bore_in(trench) == bore }
  expect mains.pipes.size == expected.count((_, bore) => bore is not none)
}
