import ./mains { Mains }

test "only what's joined to a supply is reached, and a loop is reached once" {
  var street = Mains()
  street.set_between(0, 4, :narrow)
  street.set_between(4, 0, :wide)
  street.set_between(9, 12, :narrow)
  expect explore(street.pipes, [0]).map(it => it.junction).sorted() == [0, 1, 3, 4]
  expect explore(street.pipes, [0, 12]).map(it => it.junction).sorted() == [0, 1, 3, 4, 9, 12]
}

test "a supply that the first one reaches doesn't start a tree" {
  var street = Mains()
  street.set_between(0, 6, :narrow)
  expect explore(street.pipes, [0, 6]).count(it => it.feed is none) == 1
}
