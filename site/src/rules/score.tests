const flute = Fitting.whistle(Whistle { pitch: 60, voice: :flute })

test "retuning a whistle keeps its marks, and taking it down loses them" {
  var score = Score()
  score.fit(4, flute)
  score.mark(4, 3, true)
  score.fit(4, :whistle(Whistle { pitch: 72, voice: :warbler }))
  expect score.is_marked(4, 3) and not score.is_marked(4, 2)
  score.remove(4)
  score.fit(4, flute)
  expect not score.is_marked(4, 3)
}

test "each step holds its last mark" (changes: List<(Bool, Step, Bool)>) {
  var score = Score(), expected = Map<(Site, Step), Bool>()
  score.fit(4, flute)
  score.fit(1, :hydrant(:half))
  for (is_whistle, step, is_open) in changes {
    site: Site = if is_whistle { 4 } else { 1 }
    score.mark(site, step, is_open)
    expected[(site, step)] = is_open
  }

  for site in 1..=4 {
    for step in 0..most_steps {
      expect score.is_marked(site, step) == (expected.get((site, step)) else false)
    }
  }
}
