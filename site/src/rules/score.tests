const flute = Fitting.whistle(Whistle { pitch: 60, voice: :flute })

test "retuning a whistle keeps its marks, and taking it down loses them" {
  var score = Score()
  score.fit(4, flute)
  score.mark(:verse, 4, 3, true)
  score.fit(4, :whistle(Whistle { pitch: 72, voice: :warbler }))
  expect score.is_marked(:verse, 4, 3) and not score.is_marked(:verse, 4, 2)
  score.remove(4)
  score.fit(4, flute)
  expect not score.is_marked(:verse, 4, 3)
}

test "each step of each section holds its last mark" (changes: List<(Section, Bool, Step, Bool)>) {
  var score = Score(), expected = Map<(Section, Site, Step), Bool>()
  score.fit(4, flute)
  score.fit(1, :hydrant(:half))
  for (section, is_whistle, step, is_open) in changes {
    site: Site = if is_whistle { 4 } else { 1 }
    score.mark(section, site, step, is_open)
    expected[(section, site, step)] = is_open
  }

  for section in Section.all {
    for site in 1..=4 {
      for step in 0..most_steps {
        expect score.is_marked(section, site, step)
          == (expected.get((section, site, step)) else false)
      }
    }
  }
}

test "an outlet that's removed takes its marks from every section" (section: Section) {
  var score = Score()
  score.fit(4, flute)
  score.mark(section, 4, 3, true)
  score.remove(4)
  score.fit(4, flute)
  expect not score.is_marked(section, 4, 3)
}

test "only a whistle's mark takes a strike, which goes when the mark is cleared" {
  var score = Score()
  score.fit(4, flute)
  score.fit(1, :hydrant(:half))
  for site in [1, 4] {
    score.mark(:bridge, site, 3, true)
    for step in [3, 4] { score.strike(:bridge, site, step, true) }
  }

  expect not score.is_struck(:bridge, 1, 3) and not score.is_marked(:bridge, 4, 4)
  score.mark(:bridge, 4, 3, true)
  expect score.is_struck(:bridge, 4, 3) and not score.is_struck(:verse, 4, 3)
  for is_open in [false, true] { score.mark(:bridge, 4, 3, is_open) }
  expect not score.is_struck(:bridge, 4, 3)
}
