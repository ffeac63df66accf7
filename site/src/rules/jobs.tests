import ./piece { Length }
import ./score { Step, Whistle }
import ./tunes

fn keeps_the_tune(change: fn(edit Piece)) -> Bool {
  var music = tunes.fire_drill()
  change(edit music)
  inspect(music, tunes.fire_drill(), [:same_tune])[0].is_met
}

test "the tune is changed by its length, its marks, its strikes and its fittings" {
  expect not keeps_the_tune(it => it.resize(:verse, :long_march))
  expect not keeps_the_tune(it => it.score.mark(:verse, 1, 0, false))
  expect not keeps_the_tune(it => it.score.strike(:verse, 4, 3, true))
  expect not keeps_the_tune(it => _ = it.song.add(:verse))
  expect not keeps_the_tune(it => it.score.remove(1))
  expect not keeps_the_tune(it => it.score.fit(1, :hydrant(:crack)))
  expect not keeps_the_tune(it => it.score.fit(2, :whistle(Whistle {
    pitch: 84,
    voice: :calliope,
  })))
}

test "the tune isn't changed by its tempo, an outlet with no marks, or a mark that's put back" {
  expect keeps_the_tune(it => it.tempo = 50)
  expect keeps_the_tune(it => it.score.fit(5, :hydrant(:half)))
  expect keeps_the_tune(it => {
    it.score.mark(:verse, 1, 0, false)
    it.score.mark(:verse, 1, 0, true)
  })
}

// Which fittings open on each step.
fn opened(music: Piece) -> List<List<(Site, score.Fitting)>> {
  beat.play_pass(music, :verse, 0).map(played => played.readings.map(it => (it.site, it.fitting)))
}

test "the tune is the same just when the same fittings open on the same steps" (
  length: Length,
  marks: List<(Site, Step, Bool)>,
) {
  original = Piece { ..tunes.swoon_street(), lengths: piece.verse_of(length) }
  var music = copy original
  music.score.fit(1, :hydrant(:half))
  for (site, step, is_open) in marks { music.score.mark(:verse, site, step, is_open) }
  expect is_met(:same_tune, music, original, []) == (opened(music) == opened(original))
}

test "narrow pipe costs 1, wide main 3 and a tank 5" {
  // The fire drill has three wide lengths and nine narrow ones.
  expect cost(tunes.fire_drill()) == 18 and cost(Piece { ..tunes.fire_drill(), tank: 2 }) == 23
  expect cost(Piece {}) == 0
}
