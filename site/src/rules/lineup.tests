import ./playhead { Position }

test "a lineup follows the speaker through a change of tempo, and past a freeze" {
  (slow, fast) = (Piece { tempo: 50 }, Piece { tempo: 200 })
  var lineup = Lineup(Position {}.cue(slow, 0))
  expect lineup.cue_next(fast, false, 600ms) is none and lineup.rest(600ms) == 150ms

  // Three fast steps are queued in turn, and then 100 ms of the slow one is left.
  for step in 1..=3 {
    expect lineup.cue_next(fast, false, 450ms)?.position.step == step
  }

  expect lineup.rest(550ms) == 100ms
  for (queued, step) in [(550ms, 0), (451ms, 0), (450ms, 1), (100ms, 3), (0s, 3)] {
    lineup.catch_up(queued)
    expect lineup.heard().position.step == step
  }
}
