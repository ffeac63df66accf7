import ./samples { twinkle }

test "the places ahead go from what the playhead's leaves, and the rest from the round's start" {
  round = Round { music: twinkle(), starting_level: 30_000, place_index: 2, left: 60_000 }
  plain = Forecast().updated(Round { ..round, starting_level: 60_000, place_index: 3 })
  expect not plain.is_current(round)
  outlooks = plain.updated(round).outlooks
  expect outlooks[0].tank_before == 30_000 and outlooks[1].tank_before == outlooks[0].tank_after
  expect outlooks[3] == plain.outlooks[0]
}

test "a forecast lasts as the playhead goes through a round, and until there's an edit" {
  var music = twinkle()
  known = Forecast().updated(Round { music, starting_level: 60_000, place_index: 3, left: 0 })
  for place_index, outlook in known.outlooks {
    expect known.is_current(Round {
      music,
      starting_level: 60_000,
      place_index,
      left: outlook.tank_after,
    })
  }

  music.score.mark(:chorus, 2, 15, true)
  expect not known.is_current(Round { music, starting_level: 60_000, place_index: 3, left: 0 })
  expect known.for_piece(music).level_at(60_000, 3) == beat.play_rounds(music, 1)[64].tank_before
}
