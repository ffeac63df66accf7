import ./tunes

test "the playhead plays the same chords as a recording, while the tank runs dry" {
  music = tunes.the_last_drop()
  recorded = beat.play_rounds(music, 4)
  var position = Position {}
  for played in recorded[1..] {
    cue = position.next(music, beat.play_round(music, position.starting_level))
    expect cue.chord == chord_of(played)
    position = cue.position
  }

  expect position.step == 31 and position.starting_level < 50
}

test "from past the end of a shortened loop, the playhead goes to the next round" {
  music = Piece { ..tunes.the_last_drop(), length: :short_waltz }
  round = beat.play_round(music, 30_000)
  expect round[11].tank_after < 30_000
  expect Position { step: each(11, 12, 31), starting_level: 30_000 }.next(music, round).position
    == Position { step: 0, starting_level: round[11].tank_after, level: round[11].tank_after }
}

test "clearing notes that have been played doesn't give a dry whistle their water" {
  var music = tunes.the_last_drop()
  for step in 0..20 {
    for house in 1..=6 { music.score.mark(2 * house, step, false) }
  }

  round = Position { step: 20, starting_level: 10_000, level: 0 }.round(
    music,
    beat.play_round(music, 10_000),
  )
  expect round[20..].flat_map(it => it.readings.map(note => note.condition))
    == List.filled(6, beat.Condition.dry)
}
