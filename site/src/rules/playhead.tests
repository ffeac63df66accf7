import ./tunes

test "the playhead plays the same steps as a recording, while the tank runs dry" {
  music = tunes.the_last_drop()
  recorded = beat.play_rounds(music, 4)
  var cue = Position {}.cue(music, tank_capacity)
  for played in recorded[1..] {
    cue = cue.next(music)
    expect cue.played == played
  }

  expect cue.position.step == 31 and cue.position.starting_level < 50
}

test "from past the end of a shortened loop, the playhead goes to the next round" {
  long = tunes.the_last_drop()
  short = Piece { ..long, lengths: piece.verse_of(:short_waltz) }
  last = Position { step: each(11, 12, 31) }.cue(each(long, short), 30_000)
  left = last.played.tank_after
  expect (left < 30_000) == (last.position.step == 12)
  expect last.next(short).position == Position { step: 0, starting_level: left, level: left }
}

test "clearing notes that have been played doesn't give a dry whistle their water" {
  var music = tunes.the_last_drop()
  for step in 0..20 {
    for house in 1..=6 { music.score.mark(:verse, 2 * house, step, false) }
  }

  round = Position { step: 20, starting_level: 10_000, level: 0 }.round(
    music,
    beat.play_pass(music, :verse, 10_000),
  )
  expect round[20..].flat_map(it => it.readings.map(note => note.condition))
    == List.filled(6, beat.Condition.dry)
}
