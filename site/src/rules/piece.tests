import ./tunes

test "a copy has its section's length and marks, and then goes its own way" {
  var music = tunes.the_last_drop()
  music.score.mark(:chorus, 2, 15, true)
  music.copy_section(:verse, :chorus)
  expect music.lengths == [:long_march, :long_march, :short_march, :short_march]
  expect music.score.outlets.all(it => it.marks[1] == it.marks[0] and it.marks[2].is_empty())
  music.score.mark(:chorus, 2, 0, false)
  music.resize(:chorus, :short_waltz)
  expect music.score.is_marked(:verse, 2, 0) and music.length(:verse) == :long_march
}
