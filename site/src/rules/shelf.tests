import ./samples

test "a song that has been rearranged back into its order isn't an edit in a link's way" {
  var saved = Shelf {}, shuffled = samples.twinkle()
  shuffled.song.move(1, 2)
  expect saved.receive(samples.twinkle())
  saved.edited[:shared] = shuffled
  expect not saved.is_edited(:shared)
  shuffled.song.move(0, 1)
  saved.edited[:shared] = shuffled
  expect saved.is_edited(:shared) and not saved.receive(samples.twinkle())

  // A link to the edits themselves numbers their places afresh.
  expect saved.receive(Piece { ..shuffled, song: samples.song_of(shuffled.song.sections()) })
}
