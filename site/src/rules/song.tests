test "places are added at the end, moved and removed" {
  var song = Song()
  for section in [Section.chorus, :bridge, :ending] { expect song.add(section) }
  song.move(0, 2)
  expect song.sections() == [:chorus, :bridge, :verse, :ending]
  song.move(3, 0)
  expect song.remove(2) and song.sections() == [:ending, :chorus, :verse]
}

test "a song has from 1 to 12 places" {
  var song = Song()
  expect not song.remove(0)
  for _ in 1..12 { expect song.add(:chorus) }
  expect not song.add(:chorus) and song.places.size == 12
  expect Song.of([]) is none and Song.of(List.filled(13, Section.verse)) is none
}

test "a new place isn't taken for the one that was just removed" {
  var song = Song()
  _ = song.add(:chorus)
  removed = song.places[1]
  expect song.remove(1) and song.add(:chorus) and not song.places.has(removed)
}
