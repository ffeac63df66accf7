import ./samples
import ./tunes

test "the playhead plays the same steps as a recording, while the tank runs dry" {
  music = each(tunes.the_last_drop(), samples.twinkle())
  recorded = beat.play_rounds(music, 4)
  var cue = Position { song: music.song }.cue(music, tank_capacity)
  for played in recorded[1..] {
    cue = cue.next(music)
    expect cue.played == played
  }

  expect cue.position.step == 31 and cue.position.starting_level < 50
}

test "from past the end of a shortened section, the playhead goes to the next round" {
  long = tunes.the_last_drop()
  short = Piece { ..long, lengths: piece.verse_of(:short_waltz) }
  last = Position { step: each(11, 12, 31) }.cue(each(long, short), 30_000)
  left = last.played.tank_after
  expect (left < 30_000) == (last.position.step == 12)
  expect last.next(short).position
    == Position { step: 0, starting_level: left, pass_level: left, level: left }
}

test "clearing notes that have been played doesn't give a dry whistle their water" {
  var music = tunes.the_last_drop()
  for step in 0..20 {
    for house in 1..=6 { music.score.mark(:verse, 2 * house, step, false) }
  }

  shown = Position { step: 20, starting_level: 10_000, level: 0 }.pass(
    music,
    beat.play_pass(music, :verse, 10_000),
  )
  expect shown[20..].flat_map(it => it.readings.map(note => note.condition))
    == List.filled(6, beat.Condition.dry)
}

// Verse, Chorus, Bridge and Ending, each of 12 steps, on a tank that runs down.
fn four_places() -> Piece {
  var music = Piece {
    ..tunes.the_last_drop(),
    song: samples.song_of(Section.all),
    lengths: [:short_waltz; 4],
  }

  for step in 0..12 { music.score.mark(:chorus, 2, step, true) }
  music
}

fn cue_in(music: Piece, place_index: Size) -> Cue {
  Position { song: music.song, place_index, step: 4 }.cue(music, 9000)
}

fn where_is(cue: Cue) -> (Size, Section, Step) {
  (cue.position.place_index, cue.position.section(), cue.position.step)
}

test "the playhead stays with its place as others come, go or move, or it's moved itself" {
  var music = four_places()
  last = cue_in(music, 1)
  _ = music.song.add(:chorus)
  music.song.move(4, 0)
  expect where_is(last.next(music)) == (2, :chorus, 5)
  _ = music.song.remove(1)
  expect where_is(last.next(music)) == (1, :chorus, 5)
  music.song.move(1, 3)
  expect where_is(last.next(music)) == (3, :chorus, 5)
}

test "from a place that's removed it goes to the first that followed and is left, going round" {
  var music = four_places()
  last = cue_in(music, 1)
  for (removed, place_index, section) in [(1, 1, Section.bridge), (1, 1, :ending), (1, 0, :verse)] {
    _ = music.song.remove(removed)
    expect where_is(last.next(music)) == (place_index, section, 0)
    expect last.next(music).played.tank_before == last.played.tank_after < 9000
    expect last.position.in_song(music.song).place_index == place_index
  }

  _ = music.song.add(:chorus)
  _ = music.song.remove(0)
  expect where_is(last.next(music)) == (0, :chorus, 0)
}

test "Repeat goes on to the next place if its own is removed, and then stays there" {
  var music = four_places()
  var cue = cue_in(music, 1)
  _ = music.song.remove(1)
  for step in 0..30 {
    cue = cue.next(music, is_repeating: true)
    expect where_is(cue) == (1, :bridge, step % 12)
  }
}
