import ./beat
import ./samples { sampler, sampler_link, song_of }
import ./shelf { Street }
import ./tunes

fn bytes_of(text: Str) -> List<u8> { codec.from_base64(text) else panic("it's base64") }

test "any piece reads back the same" (music: Piece, street: Street) {
  expect decode(encode(music)) == Piece { ..music, song: song_of(music.song.sections()) }
  expect decode(encode(street.original())) == street.original()
}

test "a link that's cut short is refused" {
  text = encode(each(tunes.swoon_street(), samples.twinkle()))
  for size in 0..text.size { expect decode(text[..size]) is none }
}

test "a damaged link is refused, or else it can be played" (is_song: Bool, at: u8, byte: u8) {
  sent = if is_song { samples.twinkle() } else { tunes.swoon_street() }
  var bytes = bytes_of(encode(sent))
  bytes[Int(at) % bytes.size] = byte
  music = decode(codec.base64_url(bytes)) else return
  expect beat.play_rounds(music, 1).size == music.outline().sum(it => it.1.steps)
}

// Links like these have been shared, so a new format needs a new version, and has to read them too.
test "a link with every voice, opening and kind of pipe means what it always has" {
  expect decode(sampler_link) == sampler()
  expect encode(sampler()) == sampler_link
}

test "a link's tempo, length and tank mean what they always have" {
  links: List<(Text, Piece)> = [
    ("ATIAAAAA", Piece { tempo: 50, lengths: piece.verse_of(:short_waltz) }),
    ("AW4BAgAA", Piece { tempo: 110, lengths: piece.verse_of(:short_march), tank: 2 }),
    ("AZYCAAAA", Piece { tempo: 150, lengths: piece.verse_of(:long_waltz) }),
    ("AcgDEAAA", Piece { tempo: 200, lengths: piece.verse_of(:long_march), tank: 16 }),
  ]
  for (text, music) in links { expect decode(text) == music and encode(music) == text }
  expect links.map(it => it.1.length(:verse).steps) == [12, 16, 24, 32]
}

test "the streets that came before songs have the tunes and pipes that they had" {
  streets: List<Street> = [:swoon, :waltz, :last_drop, :dry_end, :wobble, :fire_drill]
  expect streets.map(it => encode(it.original())) == [
    "AW4DDiMJAAwYJDA8SFQDBwkVIS05RVFdaXV7f3iEkJyotHyIlKCsuMICATX_fwAAAwEAEREREQQBOQAA_38GATz_f_9_CAFA_3__fwoASAAHAHAMAEqAUAALDgBMQyBDBBACTxgAmAA",
    "AZYCDBAJAAwYJDA8SFRgbHiEkJyotAIBNcMAAAAEATAAMAwABQEAQRAEAAYBPBRFUQAIAEMAAAMACgBFA8wAAAwASAwzPAAOAErAAAAAEAJNMAAAAA",
    "AXgDCgsGABgkMDxIVGBseIQCAEoFAAAwBABMAAAABQYATgAAUAAIAE8AAAUACgBRUDAAAAwCUwAFAAA",
    "AYwDAAoIAAwYJDA8SFRgbAIBMP9__38EATf_f_9_BgE8_3__fwgASENDAAAKAEoMDAAADABMMDADAw4ATQAADAwQAE8AAHBw",
    "AW4BABAJAAwYJDA8SFRgbHiEkJyotAIBOf__AAADAQBJSQAABAE8__8AAAYBQP__AAAIAEUDQAAACgBICCAAAAwASoAIAAAOAEwwBAAAEAJPAAMAAA",
    "AYICAAwIAQ0ZJDA8SFRgbHiEAQIAQRAEAAIBPjAAAAADAgBBEAQABAFDTQMAAAYBRQAMgwAIAUcA0EAACgFIAAAgAAwCSgAAFAA",
  ]
}

// This was packed by hand, and not by `encode`.
const song_link =
  "AjwAAAACAQAAAQAAAAIASAMAAAABAgAAAAwAAAACAAAAADAAAAADAAAAgAAAAMACAAAABAAAACAAAAAAAACABAMAAQE"

test "a link with every section, a strike in each and one with no place means what it always has" {
  var music = Piece {
    tempo: 60,
    lengths: [:short_waltz, :short_march, :long_waltz, :long_march],
    song: song_of([:ending, :verse, :chorus, :chorus]),
  }

  music.score.fit(1, :hydrant(:crack))
  music.score.fit(2, :whistle(Whistle { pitch: 72, voice: :flute }))
  marks: List<(Section, Site, Step, Bool)> = [
    (:verse, 1, 0, false), (:verse, 2, 0, false), (:verse, 2, 1, true),
    (:chorus, 1, 1, false), (:chorus, 2, 2, true), (:chorus, 2, 3, false),
    (:bridge, 2, 4, false), (:bridge, 2, 5, true),
    (:ending, 1, 31, false), (:ending, 2, 30, false), (:ending, 2, 31, true),
  ]
  for (section, site, step, is_struck) in marks {
    music.score.mark(section, site, step, true)
    music.score.strike(section, site, step, is_struck)
  }

  expect decode(song_link) == music and encode(music) == song_link
}

// Whether a link still opens once this byte has been put in it, or added at its end.
fn opens_with(text: Str, at: Size, byte: u8) -> Bool {
  var bytes = bytes_of(text)
  if at == bytes.size { bytes.push(byte) } else { bytes[at] = byte }
  decode(codec.base64_url(bytes)) is not none
}

test opens_with {
  sampler_link, 0, 1   => true
  sampler_link, 0, 2   => false  // A song that's been cut short.
  sampler_link, 0, 3   => false  // A later version.
  sampler_link, 1, 49  => false  // Too slow.
  sampler_link, 1, 201 => false  // Too fast.
  sampler_link, 2, 4   => false  // No such length.
  sampler_link, 3, 3   => false  // A tank on a curb.
  sampler_link, 3, 18  => false  // A tank past the last house.
  sampler_link, 6, 216 => false  // A pipe from past the last junction.
  sampler_link, 6, 10  => false  // A pipe down from the bottom row.
  sampler_link, 6, 204 => false  // A pipe on from the last column.
  sampler_link, 6, 12  => false  // Two pipes in one trench.
  sampler_link, 10, 0  => false  // An outlet at the pump.
  sampler_link, 10, 19 => false  // An outlet past the end of the street.
  sampler_link, 10, 3  => false  // Two outlets at one site.
  sampler_link, 11, 3  => false  // No such opening.
  sampler_link, 18, 3  => false  // No such voice.
  sampler_link, 19, 47 => false  // Too low.
  sampler_link, 19, 85 => false  // Too high.
  sampler_link, 52, 0  => false  // A byte too many.
  song_link, 0, 2      => true
  song_link, 0, 1      => false  // A lone Verse with more after it.
  song_link, 0, 3      => false  // A later version.
  song_link, 20, 4     => false  // No such length.
  song_link, 47, 4     => false  // A strike with no mark.
  song_link, 63, 3     => false  // More places than it says.
  song_link, 64, 4     => false  // No such section.
  song_link, 68, 0     => false  // A byte too many.
}

test "a link has from 1 to 12 places" {
  count = each(0, 1, 12, 13)
  var bytes = bytes_of(song_link)
  bytes.truncate(63)
  bytes.push(u8(count))
  bytes.grow_by(count, 2)
  expect (decode(codec.base64_url(bytes)) is not none) == (1 <= count <= 12)
}
