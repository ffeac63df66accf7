import ./beat
import ./network
import ./samples { sampler, sampler_link }
import ./shelf { Street }
import ./tunes

test "any piece reads back the same" (music: Piece, street: Street) {
  expect decode(encode(music)) == music
  expect decode(encode(street.original())) == street.original()
}

test "a link that's cut short is refused" {
  text = encode(tunes.swoon_street())
  for size in 0..text.size { expect decode(text[..size]) is none }
}

test "a damaged link is refused, or else it can be played" (at: u8, byte: u8) {
  var bytes = codec.from_base64(encode(tunes.swoon_street())) else panic("it's base64")
  bytes[Int(at) % bytes.size] = byte
  music = decode(codec.base64_url(bytes)) else return
  expect beat.play_pass(music, :verse, network.tank_capacity).size == music.length(:verse).steps
}

// Links like these have been shared, so a new format needs a new version, and has to read them too.
test "a link with every voice, opening and kind of pipe means what it always has" {
  expect decode(sampler_link) == sampler()
  expect encode(sampler()) == sampler_link
}

test "a link's tempo, length and tank mean what they always have" {
  links: List<(Text, Piece)> = [
    ("ATIAAAAA", Piece { tempo: 50, lengths: piece.verse_of(:short_waltz) }),
    ("AW4BAgAA", Piece { tempo: 110, lengths: piece.verse_of(:short_march), tank: 2 }),
    ("AZYCAAAA", Piece { tempo: 150, lengths: piece.verse_of(:long_waltz) }),
    ("AcgDEAAA", Piece { tempo: 200, lengths: piece.verse_of(:long_march), tank: 16 }),
  ]
  for (text, music) in links { expect decode(text) == music and encode(music) == text }
  expect links.map(it => it.1.length(:verse).steps) == [12, 16, 24, 32]
}

fn opens_with(at: Size, byte: u8) -> Bool {
  var bytes = codec.from_base64(sampler_link) else panic("it's base64")
  if at == bytes.size { bytes.push(byte) } else { bytes[at] = byte }
  decode(codec.base64_url(bytes)) is not none
}

test opens_with {
  0, 1   => true
  0, 2   => false  // A song that's been cut short.
  0, 3   => false  // A later version.
  1, 49  => false  // Too slow.
  1, 201 => false  // Too fast.
  2, 4   => false  // No such length.
  3, 3   => false  // A tank on a curb.
  3, 18  => false  // A tank past the last house.
  6, 216 => false  // A pipe from past the last junction.
  6, 10  => false  // A pipe down from the bottom row.
  6, 204 => false  // A pipe on from the last column.
  6, 12  => false  // Two pipes in one trench.
  10, 0  => false  // An outlet at the pump.
  10, 19 => false  // An outlet past the end of the street.
  10, 3  => false  // Two outlets at one site.
  11, 3  => false  // No such opening.
  18, 3  => false  // No such voice.
  19, 47 => false  // Too low.
  19, 85 => false  // Too high.
  52, 0  => false  // A byte too many.
}

test "the streets that came before songs have the tunes and pipes that they had" {
  streets: List<Street> = [:swoon, :waltz, :last_drop, :dry_end, :wobble, :fire_drill]
  expect streets.map(it => encode(it.original())) == [
    "AW4DDiMJAAwYJDA8SFQDBwkVIS05RVFdaXV7f3iEkJyotHyIlKCsuMICATX_fwAAAwEAEREREQQBOQAA_38GATz_f_9_CAFA_3__fwoASAAHAHAMAEqAUAALDgBMQyBDBBACTxgAmAA",
    "AZYCDBAJAAwYJDA8SFRgbHiEkJyotAIBNcMAAAAEATAAMAwABQEAQRAEAAYBPBRFUQAIAEMAAAMACgBFA8wAAAwASAwzPAAOAErAAAAAEAJNMAAAAA",
    "AXgDCgsGABgkMDxIVGBseIQCAEoFAAAwBABMAAAABQYATgAAUAAIAE8AAAUACgBRUDAAAAwCUwAFAAA",
    "AYwDAAoIAAwYJDA8SFRgbAIBMP9__38EATf_f_9_BgE8_3__fwgASENDAAAKAEoMDAAADABMMDADAw4ATQAADAwQAE8AAHBw",
    "AW4BABAJAAwYJDA8SFRgbHiEkJyotAIBOf__AAADAQBJSQAABAE8__8AAAYBQP__AAAIAEUDQAAACgBICCAAAAwASoAIAAAOAEwwBAAAEAJPAAMAAA",
    "AYICAAwIAQ0ZJDA8SFRgbHiEAQIAQRAEAAIBPjAAAAADAgBBEAQABAFDTQMAAAYBRQAMgwAIAUcA0EAACgFIAAAgAAwCSgAAFAA",
  ]
}
