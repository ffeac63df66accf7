import ./beat
import ./network
import ./shelf { Street }
import ./tunes

test "any piece reads back the same" (music: Piece, street: Street) {
  expect decode(encode(music)) == music
  expect decode(encode(street.original())) == street.original()
}

test "a link that's cut short is refused" {
  text = encode(tunes.swoon_street())
  for size in 0..text.size { expect decode(text[..size]) is none }
}

test "a damaged link is refused, or else it can be played" (at: u8, byte: u8) {
  var bytes = codec.from_base64(encode(tunes.swoon_street())) else panic("it's base64")
  bytes[Int(at) % bytes.size] = byte
  music = decode(codec.base64_url(bytes)) else return
  expect beat.play_round(music, network.tank_capacity).size == music.length.steps
}
