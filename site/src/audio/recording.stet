// Records a piece as a WAV file, with the same synthesizer that plays it on the page.
import ../rules/beat
import ../rules/piece { Piece }
import ../rules/tone { Chord, chord_of }
import ./synth { Stereo, Synth }

const rate = 44_100
const channels = 2
const sample_bits = 16
const frame_bytes = channels * sample_bits / 8
const ring_out_seconds = 1.0

pub fn wav_of(music: Piece, rounds: Size) -> List<u8> {
  var organ = Synth(F64(rate)), frames = List<u8>()
  for played in beat.play_rounds(music, rounds) {
    put_frames(edit frames, organ.play(chord_of(played), music.step_seconds()))
  }

  put_frames(edit frames, organ.play(Chord {}, ring_out_seconds))
  chunk("RIFF", concat(["WAVE", chunk("fmt ", format()), chunk("data", frames)]))
}

fn put_frames(edit frames: List<u8>, sound: Stereo) {
  for at, left in sound.left {
    frames.put_le16(quantized(left))
    frames.put_le16(quantized(sound.right[at]))
  }
}

fn quantized(sample: F32) -> u16 {
  u16.wrap((F64(sample) * 32_767.0).to_int_clamped(-32_767, 32_767))
}

fn chunk(name: Str, contents: [u8]) -> List<u8> {
  var bytes: List<u8> = name.bytes
  bytes.put_le32(u32(contents.size))
  bytes.extend(contents)
  bytes
}

fn format() -> List<u8> {
  uncompressed: u16 = 1
  var bytes = List<u8>()
  bytes.put_le16(uncompressed)
  bytes.put_le16(channels)
  bytes.put_le32(rate)
  bytes.put_le32(rate * frame_bytes)
  bytes.put_le16(frame_bytes)
  bytes.put_le16(sample_bits)
  bytes
}
