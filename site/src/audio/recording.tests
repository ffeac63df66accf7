import ../rules/link
import ../rules/mains { Mains }
import ../rules/score { Whistle }

// One whistle, on step 5 of 12. A step is 0.15 s, which is 6,615 frames.
fn one_note() -> Piece {
  var music = Piece { tempo: 200, lengths: piece.verse_of(:short_waltz) }
  music.mains.set_between(0, 6, :narrow)
  music.score.fit(2, :whistle(Whistle { pitch: 72, voice: :flute }))
  music.score.mark(:verse, 2, 5, true)
  music
}

test "the header describes the sound that follows it" {
  wav = wav_of(one_note(), 2)
  expect wav.size == 44 + 4 * (24 * 6615 + 44_100)
  expect wav.starts_with("RIFF")
    and wav.le32(4) == u32(wav.size - 8)
    and wav[8..16] == "WAVEfmt ".bytes
  expect wav.le16(22) == 2 and wav.le32(24) == 44_100 and wav.le32(40) == u32(wav.size - 44)
  expect wav.le16(20) == 1 and wav.le32(28) == 176_400 and wav.le16(32) == 4 and wav.le16(34) == 16
}

test "the samples are the synthesizer's, left and then right" {
  var organ = Synth(44_100.0)
  for _ in 0..5 { _ = organ.play(Chord {}, 0.15) }
  note = organ.play(chord_of(beat.play(one_note(), :verse, 5, 0)), 0.15)
  frames = wav_of(one_note(), 1)[44 + 4 * 5 * 6615..]
  for at in 0..6615 {
    for side, sample in [note.left[at], note.right[at]] {
      written = i16.wrap(frames.le16(4 * at + 2 * side) else panic("it's cut short"))
      expect (F64(written) - F64(sample) * 32_767.0).abs() < 1.0
    }
  }
}

test "a note begins within a millisecond of its step" {
  first_sound = wav_of(one_note(), 1)[44..].find_where(byte => byte != 0) else panic("it's silent")
  expect 0 <= first_sound / 4 - 5 * 6615 < 44
}

test "with no pipe, every sample is zero" {
  expect wav_of(Piece { ..one_note(), mains: Mains() }, 1)[44..].all(byte => byte == 0)
}

test "a tank runs dry in a recording, as it does on the page" {
  var music = Piece { ..one_note(), mains: Mains(), tank: 2 }
  for step in 0..12 { music.score.mark(:verse, 2, step, true) }

  // At 1.7 liters a step it's dry in the third round, and the echo has gone by the fifth.
  (sound, round) = (wav_of(music, 5), 4 * 12 * 6615)
  expect sound[2 * round..3 * round].any(it => it != 0) and sound[4 * round..].all(it => it == 0)
}

// The loudness of the left side, for 20 ms from this moment.
fn loudness_at(wav: [u8], milliseconds: Int) -> F64 {
  var power = 0.0
  for frame in milliseconds * 441 / 10..(milliseconds + 20) * 441 / 10 {
    power += F64(i16.wrap(wav.le16(44 + 4 * frame) else panic("it's cut short"))).powi(2)
  }

  power.sqrt()
}

// No. 1 is held on steps 1 to 4, and step 3 runs from 1 s to 1.5 s.
test "a strike is heard as a break, and is silent without water" {
  var music = link.decode("ATwBAAIBAAwCAEgPAAAA") else panic("it's a link")
  held = wav_of(music, 1)
  music.score.strike(:verse, 2, 2, true)
  struck = wav_of(music, 1)
  expect struck[..44 + 4 * 44_100] == held[..44 + 4 * 44_100]
  expect loudness_at(struck, 1050) < 0.5 * loudness_at(held, 1050)
  expect loudness_at(struck, 1230) > 0.9 * loudness_at(held, 1230)
  music.mains = Mains()
  expect wav_of(music, 1)[44..].all(byte => byte == 0)
}
