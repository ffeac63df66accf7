import ../rules/score { Voice }
import ../rules/tone { Tone }

const rate = 22_050.0

fn solo(cents: Int, strength: Int, voice: Voice = :flute) -> Chord {
  Chord { tones: [Tone { site: 2, voice, cents, strength }] }
}

fn cycles(samples: [F32]) -> Int {
  var count = 0
  for at in 1..samples.size {
    if samples[at - 1] < 0.0 and samples[at] >= 0.0 { count += 1 }
  }

  count
}

fn loudness(samples: [F32]) -> F64 { (samples.sum(it => F64(it * it)) / F64(samples.size)).sqrt() }

// One second of a chord, once its attack has passed.
fn held(chord: Chord) -> Stereo {
  var synth = Synth(rate)
  _ = synth.play(chord, 0.5)
  synth.play(chord, 1.0)
}

test "every voice is in tune at full pressure" (voice: Voice) {
  expect (cycles(held(solo(6900, 1000, voice: voice)).left) - 440).abs() <= 1
}

test "a weak tone is flatter and softer" {
  (strong, weak) = (held(solo(6900, 1000)).left, held(solo(6800, 500)).left)
  expect (cycles(weak) - 415).abs() <= 1
  expect 0.3 < loudness(weak) / loudness(strong) < 0.7
}

test "an empty chord is silent, and a note dies away once its tap shuts" {
  var synth = Synth(rate)
  expect synth.play(Chord {}, 0.2).left.all(it => it == 0.0)
  expect loudness(synth.play(solo(6000, 1000), 0.25).left) > 0.1
  _ = synth.play(Chord {}, 1.0)
  expect loudness(synth.play(Chord {}, 0.2).left) < 0.001
}

test "a held note has no seam between steps" {
  var whole = Synth(rate), halves = Synth(rate)
  chord = solo(7200, 900)
  first = halves.play(chord, 0.2).left
  expect first + halves.play(chord, 0.2).left == whole.play(chord, 0.4).left
}

test "a house near the pump is heard on the left, and a hydrant by how much it lets out" {
  sound = held(solo(6900, 1000))
  expect loudness(sound.left) > loudness(sound.right)
  expect loudness(held(Chord { spray: 20_000 }).left)
    > 1.5 * loudness(held(Chord { spray: 5000 }).left)
}

test "the whole street at once doesn't clip" {
  tones = List.filled_by(8, at => Tone {
    site: 2 * at + 2,
    voice: :calliope,
    cents: 6000,
    strength: 1000,
  })

  expect held(Chord { tones, spray: 70_000 }).left.all(it => -1.0 < it < 1.0)
}
