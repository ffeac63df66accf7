import math { tau }
import ../rules/score { Voice }
import ../rules/tone { Tone }

const rate = 22_050.0

fn solo(cents: Int, strength: Int, voice: Voice = :flute) -> Chord {
  Chord { tones: [Tone { site: 2, voice, cents, strength }] }
}

fn cycles(samples: [F32]) -> Int {
  var count = 0
  for at in 1..samples.size {
    if samples[at - 1] < 0.0 and samples[at] >= 0.0 { count += 1 }
  }

  count
}

fn loudness(samples: [F32]) -> F64 { (samples.sum(it => F64(it * it)) / F64(samples.size)).sqrt() }

// One second of a chord, once its attack has passed.
fn held(chord: Chord) -> Stereo {
  var synth = Synth(rate)
  _ = synth.play(chord, 0.5)
  synth.play(chord, 1.0)
}

test "every voice is in tune at full pressure" (voice: Voice) {
  expect (cycles(held(solo(6900, 1000, voice: voice)).left) - 440).abs() <= 1
}

test "a weak tone is flatter and softer" {
  (strong, weak) = (held(solo(6900, 1000)).left, held(solo(6800, 500)).left)
  expect (cycles(weak) - 415).abs() <= 1
  expect 0.3 < loudness(weak) / loudness(strong) < 0.7
}

// The amplitude of all that's within 2% of a frequency, in one second of sound.
fn amplitude_near(samples: [F32], hertz: Int) -> F64 {
  var power = 0.0
  for probe in hertz * 98 / 100..=hertz * 102 / 100 {
    // This is Goertzel's way to work out one term of a Fourier series.
    turn = 2.0 * (tau * F64(probe) / rate).cos()
    var last = 0.0, before = 0.0
    for sample in samples { (last, before) = (F64(sample) + turn * last - before, last) }
    power += last * last + before * before - turn * last * before
  }

  2.0 * power.sqrt() / F64(samples.size)
}

test "in a chord, every house is heard at its own pitch and strength" {
  // The notes are C3, E3, G♯3, C♯4, F4, A4, D5 and F♯5.
  notes: List<(Int, Int)> = [
    (4800, 131), (5200, 165), (5600, 208), (6100, 277), (6500, 349), (6900, 440), (7400, 587),
    (7800, 740),
  ]
  tones = List.filled_by(8, at => Tone {
    site: 2 * at + 2,
    voice: :flute,
    cents: notes[at].0,
    strength: 400 + 50 * at,
  })

  sound = held(Chord { tones })
  for at, (_, hertz) in notes {
    heard = amplitude_near(sound.left, hertz).hypot(amplitude_near(sound.right, hertz))

    // A whistle at full strength is 0.24, and the echo adds to some pitches and takes from others.
    expect 0.75 < heard / (0.24 * F64(tones[at].strength) / 1000.0) < 1.3
  }
}

test "in a chord, each whistle keeps its own voice" {
  sound = held(Chord {
    tones: [
      Tone { site: 2, voice: :flute, cents: 6000, strength: 1000 },
      Tone { site: 4, voice: :calliope, cents: 6900, strength: 1000 },
    ],
  }).left

  // A calliope is reedy, with a far stronger third harmonic than a flute's.
  expect amplitude_near(sound, 785) < 0.1 * amplitude_near(sound, 262)
  expect amplitude_near(sound, 1320) > 0.3 * amplitude_near(sound, 440)
}

test "an empty chord is silent, and a note dies away once its tap shuts" {
  var synth = Synth(rate)
  expect synth.play(Chord {}, 0.2).left.all(it => it == 0.0)
  expect loudness(synth.play(solo(6000, 1000), 0.25).left) > 0.1
  _ = synth.play(Chord {}, 1.0)
  expect loudness(synth.play(Chord {}, 0.2).left) < 0.001
}

test "a held note has no seam between steps" {
  var whole = Synth(rate), halves = Synth(rate)
  chord = solo(7200, 900)
  first = halves.play(chord, 0.2).left
  expect first + halves.play(chord, 0.2).left == whole.play(chord, 0.4).left
}

test "a house near the pump is heard on the left, and a hydrant by how much it lets out" {
  sound = held(solo(6900, 1000))
  expect loudness(sound.left) > loudness(sound.right)
  expect loudness(held(Chord { spray: 20_000 }).left)
    > 1.5 * loudness(held(Chord { spray: 5000 }).left)
}

test "the whole street at once doesn't clip" {
  tones = List.filled_by(8, at => Tone {
    site: 2 * at + 2,
    voice: :calliope,
    cents: 6000,
    strength: 1000,
  })

  expect held(Chord { tones, spray: 70_000 }).left.all(it => -1.0 < it < 1.0)
}

fn struck(take chord: Chord) -> Chord {
  for edit tone in chord.tones { tone.is_struck = true }
  chord
}

test "a strike on a note's first step sounds as any first step does" {
  var plain = Synth(rate), striking = Synth(rate)
  expect striking.play(struck(solo(7200, 900)), 0.2) == plain.play(solo(7200, 900), 0.2)
}

// The loudness of each 20 ms, every 5 ms.
fn envelope(samples: [F32]) -> List<F64> {
  List.filled_by((samples.size - 441) / 110, at => loudness(samples[110 * at..110 * at + 441]))
}

test "at any pitch and tempo, a struck whistle stops and is back by the middle of its step" {
  set_time_limit(120s)
  (voice, seconds) = (Voice.all[each(0..3)], each(0.15, 0.6))
  for pitch in 48..=84 {
    chord = solo(100 * pitch, 1000, voice: voice)
    var striking = Synth(rate)
    _ = striking.play(chord, 0.3)
    var holding = copy striking
    full = loudness(holding.play(chord, seconds).left)
    heard = envelope(striking.play(struck(chord), seconds).left)

    // The break is over in 0.1 s. The echo has it too, which may take up to 3 dB from the rest.
    expect heard[..17].any(it => it < 0.5 * full) and heard[heard.size / 2] > 0.7 * full
  }
}
