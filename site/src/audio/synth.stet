// Turns chords into sound, a sample at a time. Each call goes on from where the last one stopped.
import ../rules/mains { column_count }
import ../rules/tone { Chord }
import ./echo { Echo }
import ./noise { Noise }
import ./throat { Throat }

const whistle_volume = 0.24
const spray_volume = 0.0011
const spray_seconds = 0.03
const splash_seconds = 0.06

pub data Stereo { left: List<F32>, right: List<F32> }

pub type Synth {
  pub readonly rate: F64,
  throats: List<Throat>,
  left_echo: Echo,
  right_echo: Echo,
  noise: Noise = Noise(),
  spray_level: F64 = 0.0,
  splash: F64 = 0.0,
  hiss: F64 = 0.0,
  rumble: F64 = 0.0,
}

// `rate` is in samples a second.
pub fn Synth.new(rate: F64) -> Synth {
  Synth {
    rate,
    throats: List.filled(column_count, Throat()),
    left_echo: Echo(rate, [0.0437, 0.0613, 0.0797, 0.1031]),
    right_echo: Echo(rate, [0.0479, 0.0571, 0.0853, 0.0977]),
  }
}

pub fn Synth.samples_in(self, seconds: F64) -> Size {
  (seconds * @rate).round().to_int(0) else panic("a time is finite, and isn't negative")
}

pub fn Synth.play(edit self, chord: Chord, seconds: F64) -> Stereo {
  count = @samples_in(seconds)
  var left = @spray(chord.spray, count)
  var right = copy left
  for site in 0..column_count {
    tone = chord.tones.first_where(it => it.site == site)

    // Each whistle is heard from where its house stands.
    pan = 0.25 + 0.5 * F64(site) / F64(column_count)
    (to_left, to_right) = (whistle_volume * (1.0 - pan).sqrt(), whistle_volume * pan.sqrt())
    for at, sample in @throats[site].play(tone, count, @rate, edit @noise) {
      left[at] += sample * to_left
      right[at] += sample * to_right
    }
  }

  Stereo {
    left: @left_echo.added_to(left).map(limited),
    right: @right_echo.added_to(right).map(limited),
  }
}

// Rounds off the peaks, so that a whole street at once can't clip.
fn limited(sample: F64) -> F32 {
  F32(sample / (1.0 + (sample * sample) * (sample * sample)).sqrt().sqrt())
}

// Hydrants hiss by how much they let out, and splash as that rises, which gives the tune a drum.
fn Synth.spray(edit self, milliliters: Int, count: Size) -> List<F64> {
  wanted = spray_volume * F64(milliliters).sqrt()
  var samples = List.filled(count, 0.0)
  if wanted == 0.0 and @spray_level < throat.inaudible { return samples }

  @splash = max(@splash, 2.5 * (wanted - @spray_level))
  for at in 0..count {
    @spray_level += (wanted - @spray_level) / (spray_seconds * @rate)
    @splash -= @splash / (splash_seconds * @rate)
    @hiss += (@noise.next() - @hiss) * 0.4
    @rumble += (@hiss - @rumble) * 0.02
    samples[at] = @hiss * (@spray_level + @splash) * 0.6 + @rumble * @splash * 4.0
  }

  samples
}
