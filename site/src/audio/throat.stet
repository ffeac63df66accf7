// The sound of one whistle. Its pitch and loudness slide to each new tone, as water takes a moment
// to change pace, and that slide is what makes a held note swoon.
import math { tau }
import ../rules/score { Voice }
import ../rules/tone { Tone }
import ../rules/water { full_pressure }
import ./noise { Noise }

const slide_seconds = 0.035
const swell_seconds = 0.018
const chiff_seconds = 0.04
const first_chiff = 1.5

// A strike shuts the tap sharply for this share of the step, or for the longest break if that's
// less.
const break_share = 0.25
const longest_break_seconds = 0.08
const shut_seconds = 0.004

// A whistle speaks a little flat, and rises to its note.
const scoop_cents = 70.0

// A whistle with no pressure would gurgle by this share of its frequency.
const deepest_gurgle = 0.02

pub const inaudible = 0.0001

// `warble` is a share of the frequency, which comes and goes `warble_rate` times a second.
data Timbre {
  second: F64,
  third: F64,
  fifth: F64,
  breath: F64,
  warble: F64,
  warble_rate: F64,
  volume: F64,
}

fn timbre_of(voice: Voice) -> Timbre {
  match voice {
    :flute => Timbre {
      second: 0.16,
      third: 0.06,
      fifth: 0.0,
      breath: 0.3,
      warble: 0.003,
      warble_rate: 5.2,
      volume: 1.0,
    }
    :calliope => Timbre {
      second: 0.4,
      third: 0.4,
      fifth: 0.12,
      breath: 0.2,
      warble: 0.002,
      warble_rate: 6.1,
      volume: 0.7,
    }
    :warbler => Timbre {
      second: 0.05,
      third: 0.02,
      fifth: 0.0,
      breath: 0.25,
      warble: 0.02,
      warble_rate: 15.0,
      volume: 0.9,
    }
  }
}

pub type Throat {
  voice: Voice = :flute,
  is_open: Bool = false,
  wanted_frequency: F64 = 0.0,
  wanted_level: F64 = 0.0,
  gurgle: F64 = 0.0,
  frequency: F64 = 0.0,
  level: F64 = 0.0,
  chiff: F64 = 0.0,
  breath: F64 = 0.0,
  phase: F64 = 0.0,
  warble_phase: F64 = 0.0,
}

pub fn Throat.new() -> Throat { Throat {} }

fn hertz(cents: F64) -> F64 { 440.0 * ((cents - 6900.0) / 1200.0).exp2() }

// Gives one step's sound, which stops short if the whistle is silent for the rest of it.
pub fn Throat.play(edit self, wanted: Tone?, count: Size, rate: F64, edit air: Noise) -> List<F64> {
  var samples = List<F64>()
  if @is_open and wanted is some(tone) and tone.is_struck {
    length = min(break_share * F64(count), longest_break_seconds * rate).to_int_clamped(0, count)
    @wanted_level = 0.0
    samples = @sing(length, rate, shut_seconds, edit air)

    // It doesn't scoop again, which would set it against its own echo.
    @chiff = first_chiff
  }

  @aim(wanted)
  if not @is_silent() {
    samples.append(@sing(count - samples.size, rate, swell_seconds, edit air))
  }

  samples
}

// Sets the tone to slide to, or with none, shuts the tap.
fn Throat.aim(edit self, wanted: Tone?) {
  was_open = replace(edit @is_open, wanted is not none)
  @wanted_level = 0.0
  tone = wanted else return

  strength = F64(tone.strength) / F64(full_pressure)
  @voice = tone.voice
  @wanted_frequency = hertz(F64(tone.cents))
  @wanted_level = strength * timbre_of(tone.voice).volume
  @gurgle = deepest_gurgle * (1.0 - strength).powi(2)
  if not was_open {
    @frequency = hertz(F64(tone.cents) - scoop_cents)
    @chiff = first_chiff
  }
}

fn Throat.is_silent(self) -> Bool { @wanted_level == 0.0 and @level < inaudible }

// `response` is how quickly the loudness changes, in seconds.
fn Throat.sing(edit self, count: Size, rate: F64, response: F64, edit air: Noise) -> List<F64> {
  timbre = timbre_of(@voice)
  var samples = List.filled(count, 0.0)
  for at in 0..count {
    @frequency += (@wanted_frequency - @frequency) / (slide_seconds * rate)
    @level += (@wanted_level - @level) / (response * rate)
    @chiff += (timbre.breath - @chiff) / (chiff_seconds * rate)
    @breath += (air.next() - @breath) * 0.08

    @warble_phase = wrapped(@warble_phase + timbre.warble_rate / rate)
    bend = 1.0 + (timbre.warble + @gurgle) * sine(@warble_phase)
    @phase = wrapped(@phase + @frequency * bend / rate)

    // Noise that rides on the wave gathers round its pitch, as the breath in a real pipe does.
    samples[at] = @level * timbre.wave(@phase) * (1.0 + @chiff * @breath)
  }

  samples
}

fn Timbre.wave(self, phase: F64) -> F64 {
  sine(phase)
    + @second * sine(2.0 * phase)
    + @third * sine(3.0 * phase)
    + @fifth * sine(5.0 * phase)
}

fn wrapped(turns: F64) -> F64 { turns - turns.floor() }

// Two parabolas come within a thousandth of a sine, and are much quicker to work out.
fn sine(turns: F64) -> F64 {
  x = 1.0 - 2.0 * wrapped(turns)
  rough = 4.0 * x * (1.0 - x.abs())
  rough * (0.776 + 0.224 * rough.abs())
}

test "the quick sine is close to the real one" {
  for at in 0..500 {
    turns = F64(at) / 100.0
    expect (sine(turns) - (turns * tau).sin()).abs() < 0.001
  }
}
