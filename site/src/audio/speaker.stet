// Sends the synthesizer's samples to the browser, a step at a time. Each step is timed by the
// audio clock to begin on the sample after the last one ends.
import browser
import ../rules/tone { Chord }
import ./schedule { Schedule }
import ./synth { Stereo, Synth }

// It's a port so that a test can listen in.
pub port Speaker {
  // Starts afresh. A browser only allows this during a click or a key press.
  open() within 2s

  // Queues a chord after those before it.
  play(chord: Chord, seconds: F64)

  // How long it is until the last chord ends, or none if there's no sound to be had.
  queued() -> Duration?

  // Lets this much time pass, and isn't late in a hidden tab. With no sound to be had, it can't.
  wait(time: Duration) within forever -> waited | no_sound

  hush()
}

// The time that's allowed for a first step to reach the sound card, in seconds.
const head_start = 0.04
const fade_seconds = 0.02

// One unbroken stretch of sound.
type Output {
  context: AudioContext,
  volume: GainNode,
  synth: Synth,
  schedule: Schedule = Schedule(),
}

var context: AudioContext? = none
var output: Output? = none

pub data BrowserSpeaker {}

pub BrowserSpeaker is Speaker {
  fn open(self) -> Speaker.open {
    await open_output()
    :ok
  }

  fn play(self, chord: Chord, seconds: F64) { queue(chord, seconds) }
  fn queued(self) -> Duration? { time_left() }
  fn wait(self, time: Duration) -> Speaker.wait { await wait_on_output(time) }
  fn hush(self) { fade_out() }
}

fn open_output() {
  fade_out()
  if @context is none and window.supports("AudioContext") { @context = AudioContext() }
  audio = @context else return
  volume = GainNode(audio)
  volume.connect(audio.destination)
  @output = Output { context: audio, volume, synth: Synth(audio.sample_rate) }
  await audio.resume() catch _ {}
}

fn queue(chord: Chord, seconds: F64) {
  if edit @output is some(output) and output.context.state == :running {
    output.append(output.synth.play(chord, seconds))
  }
}

fn time_left() -> Duration? {
  if @output is some(output) and output.context.state == :running {
    end = F64(output.schedule.end) / output.synth.rate
    return Duration.from_float_seconds(max(end - output.context.current_time, 0.0))
  }

  none
}

// A browser slows the timers of a hidden tab that's silent, but still says on time when a source
// has ended. The timer is for when the sound card's clock stops.
fn wait_on_output(time: Duration) -> Speaker.wait {
  (audio, volume) = @output.map(it => (it.context, it.volume)) else return :no_sound
  if audio.state != :running { return :no_sound }
  silence = ConstantSourceNode(audio, offset: 0)
  silence.connect(volume)
  silence.start()
  silence.stop(audio.current_time + max(time, 0s).float_seconds())
  await race(() => await sleep(time), () => { _ = await silence.next_ended() })
  :waited
}

fn Output.append(edit self, sound: Stereo) {
  rate = @synth.rate
  buffer = AudioBuffer(length: sound.left.size, number_of_channels: 2, sample_rate: rate)
  buffer.copy_to_channel(sound.left, 0)
  buffer.copy_to_channel(sound.right, 1)
  source = AudioBufferSourceNode(@context, buffer: buffer)
  source.connect(@volume)

  now = @context.current_time
  first_sample =
    @schedule.book(sound.left.size, @synth.samples_in(now), @synth.samples_in(head_start))
  source.start(F64(first_sample) / rate)
}

fn fade_out() {
  finished = @output.take() else return
  finished.volume.gain.set_target_at_time(0.0, finished.context.current_time, fade_seconds)
}
