// Where the performance has got to, and what the water is doing there.
import ../audio/speaker { Speaker }
import ../rules/beat
import ../rules/playhead { Cue, Position }
import ../rules/score { Step }
import ../rules/tone { Chord, chord_of }
import ./studio

var position = Position {}

// These are kept apart from the step, so that the whole round isn't solved again at each one.
live starting_level = @position.starting_level
live planned = beat.play_round(studio.music, @starting_level)

pub live beats = @position.round(studio.music, @planned)
pub live step = @position.step_in(studio.music)
pub live now = @beats[@step]
pub live is_playing = perform.running

// A browser with no sound device never answers, and the show goes on without it.
fn open_speaker() { _ = await Speaker.open() }

fn sleep_for(seconds: F64) {
  await sleep(Duration.from_float_seconds(seconds) else panic("a step lasts for under a second"))
}

action perform() {
  restart if running

  audition.stop()
  await open_speaker()
  var cue = Cue {
    position: Position { ..@position, level: @now.tank_before },
    chord: chord_of(@now),
  }

  loop {
    seconds = studio.music.step_seconds()
    await sleep_for(Speaker.play(cue.chord, seconds))
    @position = cue.position

    // The next step is worked out as late as it can be, so that it has the latest edits.
    await sleep_for(seconds - speaker.cue_seconds)
    cue = @position.next(studio.music, @beats)
  }
}

// Sounds the step that's showing, and lets it ring out.
action audition() {
  restart if running

  await open_speaker()
  _ = Speaker.play(chord_of(@now), 0.3)
  _ = Speaker.play(Chord {}, 0.8)
}

pub fn play_or_pause() {
  if not perform.running { return perform() }
  perform.stop()
  Speaker.hush()
}

// Goes back to the first step, with a full tank.
pub fn rewind() {
  @position = Position {}
  if perform.running { perform() }
}

// A step that's picked by hand has the water that it would have if the round were played up to it.
fn move_to(wanted: Step) {
  if wanted != @position.step {
    @position = Position { step: wanted, starting_level: @starting_level }
  }
}

pub fn jump_to(wanted: Step) {
  move_to(wanted)
  if perform.running { perform() } else { audition() }
}

// These two show and sound what an edit did, unless that would interrupt the music.
pub fn look_at(wanted: Step) {
  if not perform.running { move_to(wanted) }
}

pub fn try_out() {
  if not perform.running { audition() }
}
