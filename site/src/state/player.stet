// Where the performance has got to, and what the water is doing there.
import ../audio/speaker { Speaker }
import ../rules/beat
import ../rules/lineup { Lineup }
import ../rules/network { TankLevel }
import ../rules/playhead { Cue, Position }
import ../rules/score { Step }
import ../rules/tone { Chord }
import ./forecaster
import ./studio
import ./switches

// Four steps fill an empty queue at the fastest tempo, and a slow machine plays some of them as it
// works. One that can never catch up still has to answer Pause.
const most_cued_at_once = 8

var position = Position { song: studio.music.song }
var lineup: Lineup? = none

pub var is_repeating = false

live here = @position.in_song(studio.music.song)

// These are kept apart from the step, so that the whole pass isn't solved again at each one.
pub live place = @here.place
pub live section = @here.section()
pub live starting_level = @here.starting_level
live played_level = @here.pass_level

live pass_level = @played_level else picked_level()

live planned = beat.play_pass(studio.music, @section, @pass_level)

pub live beats = @here.pass(studio.music, @planned)
pub live step = @here.step_in(studio.music)
pub live is_playing = perform.running

// The grid has an edit at once, but the water that's shown is that of the step as it sounds. That
// may be from before the edit, and may even have been cut from the song.
live heard = if @is_playing { @lineup?.heard() } else { none }

pub live now = @heard?.played else @beats[@step]
pub live step_now = @heard?.position.step else @step

// Solving a long song up to a late place would make a drag stutter, so that goes by the strip.
fn picked_level() -> TankLevel {
  if studio.has_draft and forecaster.known.outlooks.get(@place - 1) is some(before) {
    return before.tank_after
  }

  forecaster.known.for_piece(studio.music).level_at(@starting_level, @place)
}

// If its place is removed, the playhead has to know which came next by then.
task keep_up_with_the_order {
  run while not @is_playing
  restart on studio.music.song

  @position = @here
}

// A browser with no sound device never answers, and the show goes on without it.
fn open_speaker() { _ = await Speaker.open() }

// With no sound to be had, the street plays in mime, by the page's own clock.
var mime_ends = Clock.monotonic()

fn mime_left() -> Duration { max(@mime_ends - Clock.monotonic(), 0s) }
fn time_queued() -> Duration { Speaker.queued() else mime_left() }

fn let_pass(time: Duration) {
  if await Speaker.wait(time) is not :waited { await sleep(time) }
}

fn sound(cue: Cue) {
  Speaker.play(switches.current.chord(cue.played), cue.music.step_seconds())
  @mime_ends = Clock.monotonic() + mime_left() + cue.duration()
}

action perform() {
  restart if running

  audition.stop()
  @lineup = none
  await open_speaker()
  @mime_ends = Clock.monotonic()
  first = Position { ..@here, pass_level: @pass_level }.cue(studio.music, @now.tank_before)
  sound(first)
  @lineup = Lineup(first)
  while keep_time() is some(rest) { await let_pass(rest) }
}

// A browser puts off its timers while it's busy with a drag or a held key, for seconds on end if
// each move is a slow edit. So the edits and the switches keep time too.
task keep_time_through_edits {
  restart on studio.music, switches.current

  if @is_playing { _ = keep_time() }
}

// Queues the steps that are due, moves the playhead, and says how soon to do that again.
fn keep_time() -> Duration? {
  var steps = try @lineup.take()
  for _ in 0..most_cued_at_once {
    sound(steps.cue_next(studio.music, @is_repeating, time_queued()) else break)
  }

  // A page that has fallen behind draws only the step that the sound has got to.
  queued = time_queued()
  steps.catch_up(queued)
  @position = steps.heard().position
  @lineup = steps
  steps.rest(queued)
}

// Sounds the step that's showing, and lets it ring out.
action audition() {
  restart if running

  await open_speaker()
  Speaker.play(switches.current.chord(@now), 0.3)
  Speaker.play(Chord {}, 0.8)
}

pub fn play_or_pause() {
  if not perform.running { return perform() }
  perform.stop()
  Speaker.hush()
}

pub fn set_repeating(is_on: Bool) { @is_repeating = is_on }

// Goes back to the start of the song, with a full tank.
pub fn rewind() {
  @position = Position { song: studio.music.song }
  if perform.running { perform() }
}

fn move_to(wanted: Step) {
  if wanted != @here.step { @position = @here.picking(wanted) }
}

pub fn jump_to(wanted: Step) {
  move_to(wanted)
  if perform.running { perform() } else { audition() }
}

pub fn jump_to_place(wanted: Size) {
  @position = Position { song: studio.music.song, place: wanted, starting_level: @starting_level }
  if perform.running { perform() } else { audition() }
}

// These two show and sound what an edit did, unless that would interrupt the music.
pub fn look_at(wanted: Step) {
  if not perform.running { move_to(wanted) }
}

pub fn try_out() {
  if not perform.running { audition() }
}
