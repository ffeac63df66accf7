// Plays the music, by queuing its steps for the speaker and taking the playhead along.
import ../audio/speaker { Speaker }
import ../rules/lineup { Lineup }
import ../rules/playhead as positions { Cue }
import ../rules/score { Step }
import ./audition
import ./playhead
import ./studio
import ./switches
import ./timekeeper

// Four steps fill an empty queue at the fastest tempo, and a slow machine plays some of them as it
// works. One that can never catch up still has to answer Pause.
const most_cued_at_once = 8

var lineup: Lineup? = none

pub var is_repeating = false

pub live is_playing = perform.running

// The grid has an edit at once, but the water that's shown is that of the step as it sounds. That
// may be from before the edit, and may even have been cut from the song.
live heard_cue = if @is_playing { @lineup?.heard() } else { none }

// While the music is paused, these are the playhead's.
pub live heard_beat = @heard_cue?.played else playhead.current_beat
pub live heard_step = @heard_cue?.position.step else playhead.step

// If its place is removed, the playhead has to know which came next by then.
task keep_up_with_the_order {
  run while not @is_playing
  restart on studio.music.song

  playhead.adopt_the_order()
}

fn send_to_speaker(cue: Cue) {
  Speaker.play(switches.current.chord(cue.played), cue.music.step_seconds())
  timekeeper.add_step(cue.duration())
}

action perform() {
  restart if running

  audition.stop()
  @lineup = none

  // A browser with no sound device never answers, and the show goes on without it.
  _ = await Speaker.open()
  timekeeper.start_afresh()
  first = playhead.cue()
  send_to_speaker(first)
  @lineup = Lineup(first)
  while keep_time() is some(rest) { await timekeeper.let_pass(rest) }
}

// A browser puts off its timers while it's busy with a drag or a held key, for seconds on end if
// each move is a slow edit. So the edits and the switches keep time too.
task keep_time_through_edits {
  restart on studio.music, switches.current

  if @is_playing { _ = keep_time() }
}

// Queues the steps that are due, moves the playhead, and says how soon to do that again.
fn keep_time() -> Duration? {
  var steps = try @lineup.take()
  for _ in 0..most_cued_at_once {
    cue = steps.cue_next(studio.music, @is_repeating, timekeeper.time_queued()) else break
    send_to_speaker(cue)
  }

  // A page that has fallen behind draws only the step that the sound has got to.
  queued = timekeeper.time_queued()
  steps.catch_up(queued)
  playhead.follow(steps.heard())
  @lineup = steps
  steps.rest(queued)
}

pub fn play_or_pause() {
  if not perform.running { return perform() }
  perform.stop()
  Speaker.hush()
}

pub fn set_repeating(is_on: Bool) { @is_repeating = is_on }

// Goes back to the start of the song, with a full tank.
pub fn rewind() {
  playhead.move_to_start()
  if perform.running { perform() }
}

pub fn pick_step(step: Step) {
  playhead.move_to_step(step)
  sound_what_was_picked()
}

pub fn pick_place(place_index: Size) {
  playhead.move_to_place(place_index)
  sound_what_was_picked()
}

fn sound_what_was_picked() {
  if perform.running { perform() } else { audition.sound_the_playhead() }
}

// These two show and sound what an edit did, unless that would interrupt the music.
pub fn show_edit(step: Step) {
  if not perform.running { playhead.move_to_step(step) }
}

pub fn sound_edit() {
  if not perform.running { audition.sound_the_playhead() }
}
