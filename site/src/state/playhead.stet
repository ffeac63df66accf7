// Where the grid's playhead is, and how the water goes through its pass, with every edit so far.
// player.stet has the step that's being heard, which may be from before an edit.
import ../rules/beat
import ../rules/network { TankLevel }
import ../rules/playhead { Cue, Position }
import ../rules/score { Step }
import ./forecaster
import ./studio

var position = Position { song: studio.music.song }

live here = @position.in_song(studio.music.song)

// These are kept apart from the step, so that the whole pass isn't solved again at each one.
pub live place_index = @here.place_index
pub live level_at_round_start = @here.starting_level
live section = @here.section()
live level_carried_in = @here.pass_level

// A pass that was picked by hand has had no water carried into it by the music.
live level_at_pass_start = @level_carried_in else level_forecast()

live planned = beat.play_pass(studio.music, @section, @level_at_pass_start)

pub live beats = @here.pass(studio.music, @planned)
pub live step = @here.step_in(studio.music)
pub live current_beat = @beats[@step]

// What the round would leave in the tank by this place. Solving a long song up to a late place
// would make a drag stutter, so that goes by the strip.
fn level_forecast() -> TankLevel {
  if studio.has_draft and forecaster.known.outlooks.get(@place_index - 1) is some(before) {
    return before.tank_after
  }

  forecaster.known.for_piece(studio.music).level_at(@level_at_round_start, @place_index)
}

// The playhead's step, with the water that's showing, for the music to start from.
pub fn cue() -> Cue {
  Position { ..@here, pass_level: @level_at_pass_start }.cue(
    studio.music, @current_beat.tank_before,
  )
}

// These only move the playhead, and neither make a sound nor stop one.
pub fn follow(heard: Cue) { @position = heard.position }
pub fn adopt_the_order() { @position = @here }
pub fn move_to_start() { @position = Position { song: studio.music.song } }

pub fn move_to_step(wanted: Step) {
  if wanted != @here.step { @position = @here.picking(wanted) }
}

pub fn move_to_place(wanted: Size) {
  @position = Position {
    song: studio.music.song,
    place_index: wanted,
    starting_level: @level_at_round_start,
  }
}
