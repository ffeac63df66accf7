// The drag that's under way. A second pointer that goes down ends the first one's stroke.
import ../rules/mains { Junction }
import ../rules/piece { Tempo }
import ../rules/score { Site, Step }
import ./pens { Pen }
import ./player
import ./sheet { Pass }
import ./studio
import ./tools

// A stroke along a row of the grid, which stays in the pass where it began.
pub type Marking { pen: Pen, pass: Pass, site: Site, pub readonly first: Step, is_setting: Bool }

// If a laying stroke ends without reaching another junction, it was a click, and works on the
// trench from `last` to `clicked`.
pub type Stroke = marking(Marking) | laying(last: Junction, clicked: Junction) | sliding

var stroke: Stroke? = none
var pointer = 0

pub live held_pass: Pass? = if studio.has_draft and @stroke is some(:marking(marking)) {
  marking.pass
} else {
  none
}

pub fn begin(pointer_id: Int, begun: Stroke) {
  studio.begin_draft()
  @stroke = begun
  @pointer = pointer_id
}

// A stroke is over once its draft has gone, as it does on Escape or Undo. Only a stroke leaves a
// draft open, so any that's there is this one's.
fn stroke_of(event: PointerEvent) -> Stroke? {
  if event.id == @pointer and studio.has_draft { @stroke } else { none }
}

// Forgets this pointer's stroke, and returns it unless it was already over.
fn lift(event: PointerEvent) -> Stroke? {
  lifted = stroke_of(event)
  if event.id == @pointer { @stroke = none }
  lifted
}

pub fn finish(event: PointerEvent) {
  finished = lift(event) else return
  if finished is :laying(last, clicked) { lay(last, clicked) }
  studio.keep_draft()
  if finished != :sliding { player.sound_edit() }
}

pub fn abandon(event: PointerEvent) {
  if lift(event) is not none { studio.drop_draft() }
}

// A stroke that begins on a step that the pen hasn't set sets all that it crosses, and any other
// clears them.
pub fn marking_from(site: Site, first: Step) -> Marking {
  is_set = pens.in_hand.has_set(studio.music.score, sheet.section, site, first)
  Marking { pen: pens.in_hand, pass: sheet.pass(), site, first, is_setting: not is_set }
}

pub fn mark_through(event: PointerEvent, reached: Int) {
  some(:marking(marking)) = stroke_of(event) else return
  section = marking.pass.place.section
  last = reached.clamp(0, studio.music.length(section).steps - 1)
  var written = copy studio.music.score
  for step in min(marking.first, last)..=max(marking.first, last) {
    marking.pen.set(edit written, section, marking.site, step, marking.is_setting)
  }

  if written != studio.music.score { studio.change_draft(it => it.score = copy written) }
  if sheet.playhead is not none { player.show_edit(last) }
}

pub fn lay_to(event: PointerEvent, reached: Junction) {
  some(:laying(last, _)) = stroke_of(event) else return
  if reached == last { return }
  lay(last, reached)
  @stroke = :laying(reached, reached)
}

fn lay(start: Junction, end: Junction) {
  studio.change_draft(it => it.mains.set_between(start, end, tools.in_hand.bore))
}

// A key or a tap moves the slider with no stroke, and is kept at once.
pub fn slide_to(tempo: Tempo) {
  if @stroke is some(:sliding) {
    studio.change_draft(it => it.tempo = tempo)
  } else {
    studio.change(it => it.tempo = tempo)
  }
}
