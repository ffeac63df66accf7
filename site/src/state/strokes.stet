// The drag that's under way. A second pointer that goes down ends the first one's stroke.
import ../rules/mains { Bore, Junction }
import ../rules/piece { Tempo }
import ../rules/score { Score, Section, Site, Step }
import ./player
import ./sheet { Pass }
import ./studio

pub table Tool | label: Str    | bore: Bore? {
  narrow       | "Narrow pipe" | :narrow
  wide         | "Wide main"   | :wide
  dig          | "Dig up"      | none
}

// What a press on the grid sets or clears.
pub table Pen | label: Str {
  mark        | "Mark"
  strike      | "Strike"
}

// If a laying stroke ends without reaching another junction, it was a click, and works on the
// trench from `last` to `clicked`.
type Stroke =
  | marking(with_pen: Pen, pass: Pass, site: Site, first: Step, is_set: Bool)
  | laying(last: Junction, clicked: Junction)
  | sliding

pub var tool = Tool.narrow
pub var pen = Pen.mark

var stroke: Stroke? = none
var pointer = 0

// A finger or a stylus that lands may be about to scroll, so it changes nothing yet. These are what
// it asked for. The slider has none until its knob moves.
var touched_step: Stroke? = none
var touched_slider: (Int, Tempo?)? = none

pub live held_pass: Pass? = if studio.has_draft and @stroke is some(:marking(_, pass, _, _, _)) {
  pass
} else {
  none
}

pub fn may_scroll(event: PointerEvent) -> Bool { event.touch or event.pen }

fn begin(pointer_id: Int, begun: Stroke) {
  studio.begin_draft()
  @stroke = begun
  @pointer = pointer_id
}

// A stroke is over once its draft has gone, as it does on Escape or Undo. Only a stroke leaves a
// draft open, so any that's there is this one's.
fn stroke_of(event: PointerEvent) -> Stroke? {
  if event.id == @pointer and studio.has_draft { @stroke } else { none }
}

// Forgets this pointer's stroke, and returns it unless it was already over.
fn lift(event: PointerEvent) -> Stroke? {
  lifted = stroke_of(event)
  if event.id == @pointer { @stroke = none }
  lifted
}

pub fn finish(event: PointerEvent) {
  finished = lift(event) else return
  if finished is :laying(last, clicked) { lay(last, clicked) }
  studio.keep_draft()
  if finished != :sliding { player.try_out() }
}

// The browser cancels a touch that turns out to be a scroll, or is interrupted.
pub fn cancel(event: PointerEvent) {
  @touched_step = none
  @touched_slider = none
  if lift(event) is not none { studio.drop_draft() }
}

fn Pen.has_set(self, written: Score, section: Section, site: Site, step: Step) -> Bool {
  match self {
    :mark => written.is_marked(section, site, step)
    :strike => written.is_struck(section, site, step)
  }
}

fn Pen.set(self, edit written: Score, section: Section, site: Site, step: Step, is_set: Bool) {
  match self {
    :mark => written.mark(section, site, step, is_set)
    :strike => written.strike(section, site, step, is_set)
  }
}

// The keys work on one step, with no stroke.
pub fn toggle(site: Site, step: Step) {
  (used, section) = (@pen, sheet.section)
  studio.change(
    it => used.set(
      edit it.score,
      section,
      site,
      step,
      not used.has_set(it.score, section, site, step),
    )
  )
  player.look_at(step)
  player.try_out()
}

// A stroke that begins on a step that the pen hasn't set sets all that it crosses, and any other
// clears them.
pub fn begin_marking(event: PointerEvent, site: Site, step: Step) {
  if event.button != 0 { return }
  is_set = @pen.has_set(studio.music.score, sheet.section, site, step)
  marking = Stroke.marking(@pen, sheet.pass(), site, step, not is_set)
  @touched_step = if may_scroll(event) { marking } else { none }
  if may_scroll(event) { return }
  begin(event.id, marking)
  mark_through(event, step)
}

// A touch that stops a scroll lifts just as a tap does, so only a click shows which it was. It goes
// to the step where it landed, though the grid may have turned since.
pub fn tap(event: PointerEvent, cells_crossed: Int) {
  marking = @touched_step.take() else return
  :marking(_, _, _, first, _) = marking else return
  begin(event.id, marking)

  // On a drawing tablet, a stylus drags and doesn't scroll.
  mark_through(event, if event.pen { first + cells_crossed } else { first })
  finish(event)
}

pub fn mark_through(event: PointerEvent, reached: Int) {
  some(:marking(used, pass, site, first, is_set)) = stroke_of(event) else return
  section = pass.place.section
  last = reached.clamp(0, studio.music.length(section).steps - 1)
  var written = copy studio.music.score
  for step in min(first, last)..=max(first, last) {
    used.set(edit written, section, site, step, is_set)
  }

  if written != studio.music.score { studio.change_draft(it => it.score = copy written) }
  if sheet.playhead is not none { player.look_at(last) }
}

pub fn pick_up_pen(chosen: Pen) { @pen = chosen }
pub fn pick_up(chosen: Tool) { @tool = chosen }

pub fn begin_laying(event: PointerEvent, nearest: Junction, far: Junction) {
  if event.button == 0 { begin(event.id, :laying(nearest, far)) }
}

pub fn lay_to(event: PointerEvent, reached: Junction) {
  some(:laying(last, _)) = stroke_of(event) else return
  if reached == last { return }
  lay(last, reached)
  @stroke = :laying(reached, reached)
}

fn lay(start: Junction, end: Junction) {
  studio.change_draft(it => it.mains.set_between(start, end, @tool.bore))
}

pub fn begin_sliding(event: PointerEvent) {
  if event.button != 0 { return }
  if may_scroll(event) { @touched_slider = (event.id, none) } else { begin(event.id, :sliding) }
}

pub fn finish_sliding(event: PointerEvent) {
  if @touched_slider.take() is some((_, some(tapped))) { slide_to(tapped) }
  finish(event)
}

// The keys move the slider with no stroke, and each press is kept at once.
pub fn slide_to(tempo: Tempo) {
  // The knob jumps to a finger as it lands, but only moves again if the finger is sliding it.
  if @touched_slider.take() is some((finger, landed_on)) {
    if landed_on is none {
      @touched_slider = (finger, tempo)
      return
    }

    begin(finger, :sliding)
  }

  if @stroke is some(:sliding) {
    studio.change_draft(it => it.tempo = tempo)
  } else {
    studio.change(it => it.tempo = tempo)
  }
}
