// The drag that's under way. A second pointer that goes down ends the first one's stroke.
import ../rules/mains { Bore, Junction }
import ../rules/piece { Tempo }
import ../rules/score { Site, Step }
import ./player
import ./studio

pub table Tool | label: Str    | bore: Bore? {
  narrow       | "Narrow pipe" | :narrow
  wide         | "Wide main"   | :wide
  dig          | "Dig up"      | none
}

// If a laying stroke ends without reaching another junction, it was a click, and works on the
// trench from `last` to `clicked`.
type Stroke =
  | marking(site: Site, first: Step, is_open: Bool)
  | laying(last: Junction, clicked: Junction)
  | sliding

pub var tool = Tool.narrow

var stroke: Stroke? = none
var pointer = 0

fn begin(event: PointerEvent, begun: Stroke) {
  studio.begin_draft()
  @stroke = begun
  @pointer = event.id
}

// A stroke is over once its draft has gone, as it does on Escape or Undo. Only a stroke leaves a
// draft open, so any that's there is this one's.
fn stroke_of(event: PointerEvent) -> Stroke? {
  if event.id == @pointer and studio.has_draft { @stroke } else { none }
}

// Forgets this pointer's stroke, and returns it unless it was already over.
fn lift(event: PointerEvent) -> Stroke? {
  lifted = stroke_of(event)
  if event.id == @pointer { @stroke = none }
  lifted
}

pub fn finish(event: PointerEvent) {
  finished = lift(event) else return
  if finished is :laying(last, clicked) { lay(last, clicked) }
  studio.keep_draft()
  if finished != :sliding { player.try_out() }
}

// The browser cancels a touch that turns out to be a scroll, and that shouldn't leave a mark.
pub fn cancel(event: PointerEvent) {
  if lift(event) is not none { studio.drop_draft() }
}

// A stroke that begins on an empty step marks all that it crosses, and any other clears them.
pub fn begin_marking(event: PointerEvent, site: Site, step: Step) {
  if event.button != 0 { return }
  begin(event, :marking(site, step, not studio.music.score.is_marked(:verse, site, step)))
  mark_through(event, step)
}

pub fn mark_through(event: PointerEvent, reached: Int) {
  some(:marking(site, first, is_open)) = stroke_of(event) else return
  last = reached.clamp(0, studio.music.length(:verse).steps - 1)
  for step in min(first, last)..=max(first, last) {
    if studio.music.score.is_marked(:verse, site, step) != is_open {
      studio.change_draft(it => it.score.mark(:verse, site, step, is_open))
    }
  }

  player.look_at(last)
}

pub fn pick_up(chosen: Tool) { @tool = chosen }

pub fn begin_laying(event: PointerEvent, nearest: Junction, far: Junction) {
  if event.button == 0 { begin(event, :laying(nearest, far)) }
}

pub fn lay_to(event: PointerEvent, reached: Junction) {
  some(:laying(last, _)) = stroke_of(event) else return
  if reached == last { return }
  lay(last, reached)
  @stroke = :laying(reached, reached)
}

fn lay(start: Junction, end: Junction) {
  studio.change_draft(it => it.mains.set_between(start, end, @tool.bore))
}

pub fn begin_sliding(event: PointerEvent) {
  if event.button == 0 { begin(event, :sliding) }
}

// The keys move the slider with no stroke, and each press is kept at once.
pub fn slide_to(tempo: Tempo) {
  if @stroke is some(:sliding) {
    studio.change_draft(it => it.tempo = tempo)
  } else {
    studio.change(it => it.tempo = tempo)
  }
}
