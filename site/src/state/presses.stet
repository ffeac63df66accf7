// When a press begins a stroke. A mouse's does at once. A finger or a stylus that lands may be
// about to scroll, so it changes nothing until it's known to be tapping or sliding.
import ../rules/mains { Junction }
import ../rules/piece { Tempo }
import ../rules/score { Site, Step }
import ./strokes { Marking }

// The knob jumps to a finger as it lands, but only moves again if the finger is sliding it.
type Landing = before_jump(finger: Int) | after_jump(finger: Int, tempo: Tempo)

// The fingers that are waiting. The grid and the slider can each have one at the same time.
var waiting_on_grid: Marking? = none
var waiting_on_slider: Landing? = none

pub fn may_scroll(event: PointerEvent) -> Bool { event.touch or event.pen }

// The browser cancels a touch that turns out to be a scroll, or is interrupted.
pub fn cancel(event: PointerEvent) {
  @waiting_on_grid = none
  @waiting_on_slider = none
  strokes.abandon(event)
}

// The pipes never scroll, so a finger there doesn't wait.
pub fn press_pipes(event: PointerEvent, nearest: Junction, far: Junction) {
  if event.button == 0 { strokes.begin(event.id, :laying(nearest, far)) }
}

pub fn press_cell(event: PointerEvent, site: Site, step: Step) {
  if event.button != 0 { return }
  marking = strokes.marking_from(site, step)
  if may_scroll(event) {
    @waiting_on_grid = marking
  } else {
    @waiting_on_grid = none
    strokes.begin(event.id, :marking(marking))
    strokes.mark_through(event, step)
  }
}

// A touch that stops a scroll lifts just as a tap does, so only a click shows which it was. It goes
// to the step where it landed, though the grid may have turned since.
pub fn click_cell(event: PointerEvent, cells_crossed: Int) {
  marking = @waiting_on_grid.take() else return
  strokes.begin(event.id, :marking(marking))

  // On a drawing tablet, a stylus drags and doesn't scroll.
  strokes.mark_through(event, marking.first + (if event.pen { cells_crossed } else { 0 }))
  strokes.finish(event)
}

pub fn press_slider(event: PointerEvent) {
  if event.button != 0 { return }
  if may_scroll(event) {
    @waiting_on_slider = :before_jump(event.id)
  } else {
    strokes.begin(event.id, :sliding)
  }
}

pub fn move_knob(tempo: Tempo) {
  match @waiting_on_slider.take() {
    some(:before_jump(finger)) => @waiting_on_slider = :after_jump(finger, tempo)
    some(:after_jump(finger, _)) => {
      strokes.begin(finger, :sliding)
      strokes.slide_to(tempo)
    }
    none => strokes.slide_to(tempo)
  }
}

// A finger that's still waiting as it lifts has tapped the slider.
pub fn release_slider(event: PointerEvent) {
  if @waiting_on_slider.take() is some(:after_jump(_, tapped)) { strokes.slide_to(tapped) }
  strokes.finish(event)
}
