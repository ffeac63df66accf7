// Scrolls the grid sideways to keep the playhead in sight, unless the arranger is busy with it.
import browser
import page
import ../state/player
import ../state/sheet

const patience = 3s

var pointers = Set<Int>()

// A finger that begins to scroll has its pointer canceled, and only its touch says when it lifts.
var fingers = Map<Int, Element>()

live is_busy = not @pointers.is_empty() or not @fingers.is_empty() or hold_off.running

var scroller: HTMLElement? = none

// How far the grid was scrolled when it was last looked at, or moved from here.
var last_left = 0.0

action hold_off() {
  restart if running

  await sleep(patience)
}

task follow_the_playhead {
  run while player.is_playing and not @is_busy
  restart on sheet.playhead, sheet.beats.size

  await next_draw()
  box = @scroller else return

  // The browser may not have reported the arranger's scroll yet.
  if not notice_scrolling(box) { bring_into_sight(box) }
}

// The grid turns as a page does, so that it's mostly still, and shows the steps that are to come.
fn bring_into_sight(box: HTMLElement) {
  playhead = page.rect(".playhead") else return
  heads = page.rect(".lane-head") else return
  (left, right) = (heads.x + heads.width, box.get_bounding_client_rect().right)

  // A scroll is rounded to a whole pixel.
  if playhead.x > left - 1.0 and playhead.x + playhead.width < right + 1.0 { return }
  box.scroll_left = box.scroll_left + playhead.x - left
  @last_left = box.scroll_left
}

// Returns whether the arranger has scrolled the grid. The browser also pulls it back when it turns
// to a shorter section, and that doesn't count.
fn notice_scrolling(box: HTMLElement) -> Bool {
  before = replace(edit @last_left, box.scroll_left)

  // Each of these widths has been rounded.
  is_at_end = @last_left > F64(box.scroll_width - box.client_width) - 2.0
  is_by_hand = @last_left > before or (@last_left < before and not is_at_end)
  if is_by_hand { hold_off() }
  is_by_hand
}

fn lift_pointer(id: Int) {
  if @pointers.swap_remove(id) { hold_off() }
}

fn put_down_fingers(event: TouchEvent) {
  for touch in event.target_touches {
    @fingers[touch.identifier] = touch.target.as<Element>() else continue
  }
}

fn lift_fingers(event: TouchEvent) {
  for touch in event.changed_touches { _ = @fingers.swap_remove(touch.identifier) }
  hold_off()
}

// A touch ends on the element where it began, which may have left the grid by then.
task watch_fingers {
  restart on @fingers.keys()

  for _, touched in @fingers {
    touched.on_touchend(event => lift_fingers(event), passive: true)
    touched.on_touchcancel(event => lift_fingers(event), passive: true)
  }
}

fn watch(box: HTMLElement) {
  @scroller = box
  box.on_wheel(_ => hold_off(), passive: true)
  box.on_touchstart(event => put_down_fingers(event), passive: true)
  document.on_pointerup(event => lift_pointer(event.pointer_id))
  document.on_pointercancel(event => lift_pointer(event.pointer_id))

  // A press that opens a menu is never reported as over.
  document.on_pointermove(event => if event.buttons == 0 { lift_pointer(event.pointer_id) })
}

pub view GridScroller(children: view()) {
  <div
    class="grid-scroller"
    on.mount={watch(element)}
    on.scroll={_ = notice_scrolling(@scroller else return)}
    on.pointerdown={_ = @pointers.add(event.id)}
    on.keydown={hold_off()}
    on.keyup={hold_off()}
  >
    children()
  </div>
}
