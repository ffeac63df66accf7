// However a drag ends, it's over.
import test_tabs { BrowserTab, css, open_tab }
import ./audio/speaker { Speaker }
import ./hands { point_at_peg }
import ./listener { Listener }

with test_tabs, Speaker = Listener {}

// A slider that's put back where it was sends no `change`.
fn slide_there_and_back(tab: BrowserTab) {
  tab.point_at("Tempo", 43.0, 8.0)
  tab.pointer_down()
  for x in [80.0, 43.0] { tab.point_at("Tempo", x, 8.0) }
  tab.pointer_up()
}

test "a drag that was abandoned doesn't come back once the tempo has been tried" {
  tab = open_tab("/")
  tab.click("Dig up")
  point_at_peg(tab, 2.0, 0.0)
  tab.pointer_down()
  tab.press("escape")
  tab.pointer_up()
  slide_there_and_back(tab)
  expect tab.is_visible("110 bpm")
  point_at_peg(tab, 16.0, 0.0)
  expect tab.count(css(".pipe")) == 35
}

// A drag from `from` to `to` changes the piece, and going on to `beyond` would change it more.
data Drag { target: Text, y: F64, from: F64, to: F64, beyond: F64 }

fn drags() -> List<Drag> {
  [
    Drag { target: css("svg.underground"), y: 100.0, from: 178.0, to: 302.0, beyond: 426.0 },
    Drag { target: "No. 2, step 4", y: 10.0, from: 10.0, to: 60.0, beyond: 110.0 },
    Drag { target: "Tempo", y: 8.0, from: 43.0, to: 70.0, beyond: 90.0 },
  ]
}

fn shown(tab: BrowserTab) -> (Int, Int, List<Text>, Text) {
  (
    tab.count(css(".pipe")),
    tab.count(css(".cell[aria-pressed=true]")),
    tab.texts(css(".tempo")),
    tab.value("Tempo"),
  )
}

fn begin(tab: BrowserTab, drag: Drag) {
  tab.point_at(drag.target, drag.from, drag.y)
  tab.pointer_down()
  tab.point_at(drag.target, drag.to, drag.y)
}

// None of this asks for a change.
fn fidget(tab: BrowserTab) {
  slide_there_and_back(tab)
  point_at_peg(tab, 16.0, 2.0)
  tab.hover("No. 2, step 9")
}

test "any drag that's abandoned, in any way, leaves the piece as it was for good" {
  set_time_limit(120s)
  tab = open_tab("/")
  (before, ending) = (shown(tab), each("escape", "ctrl+z", "interruption"))
  for drag in drags() {
    if ending == "interruption" {
      tab.finger_down(drag.target, drag.from, drag.y)

      // A finger doesn't drag on the grid. It scrolls, or taps.
      is_on_grid = drag.target == "No. 2, step 4"
      if not is_on_grid { tab.finger_move(drag.target, drag.to, drag.y) }
      expect (shown(tab) == before) == is_on_grid
      tab.cancel_touch()
    } else {
      begin(tab, drag)
      expect shown(tab) != before
      tab.press(ending)
      tab.point_at(drag.target, drag.beyond, drag.y)
      tab.pointer_up()
    }

    expect shown(tab) == before
    fidget(tab)
    expect shown(tab) == before
  }
}

test "any drag that's finished is saved, and is one step to undo" {
  set_time_limit(120s)
  tab = open_tab("/")
  for drag in drags() {
    before = shown(tab)
    begin(tab, drag)
    tab.point_at(drag.target, drag.beyond, drag.y)
    tab.pointer_up()
    after = shown(tab)
    tab.click("Undo")
    expect shown(tab) == before and after != before
    tab.click("Redo")
    tab.reload()
    expect shown(tab) == after
  }
}
