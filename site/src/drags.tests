// However a drag ends, it's over.
import test_tabs { BrowserTab, css, open_tab }
import ./audio/speaker { Speaker }
import ./hands { drag_through, is_marked, marks, playhead, point_at_peg }
import ./listener { Listener }

with test_tabs, Speaker = Listener {}

// A slider that's put back where it was sends no `change`.
fn slide_there_and_back(tab: BrowserTab) {
  tab.point_at("Tempo", 43.0, 8.0)
  tab.pointer_down()
  for x in [80.0, 43.0] { tab.point_at("Tempo", x, 8.0) }
  tab.pointer_up()
}

// A drag from `from` to `to` changes the piece, and going on to `beyond` would change it more.
data Drag { target: Text, y: F64, from: F64, to: F64, beyond: F64 }

fn along_pegs() -> Drag {
  Drag { target: css("svg.underground"), y: 100.0, from: 178.0, to: 302.0, beyond: 426.0 }
}

fn along_row() -> Drag {
  Drag { target: "No. 2, step 4", y: 10.0, from: 10.0, to: 60.0, beyond: 110.0 }
}

fn along_tempo() -> Drag {
  Drag { target: "Tempo", y: 8.0, from: 43.0, to: 70.0, beyond: 90.0 }
}

fn drags() -> List<Drag> { [along_pegs(), along_row(), along_tempo()] }

// The number of pipes and of marks, and the tempo's label and knob.
type Snapshot = (Int, Int, List<Text>, Text)

fn shown(tab: BrowserTab) -> Snapshot {
  (
    tab.count(css(".pipe")),
    tab.count(css(".cell[aria-pressed=true]")),
    tab.texts(css(".tempo")),
    tab.value("Tempo"),
  )
}

fn begin(tab: BrowserTab, drag: Drag) {
  tab.point_at(drag.target, drag.from, drag.y)
  tab.pointer_down()
  tab.point_at(drag.target, drag.to, drag.y)
}

fn expect_for_good(tab: BrowserTab, before: Snapshot) {
  expect shown(tab) == before

  // None of this asks for a change.
  slide_there_and_back(tab)
  point_at_peg(tab, 16.0, 2.0)
  tab.hover("No. 2, step 9")
  expect shown(tab) == before
}

test "any drag that's finished is saved, and is one step to undo" {
  set_time_limit(120s)
  tab = open_tab("/")
  for drag in drags() {
    before = shown(tab)
    begin(tab, drag)
    tab.point_at(drag.target, drag.beyond, drag.y)
    tab.pointer_up()
    after = shown(tab)
    tab.click("Undo")
    expect shown(tab) == before and after != before
    tab.click("Redo")
    tab.reload()
    expect shown(tab) == after
  }
}

test "a whole drag is one step to undo, and one that changes nothing is none" {
  tab = open_tab("/")
  drag_through(tab, [(0.0, 0.0), (3.0, 0.0)])
  expect tab.is_disabled("Undo")
  drag_through(tab, [(2.0, 1.0), (3.0, 1.0), (6.0, 1.0)])
  tab.click("Undo")
  expect tab.count(css(".pipe")) == 35 and tab.is_disabled("Undo")
  tab.click("Redo")
  expect tab.count(css(".pipe")) == 39
}

test "any drag that's abandoned by a key leaves the piece as it was for good" {
  set_time_limit(120s)
  tab = open_tab("/")
  (before, key) = (shown(tab), each("escape", "ctrl+z"))
  for drag in drags() {
    begin(tab, drag)
    expect shown(tab) != before
    tab.press(key)
    tab.point_at(drag.target, drag.beyond, drag.y)
    tab.pointer_up()
    expect_for_good(tab, before)
  }
}

test "a finger's drag that's interrupted leaves the piece as it was for good" {
  set_time_limit(120s)
  tab = open_tab("/")
  before = shown(tab)
  for drag in [along_pegs(), along_tempo()] {
    tab.finger_down(drag.target, drag.from, drag.y)
    tab.finger_move(drag.target, drag.to, drag.y)
    expect shown(tab) != before
    tab.cancel_touch()
    expect_for_good(tab, before)
  }
}

// A finger doesn't drag on the grid. It scrolls, or taps.
test "a touch that's interrupted leaves no mark" {
  set_time_limit(120s)
  tab = open_tab("/")
  before = shown(tab)
  tab.finger_down("No. 2, step 4", 10.0, 10.0)
  expect shown(tab) == before and marks(tab, 4) == "........"
  tab.cancel_touch()
  expect marks(tab, 4) == "........"
  expect_for_good(tab, before)
  tab.tap("No. 2, step 2")
  expect marks(tab, 4) == ".x......"
}

test "Escape or Undo in the middle of a drag ends it, and lays nothing" {
  tab = open_tab("/")
  point_at_peg(tab, 2.0, 1.0)
  tab.pointer_down()
  point_at_peg(tab, 4.0, 1.0)
  expect tab.count(css(".pipe")) == 37
  tab.press(each("escape", "ctrl+z"))
  point_at_peg(tab, 6.0, 1.0)
  tab.pointer_up()
  expect tab.count(css(".pipe")) == 35
}

test "a drag on the grid that's abandoned doesn't go on moving the playhead, or sound" {
  tab = open_tab("/")
  tab.point_at("No. 2, step 4", 10.0, 10.0)
  tab.pointer_down()
  tab.press("escape")
  tab.point_at("No. 2, step 4", 90.0, 10.0)
  tab.pointer_up()
  expect not is_marked(tab, "No. 2, step 4") and Speaker.play.calls.is_empty()
  expect playhead(tab) == "4"
}

test "a drag that was abandoned doesn't come back once the tempo has been tried" {
  tab = open_tab("/")
  tab.click("Dig up")
  point_at_peg(tab, 2.0, 0.0)
  tab.pointer_down()
  tab.press("escape")
  tab.pointer_up()
  slide_there_and_back(tab)
  expect tab.is_visible("110 bpm")
  point_at_peg(tab, 16.0, 0.0)
  expect tab.count(css(".pipe")) == 35
}
