import json
import test_tabs { css, open_blank_tab, open_tab }
import ./audio/speaker { Speaker }
import ./hands { agree_to_start_over, drag_through, go_to, is_marked, point_at_peg }
import ./listener { Listener }
import ./rules/piece { Piece }
import ./rules/shelf { Shelf }

with test_tabs, Speaker = Listener {}

test "each street keeps its edits, through a visit elsewhere and a reload" {
  tab = open_tab("/")
  tab.click("No. 2, step 3")
  go_to(tab, "The Last Drop")
  expect tab.is_disabled("Undo") and not is_marked(tab, "No. 2, step 3")
  tab.type("Tempo", "77")
  tab.reload()
  expect tab.is_visible("The Last Drop") and tab.is_visible("77 bpm")
  go_to(tab, "Swoon Street")
  expect is_marked(tab, "No. 2, step 3") and tab.is_visible("110 bpm")
}

test "a whole drag is one step to undo, and one that changes nothing is none" {
  tab = open_tab("/")
  drag_through(tab, [(0.0, 0.0), (3.0, 0.0)])
  expect tab.is_disabled("Undo")
  drag_through(tab, [(2.0, 1.0), (3.0, 1.0), (6.0, 1.0)])
  tab.click("Undo")
  expect tab.count(css(".pipe")) == 35 and tab.is_disabled("Undo")
  tab.click("Redo")
  expect tab.count(css(".pipe")) == 39
}

test "Start over can be undone" {
  tab = open_tab("/")
  expect tab.is_disabled("Start over")
  tab.click("No. 2, step 3")
  agree_to_start_over(tab)
  expect not is_marked(tab, "No. 2, step 3")
  tab.click("Undo")
  expect is_marked(tab, "No. 2, step 3")
}

test "a drag in one tab doesn't erase what another saves meanwhile" {
  set_time_limit(120s)
  (first, second) = (open_tab("/"), open_tab("/"))
  first.click("No. 2, step 1")
  point_at_peg(first, 2.0, 1.0)
  first.pointer_down()
  second.click("No. 2, step 3")
  point_at_peg(first, 5.0, 1.0)
  first.pointer_up()
  for tab in [first, second] {
    expect is_marked(tab, "No. 2, step 1") and is_marked(tab, "No. 2, step 3")
  }

  expect first.is_disabled("Undo")
}

test "the page still works if what was saved is damaged, or nothing more can be" {
  set_time_limit(120s)
  tab = open_tab("/")
  tab.store(
    each(:local, :unsent),
    "streets",
    `{"current":"swoon","edited":[["swoon",{"tempo":0}]]}`,
  )
  tab.reload()
  expect tab.is_visible("110 bpm")
  tab.set_storage_full(true)
  tab.click("No. 2, step 3")
  tab.click("No. 2, step 5")
  expect is_marked(tab, "No. 2, step 3") and is_marked(tab, "No. 2, step 5")
}

test "streets that an earlier version saved are kept, along with new edits" {
  var earlier = Shelf { current: :empty }
  earlier.edited[:empty] = Piece { tempo: 77 }
  earlier.edited[:waltz] = Piece { tempo: 88 }
  tab = open_blank_tab()
  tab.store(:local, "streets", json.encode(earlier))
  tab.visit("/")
  tab.type("Length", "32 steps")
  tab.reload()
  expect tab.is_visible("77 bpm") and tab.count(css(".ruler button")) == 32
  go_to(tab, "Water Tower Waltz")
  expect tab.is_visible("88 bpm")
}
