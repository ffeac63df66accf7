// What the browser keeps from one visit to the next.
import json
import test_tabs { css, open_blank_tab, open_tab }
import ./audio/speaker { Speaker }
import ./hands { go_to, is_marked }
import ./listener { Listener }
import ./rules/piece { Piece }
import ./rules/shelf { Shelf }

with test_tabs, Speaker = Listener {}

test "each street keeps its edits, through a visit elsewhere and a reload" {
  tab = open_tab("/")
  tab.click("No. 2, step 3")
  go_to(tab, "The Last Drop")
  expect tab.is_disabled("Undo") and not is_marked(tab, "No. 2, step 3")
  tab.type("Tempo", "77")
  tab.reload()
  expect tab.is_visible("The Last Drop") and tab.is_visible("77 bpm")
  go_to(tab, "Swoon Street")
  expect is_marked(tab, "No. 2, step 3") and tab.is_visible("110 bpm")
}

test "streets that an earlier version saved are kept, along with new edits" {
  var earlier = Shelf { current: :empty }
  earlier.edited[:empty] = Piece { tempo: 77 }
  earlier.edited[:waltz] = Piece { tempo: 88 }
  tab = open_blank_tab()
  tab.store(:local, "streets", json.encode(earlier))
  tab.visit("/")
  tab.type("Length", "32 steps")
  tab.reload()
  expect tab.is_visible("77 bpm") and tab.count(css(".ruler button")) == 32
  go_to(tab, "Water Tower Waltz")
  expect tab.is_visible("88 bpm")
}
