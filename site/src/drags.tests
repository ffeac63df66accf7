// However a drag ends, it's over.
import test_tabs { BrowserTab, css, open_tab }
import ./audio/speaker { Speaker }
import ./hands { point_at_peg }
import ./listener { Listener }

with test_tabs, Speaker = Listener {}

// A slider that's put back where it was sends no `change`.
fn slide_there_and_back(tab: BrowserTab) {
  tab.point_at("Tempo", 43.0, 8.0)
  tab.pointer_down()
  for x in [80.0, 43.0] { tab.point_at("Tempo", x, 8.0) }
  tab.pointer_up()
}

test "a drag that was abandoned doesn't come back once the tempo has been tried" {
  tab = open_tab("/")
  tab.click("Dig up")
  point_at_peg(tab, 2.0, 0.0)
  tab.pointer_down()
  tab.press("escape")
  tab.pointer_up()
  slide_there_and_back(tab)
  expect tab.is_visible("110 bpm")
  point_at_peg(tab, 16.0, 0.0)
  expect tab.count(css(".pipe")) == 35
}
