import test_tabs { BrowserTab, css, open_tab }
import ./hands { marks, playhead, turns }

with test_tabs

test "a click marks a step, and another clears it" {
  tab = open_tab("/")
  tab.click("No. 2, step 3")
  expect marks(tab, 4) == "..x....." and tab.count(css("#site-4 .puff")) == 3
  tab.click("No. 2, step 3")
  expect marks(tab, 4) == "........" and tab.count(css("#site-4 .puff")) == 0
  tab.right_click("No. 2, step 3")
  expect marks(tab, 4) == "........"
}

test "a drag marks every step that it crosses, and stops at the end of the row" {
  tab = open_tab("/")
  tab.point_at("No. 2, step 4", 10.0, 10.0)
  tab.pointer_down()
  tab.point_at("No. 2, step 4", -150.0, 40.0)
  tab.pointer_up()
  tab.hover("No. 2, step 7")
  expect marks(tab, 4) == "xxxx...." and marks(tab, 6) == "xxxxxxxx"
}

fn drag_along_row(tab: BrowserTab, steps: [Int]) {
  for at, step in steps {
    tab.point_at("No. 2, step {step}", 10.0, 10.0)
    if at == 0 { tab.pointer_down() }
  }

  tab.pointer_up()
}

test "a drag keeps the marks that it turns back over, and one from a mark clears" {
  tab = open_tab(turns)
  drag_along_row(tab, [3, 5, 4])
  expect marks(tab, 4) == "..xxx.xx" and playhead(tab) == "4"
  drag_along_row(tab, [4, 7])
  expect marks(tab, 4) == "..x....x" and playhead(tab) == "7"
  tab.press("ctrl+z")
  expect marks(tab, 4) == "..xxx.xx"
  tab.press("ctrl+shift+z")
  expect marks(tab, 4) == "..x....x" and tab.count(css(".paint-4 .ribbon")) == 2
}

test "a starved note droops and names the hydrant, until the hydrant is shut" {
  tab = open_tab("/")
  expect tab.attribute("No. 4, step 1", "data-tip")
    == "Starved at 43%. Hydrant B is drawing the most water, 8.2 L."
  expect tab.count(css("#cell-8-0 .starved")) == 1
  expect tab.bounding_box(css("#cell-8-4 path")).y > tab.bounding_box(css("#cell-8-2 path")).y + 3.0
  tab.click("Hydrant B, step 1")
  expect tab.attribute("No. 4, step 1", "data-tip") is none
  expect tab.count(css("#cell-8-0 .starved")) == 0
}

test "the arrow keys cross the grid, and Enter marks a step once" {
  tab = open_tab("/")
  tab.focus("No. 1, step 1")
  for key in ["up", "up", "left", "down", "down", "down", "right", "enter"] { tab.press(key) }
  expect tab.is_focused("No. 2, step 2") and marks(tab, 4) == ".x......"
  tab.click(css(".paint-4 .lane-name"))
  tab.click("Remove")
  expect tab.count(css(".cell[tabindex='0']")) == 1
}

test "the playhead lies over the step that's showing" {
  tab = open_tab("/")
  tab.click("Look at step 21")
  expect (tab.bounding_box(css(".playhead")).x - tab.bounding_box("No. 1, step 21").x).abs() < 1.0
}
