// The strip's figures, and the water that a place has when it's picked.
import test_tabs { css, open_tab, wait }
import ./audio/speaker { Speaker }
import ./hands { add_place, figures, liters, open_piece, order, point_at_peg }
import ./listener { Listener }
import ./rules/samples { twinkle }

with test_tabs, Speaker = Listener {}

test "the strip shows trouble before it comes, and the grid shows where" {
  set_time_limit(120s)
  tab = open_piece(twinkle())
  expect figures(tab) == [
    "60.0 L 0 starved, 0 dry",
    "37.3 L 0 starved, 0 dry",
    "26.2 L 0 starved, 0 dry",
    "15.3 L 1 starved, 4 dry",
  ]
  tab.click("Pick place 4, Verse")
  expect tab.is_visible("Step 1") and tab.count(css("#cell-6-22 .starved")) == 1
  for cell in ["4-24", "4-26", "2-28", "2-29"] { expect tab.count(css("#cell-{cell} .dry")) == 1 }
  expect tab.texts(css(".count")) == ["11 steady", "1 starved", "4 dry"]
  tab.click("Pick place 1, Verse")
  expect tab.texts(css(".count")) == ["16 steady", "0 starved", "0 dry"]
}

test "an older link is a song of one Verse, and an empty Bridge refills its tank" {
  set_time_limit(120s)
  tab = open_tab(
    "/#tune=AW4BCBAJAAwYJDA8SFRgbHiEkJyotAIBOf__AAADAQBJSQAABAE8__8AAAYBQP__AAAIAEUDQAAACgBICCAAAAwASoAIAAAOAEwwBAAAEAJPAAMAAA"
  )
  expect order(tab) == "[Verse]" and figures(tab) == ["60.0 L 13 starved, 0 dry"]
  add_place(tab, "Verse")
  expect figures(tab)[1] == "3.5 L 23 starved, 0 dry"
  add_place(tab, "Bridge")
  tab.focus("Move place 3, Bridge")
  for key in ["enter", "left", "enter"] { tab.press(key) }
  expect figures(tab)[1..] == ["3.5 L 0 starved, 0 dry", "56.3 L 14 starved, 0 dry"]
}

test "a place that's been picked follows an edit to those before it" {
  tab = open_piece(twinkle())
  tab.click("Pick place 4, Verse")
  tab.click("Remove place 2, Chorus")
  expect tab.texts(css(".count.dry")) == ["0 dry"] and liters(tab) == "60.0 37.3 26.2"
  tab.type("Rooftop tank", "No rooftop tank")
  expect figures(tab)[1] == "no tank 0 starved, 8 dry"
}

test "the next round's strip begins with what this one left, and so does a place that's picked" {
  set_time_limit(120s)
  tab = open_piece(twinkle())
  tab.click("Pick place 4, Verse")
  tab.click("Look at step 32")
  tab.click("Play")
  expect liters(tab) == "60.0 37.3 26.2 15.3"
  wait(300ms)
  tab.click("Pick place 2, Chorus")
  expect liters(tab) == "0.0 0.0 0.0 0.0" and tab.texts(css(".count.dry")) == ["8 dry"]
  tab.click("Rewind")
  expect liters(tab) == "60.0 37.3 26.2 15.3"
}

test "the strip and a picked place catch up in the middle of a drag" {
  set_time_limit(120s)
  tab = open_piece(twinkle())
  tab.click("Pick place 4, Verse")
  point_at_peg(tab, 1.0, 0.0)
  tab.pointer_down()
  point_at_peg(tab, 2.0, 0.0)
  during = figures(tab)
  tab.pointer_up()
  expect figures(tab) == during and during[3].ends_with(" 0 starved, 0 dry")
}
