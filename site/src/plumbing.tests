import test_tabs { css, open_tab, wait }
import ./audio/speaker { Speaker }
import ./hands { drag_through, gauge }
import ./listener { Listener }

with test_tabs, Speaker = Listener {}

test "a drag lays pipe through every peg on its way, and it's dry until it's joined up" {
  tab = open_tab("/")
  drag_through(tab, [(12.0, 2.0), (17.0, 2.0), (17.0, 1.0)])
  expect tab.count(css(".pipe:not(.wet)")) == 6
  drag_through(tab, [(16.4, 1.0)])
  expect tab.count(css(".pipe:not(.wet)")) == 0 and tab.count(css("#pipe-49-52")) == 1
}

test "widening the pipe to the hydrant rescues the chord" {
  tab = open_tab("/")
  expect gauge(tab, 8) == "43%"
  tab.click("Wide main")
  drag_through(tab, [(0.0, 0.0), (3.0, 0.0)])
  expect gauge(tab, 8) == "83%" and tab.count(css(".ribbon.starved")) == 0
  expect tab.count(css(".pipe")) == 35
}

test "digging up one pipe silences the whistles beyond it" {
  set_time_limit(120s)
  tab = open_tab("/")
  tab.click("Dig up")
  drag_through(tab, [(5.4, 0.1)])
  expect gauge(tab, 6) == "dry" and gauge(tab, 8) == "dry"
  expect tab.texts(css(".mood-parched .tuning")) == ["C4", "E4"]
  expect tab.count(css(".ribbon.dry")) == 60
  tab.click("Play")
  wait(3s)
  sites = Set.of(Speaker.play.calls.flat_map(call => call.args.chord.tones.map(it => it.site)))
  expect sites.has(2) and not sites.has(6) and not sites.has(8)
}

test "bubbles run the way that the water does" {
  tab = open_tab("/")
  tab.click("Look at step 2")
  expect tab.attribute(css("#pipe-0-1 .bubbles"), "d") == "M54 50L54 100"
  expect tab.attribute(css("#pipe-31-32 .bubbles"), "d") == "M674 150L674 100"
  tab.click("Look at step 32")
  expect tab.count(css(".bubbles")) == 0
}

test "a second finger doesn't draw a pipe across to the first" {
  tab = open_tab("/")
  ground = css("svg.underground")
  tab.finger_down(ground, 178.0, 100.0)
  tab.finger_down(ground, 860.0, 150.0, finger: 2)
  tab.finger_move(ground, 240.0, 100.0)
  tab.finger_up()
  tab.finger_move(ground, 922.0, 150.0, finger: 2)
  tab.finger_up(finger: 2)
  expect tab.count(css(".pipe")) == 36 and tab.count(css("#pipe-41-44")) == 1
}

test "the arrow keys lay pipe while Shift is held, and stop at the edge" {
  tab = open_tab("/")
  tab.focus(css("svg.underground"))
  for key in ["shift+left", "down", "right", "shift+right"] { tab.press(key) }
  expect tab.count(css(".pipe")) == 36 and tab.count(css("#pipe-4-7")) == 1
}
