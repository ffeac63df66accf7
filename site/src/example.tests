// README.md's example runs as it's written.
import test_tabs { BrowserTab, css, open_tab, wait }
import ./audio/speaker { Speaker }
import ./hands { drag_through, turns }
import ./listener { Listener, chords_queued, rows_queued }

with test_tabs, Speaker = Listener {}

fn verdict(tab: BrowserTab) -> Text { tab.texts(css(".verdict")).join("") }

test "a hydrant starves the second whistle, and a wide main rescues it" {
  set_time_limit(120s)
  tab = open_tab(turns)
  expect tab.is_visible("A Friend's Street") and tab.is_visible("60 bpm")
  expect tab.texts(css(".lane-name")) == ["Step", "No. 1 C5", "No. 2 E5", "Hydrant C"]
  tab.click("Play")
  wait(8s)
  tab.click("Pause")
  expect rows_queued(0).starts_with("11....22....CC.." + "1")

  tab.click("Hydrant C, step 7")
  expect verdict(tab) == "No. 2 is starved. Hydrant C is drawing the most water, 8.6 L."
  expect tab.count(css("#cell-4-6 .starved")) == 1
  tones = chords_queued().flat_map(chord => chord.tones.filter(it => it.site == 4))
  (steady, starved) = (tones[0], tones[tones.size - 1])
  expect starved.cents < steady.cents - 25

  tab.click("Wide main")
  drag_through(tab, [(0.0, 0.0), (5.0, 0.0)])
  expect verdict(tab) == "Every note has the pressure that it needs."
  expect tab.count(css(".ribbon.starved")) == 0
}
