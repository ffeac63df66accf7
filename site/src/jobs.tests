// Each job can be done, and the obvious ways round it don't count.
import test_tabs { BrowserTab, css, open_tab }
import ./audio/speaker { Speaker }
import ./hands { drag_through, go_to }
import ./listener { Listener }

with test_tabs, Speaker = Listener {}

const thanks = "Job done! The street thanks you."

fn to_do(tab: BrowserTab) -> List<Text> { tab.texts(css(".checklist li:not(.met) .goal")) }

test "the dry end needs its pipe, and one wide length near the pump" {
  set_time_limit(120s)
  tab = open_tab("/")
  for _ in 0..5 { tab.click("Next street") }
  drag_through(tab, [(10.0, 0.0), (16.0, 0.0)])
  tab.click("Wide main")
  drag_through(tab, [(9.0, 0.0), (10.0, 0.0)])
  expect to_do(tab) == ["No note is starved or dry"]
  drag_through(tab, [(0.0, 0.0), (1.0, 0.0)])
  expect to_do(tab) == ["Spend at most 18 coins (now 20)"] and not tab.is_visible(thanks)
  tab.click("Narrow pipe")
  drag_through(tab, [(9.0, 0.0), (10.0, 0.0)])
  expect tab.is_visible(thanks)

  tab.click("No. 1, step 1")
  expect to_do(tab) == ["Leave the tune as it's written"]
  tab.click("No. 1, step 1")
  expect tab.is_visible(thanks)
}

test "the wobble is kept by giving the melody a pipe of its own" {
  set_time_limit(120s)
  tab = open_tab("/")
  go_to(tab, "Job 2: Keep the Wobble")
  tab.click("Wide main")
  drag_through(tab, [(0.0, 0.0), (4.0, 0.0)])
  expect to_do(tab) == ["The chord starves just when the hydrant opens"]
  tab.click("Undo")

  // A tank by itself gets through the first round, but not through all eight.
  tab.click("Dig up")
  drag_through(tab, [(6.0, 0.0), (8.0, 0.0)])
  tab.type("Rooftop tank", "Tank on No. 6")
  expect tab.texts(css(".count.dry")) == ["0 dry"]
  expect to_do(tab) == ["The melody is steady, from No. 4 on"]
  tab.click("Undo")

  tab.click("Narrow pipe")
  drag_through(tab, [(0.0, 0.0), (0.0, 1.0), (8.0, 1.0), (8.0, 0.0)])
  expect tab.is_visible(thanks)
}

test "the fire drill needs a tank on the right roof, and its hydrants left on" {
  set_time_limit(120s)
  tab = open_tab("/")
  go_to(tab, "Job 3: Fire Drill")
  drag_through(tab, [(0.0, 0.0), (3.0, 0.0)])
  expect to_do(tab) == ["No note is starved or dry", "Each hydrant gets at least 17.0 L"]
  tab.click("Undo")
  tab.type("Rooftop tank", "Tank on No. 6")
  expect to_do(tab) == ["No note is starved or dry"]
  tab.type("Rooftop tank", "Tank on No. 2")
  expect tab.is_visible(thanks) and tab.is_visible("Spend at most 23 coins (now 23)")
}

test "a mark that's hidden past the end of its section doesn't spoil a job" {
  tab = open_tab("/")
  go_to(tab, "Job 3: Fire Drill")
  tab.type("Rooftop tank", "Tank on No. 2")
  tab.type("Length", "32 steps")
  tab.press_in("No. 2, step 30", "enter")
  tab.type("Length", "24 steps, waltz")
  expect to_do(tab) == [] and tab.is_visible(thanks)
}
