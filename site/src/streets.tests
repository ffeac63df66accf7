// Each street does what its card says that it does.
import test_tabs { BrowserTab, css, open_tab, wait }
import ./audio/speaker { Speaker }
import ./hands { drag_through, figures, go_to, liters, order, turns }
import ./listener { Listener }
import ./rules/beat
import ./rules/network { TankLevel, tank_capacity }
import ./rules/tally { Tally }
import ./rules/tunes

with test_tabs, Speaker = Listener {}

fn starved_at_far_end(tab: BrowserTab) -> Int {
  [10, 12, 14, 16].sum(site => tab.count(css(".paint-{site} .ribbon.starved")))
}

test "a hydrant among the far houses starves the melody of Swoon Street" {
  tab = open_tab("/")
  expect starved_at_far_end(tab) == 0
  for target in ["Add Hydrant H", "Wide open", "Hydrant H, step 4"] { tab.click(target) }
  expect starved_at_far_end(tab) == 1
}

test "the waltz's tank keeps up, pass after pass" {
  var level: TankLevel = tank_capacity
  for _ in 0..30 {
    beats = beat.play_pass(tunes.water_tower_waltz(), :verse, level)
    expect Tally.of(beats, site => site >= 8) == Tally { steady: 22 }
    level = beats[23].tank_after
  }
}

test "the waltz's melody needs its tank, or else a loop" {
  set_time_limit(120s)
  tab = open_tab("/")
  go_to(tab, "Water Tower Waltz")
  expect starved_at_far_end(tab) == 0
  tab.type("Rooftop tank", "No rooftop tank")
  expect starved_at_far_end(tab) == 4
  tab.click("Wide main")
  drag_through(tab, [(0.0, 0.0), (0.0, 1.0), (16.0, 1.0), (16.0, 0.0)])
  expect starved_at_far_end(tab) == 0
}

test "the lullaby runs dry, and comes back when the gap is mended" {
  set_time_limit(120s)
  tab = open_tab("/")
  go_to(tab, "The Last Drop")
  tab.click("Play")
  wait(33s)
  expect tab.texts(css(".count")) == ["0 steady", "0 starved", "16 dry"]
  drag_through(tab, [(1.0, 0.0), (2.0, 0.0)])
  expect tab.texts(css(".count")) == ["16 steady", "0 starved", "0 dry"]
}

test "a dry tank fills a step at a time when the gap is mended, and not all at once" {
  set_time_limit(120s)
  tab = open_tab("/")
  go_to(tab, "The Last Drop")
  tab.click("Play")
  wait(30_850ms)
  expect tab.is_visible("Step 28") and tab.is_visible("The tank holds 0.0 L of 60.0 L.")
  tab.focus(css("svg.underground"))
  for key in ["right", "shift+right"] { tab.press(key) }

  // The pipe is drawn at once, but steps 28 to 30 have gone to the speaker without it.
  expect tab.count(css("#pipe-3-6")) == 1
  for step in 28..=30 {
    expect tab.is_visible("Step {step}") and tab.is_visible("The tank holds 0.0 L of 60.0 L.")
    wait(250ms)
  }

  // In a rest, 18% of the pressure drives √(0.18 / 0.0122) liters through the pump, pipes and tank.
  expect tab.texts(css(".tank-level")) == ["The tank holds 3.8 L of 60.0 L."]
}

test "Joy Street's tank runs low in each Chorus, and needs its Bridges to fill" {
  set_time_limit(120s)
  tab = open_tab("/")
  go_to(tab, "Joy Street")
  expect order(tab) == "[Verse] Chorus Bridge Chorus Bridge Ending"
  expect liters(tab) == "60.0 37.0 5.8 60.0 11.2 60.0"
  expect tab.count(css("#cell-12-2 .strike")) == 1 and figures(tab)[3] == "60.0 L 2 starved, 0 dry"
  tab.click("Remove place 3, Bridge")
  expect figures(tab)[2] == "5.8 L 11 starved, 0 dry"
}

test "an empty street is built by following its card" {
  tab = open_tab("/")
  go_to(tab, "Your Own Street")
  expect tab.has_text(css(".legend"), "There are no taps yet.")
    and tab.is_visible("No outlet is open.")
  tab.click("Attach a whistle to No. 2")
  expect tab.has_text(css(".notes"), "It has no water.")
  tab.click("No. 2, step 1")
  expect tab.texts(css(".outlets tbody tr")) == ["No. 2 0% 0.0 L silent"]
  drag_through(tab, [(0.0, 0.0), (4.0, 0.0)])
  expect tab.texts(css(".outlets tbody tr")) == ["No. 2 97% 2.3 L in tune"]
  expect not tab.has_text(css(".notes"), "It has no water.")
  tab.click("No. 2, step 1")
  expect tab.has_text(css(".notes"), "Its tap never opens.")
}

test "Next street goes from a friend's street through all the others, and starts again" {
  set_time_limit(120s)
  tab = open_tab(turns)
  for title in [
    "Swoon Street", "Water Tower Waltz", "The Last Drop", "Joy Street", "Your Own Street",
    "Job 1: The Dry End", "Job 2: Keep the Wobble", "Job 3: Fire Drill", "Swoon Street",
  ] {
    tab.click("Next street")
    expect tab.texts(css(".street-card h2")) == [title]
  }
}
