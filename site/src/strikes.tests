// Repeated notes.
import test_tabs { BrowserTab, css, open_tab, wait }
import ./audio/speaker { Speaker }
import ./hands { go_to, is_marked }
import ./listener { Listener }

with test_tabs, Speaker = Listener {}

// No. 1 is held on steps 1 to 4.
const held_note = "/#tune=ATwBAAIBAAwCAEgPAAAA"

// Each note's first ribbon has a round left end.
fn notes_drawn(tab: BrowserTab) -> Int { tab.count(css(".ribbon[d*='C0 ']")) }

fn readings(tab: BrowserTab) -> List<Text> {
  var lines = List<Text>()
  for step in 1..=4 {
    tab.click("Look at step {step}")
    lines.append(tab.texts(css(".outlets tbody tr")))
  }

  lines
}

test "a strike breaks a held note in two, changes no water, and goes with its mark" {
  set_time_limit(120s)
  tab = open_tab(held_note)
  expect notes_drawn(tab) == 1
  tab.click("Strike")
  tab.click("No. 1, step 3")
  expect notes_drawn(tab) == 2 and tab.count(css(".ribbon[d*='C24 ']")) == 2
  expect tab.count(css(".strike")) == 1 and tab.count(css("#cell-2-2 .strike")) == 1
  expect tab.attribute("No. 1, step 3", "aria-description") == "Struck afresh"
  expect readings(tab) == List.filled(4, "No. 1 99% 1.8 L in tune")
  tab.click("Mark")
  for _ in 0..2 { tab.click("No. 1, step 3") }
  expect notes_drawn(tab) == 1 and tab.count(css(".strike")) == 0
}

test "the keys strike a mark, which is heard on just that step, and can be undone" {
  tab = open_tab(held_note)
  tab.click("Play")
  tab.press("s")
  tab.press_in("No. 1, step 3", "enter")
  wait(1600ms)
  expect Speaker.play.calls[..4].map(call => call.args.chord.tones[0].is_struck)
    == [false, false, true, false]
  tab.click("Undo")
  expect notes_drawn(tab) == 1
  tab.press("m")
  tab.press_in("No. 1, step 3", "enter")
  expect not is_marked(tab, "No. 1, step 3")
}

test "a drag strikes the marks that it crosses and opens no tap, and a tap joins one again" {
  tab = open_tab(held_note)
  tab.click("Strike")
  tab.point_at("No. 1, step 2", 10.0, 10.0)
  tab.pointer_down()
  tab.point_at("No. 1, step 7", 10.0, 10.0)
  tab.pointer_up()
  expect notes_drawn(tab) == 4 and tab.count(css(".ribbon")) == 4
  tab.tap("No. 1, step 4")
  expect notes_drawn(tab) == 3 and tab.count(css(".ribbon")) == 4
}

test "a hydrant takes no strike, and a whistle's changes a job's tune" {
  tab = open_tab("/")
  go_to(tab, "Job 2: Keep the Wobble")
  tab.click("Strike")
  tab.press_in("Hydrant B, step 1", "enter")
  expect tab.is_disabled("Undo")
  tab.press_in("No. 1, step 2", "enter")
  expect tab.texts(css(".checklist li:not(.met) .goal")).has("Leave the tune as it's written")
}
