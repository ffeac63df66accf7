import test_tabs { css, open_tab, wait }
import ./audio/speaker { Speaker }
import ./hands { agree_to_start_over, go_to, is_marked }
import ./listener { Listener }

with test_tabs, Speaker = Listener {}

test "Start over asks first, and can still be undone" {
  tab = open_tab("/")
  go_to(tab, "Your Own Street")
  tab.type("Tempo", "77")
  tab.click("Start over")
  tab.press("escape")
  expect tab.is_visible("77 bpm")
  agree_to_start_over(tab)
  expect tab.is_visible("110 bpm")
  tab.click("Undo")
  expect tab.is_visible("77 bpm")
}

test "declining leaves the playhead and the tank alone, and agreeing rewinds them" {
  set_time_limit(120s)
  tab = open_tab("/")
  go_to(tab, "The Last Drop")
  fresh = tab.texts(css("section"))
  tab.type("Tempo", "200")
  tab.click("Look at step 20")
  edited = tab.screen()
  tab.click("Start over")
  expect tab.is_visible("Start over on The Last Drop?")
  if each(true, false) { tab.press("escape") } else { tab.click("Keep my edits") }
  expect tab.screen() == edited
  agree_to_start_over(tab)
  expect tab.texts(css("section")) == fresh
}

test "the music plays on through the question" {
  tab = open_tab("/")
  tab.type("Tempo", "120")
  tab.click("Play")
  tab.click("Start over")
  wait(1100ms)
  tab.press("escape")
  expect tab.is_visible("Step 5") and tab.is_visible("Pause") and Speaker.open.calls.size == 1
}

test "the question goes if another tab opens another street" {
  (first, second) = (open_tab("/"), open_tab("/"))
  first.type("Tempo", "77")
  go_to(first, "The Last Drop")
  first.type("Tempo", "88")
  first.click("Start over")
  expect first.count(css("dialog")) == 1
  go_to(second, "Swoon Street")
  expect first.count(css("dialog")) == 0 and first.is_visible("77 bpm")
  go_to(first, "The Last Drop")
  expect first.is_visible("88 bpm")
}

test "Start over is off until there's an edit, and Undo brings back the marks that it took" {
  tab = open_tab("/")
  expect tab.is_disabled("Start over")
  tab.click("No. 2, step 3")
  agree_to_start_over(tab)
  expect not is_marked(tab, "No. 2, step 3")
  tab.click("Undo")
  expect is_marked(tab, "No. 2, step 3")
}
