import test_tabs { BrowserTab, css, open_tab, wait }
import ./audio/speaker { Speaker }
import ./hands { agree_to_start_over, go_to }
import ./listener { Listener }

with test_tabs, Speaker = Listener {}

test "Start over asks first, and can still be undone" {
  tab = open_tab("/")
  go_to(tab, "Your Own Street")
  tab.type("Tempo", "77")
  tab.click("Start over")
  tab.press("escape")
  expect tab.is_visible("77 bpm")
  agree_to_start_over(tab)
  expect tab.is_visible("110 bpm")
  tab.click("Undo")
  expect tab.is_visible("77 bpm")
}
