// All of a browser's tabs show the same street.
import test_tabs { BrowserTab, css, open_tab, wait }
import ./audio/speaker { Speaker }
import ./hands { go_to }
import ./listener { Listener }

with test_tabs, Speaker = Listener {}

// Skips to the end of three rounds of The Last Drop, which leaves its tank dry.
fn drain_the_tank(tab: BrowserTab) {
  tab.click("Play")
  for _ in 0..3 {
    tab.click("Look at step 32")
    wait(1s)
  }

  tab.click("Pause")
  expect tab.is_visible("The tank holds 0.0 L of 60.0 L.")
}

test "a dry tank doesn't follow a tab to the street that another tab has opened" {
  (first, second) = (open_tab("/"), open_tab("/"))
  go_to(first, "The Last Drop")
  drain_the_tank(first)
  go_to(second, "Swoon Street")
  expect first.texts(css(".tank-level")) == ["The tank holds 60.0 L of 60.0 L."]
}
