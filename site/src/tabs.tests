// All of a browser's tabs show the same street.
import test_tabs { BrowserTab, css, open_tab, wait }
import ./audio/speaker { Speaker }
import ./hands { go_to, is_marked, open_piece, point_at_peg }
import ./listener { Listener }
import ./rules/samples { sampler_link }
import ./rules/tunes

with test_tabs, Speaker = Listener {}

// Skips to the end of three rounds of The Last Drop, which leaves its tank dry.
fn drain_the_tank(tab: BrowserTab) {
  tab.click("Play")
  for _ in 0..3 {
    tab.click("Look at step 32")
    wait(1s)
  }

  tab.click("Pause")
  expect tab.is_visible("The tank holds 0.0 L of 60.0 L.")
}

test "a dry tank doesn't follow a tab to the street that another tab has opened" {
  set_time_limit(120s)
  (first, second) = (open_tab("/"), open_tab("/"))
  go_to(first, "The Last Drop")
  drain_the_tank(first)
  go_to(second, "Swoon Street")
  expect first.texts(css(".tank-level")) == ["The tank holds 60.0 L of 60.0 L."]
}

type Arrival = menu | next_street | link

test "however a street comes to a tab, it looks as it does in a new one" {
  set_time_limit(120s)
  watched = open_piece(tunes.the_last_drop())
  drain_the_tank(watched)
  arrival = each(Arrival.menu, :next_street, :link)
  mover = if each(true, false) { watched } else { open_tab("/") }

  // A selection covers the card that has the button.
  if arrival != :next_street { watched.click("Adjust No. 2") }
  match arrival {
    :menu => go_to(mover, "Water Tower Waltz")
    :next_street => mover.click("Next street")
    :link => mover.visit("/#tune={sampler_link}")
  }

  expect watched.texts(css("section")) == open_tab("/").texts(css("section"))
}

test "a drag in one tab doesn't erase what another saves meanwhile" {
  set_time_limit(120s)
  (first, second) = (open_tab("/"), open_tab("/"))
  first.click("No. 2, step 1")
  point_at_peg(first, 2.0, 1.0)
  first.pointer_down()
  second.click("No. 2, step 3")
  point_at_peg(first, 5.0, 1.0)
  first.pointer_up()
  for tab in [first, second] {
    expect is_marked(tab, "No. 2, step 1") and is_marked(tab, "No. 2, step 3")
  }

  expect first.is_disabled("Undo")
}
