// On a phone, the grid scrolls to keep the playhead in sight.
import test_tabs { BrowserTab, css, open_blank_tab, wait }
import ./audio/speaker { Speaker }
import ./hands { address_of, go_to, open_phone, order, playhead, playheads_number }
import ./listener { Listener }
import ./rules/piece { Piece }
import ./rules/samples { song_of }

with test_tabs, Speaker = Listener {}

// A Verse of 32 steps and a Chorus of 16, with one row. A step is 0.5 s.
fn play_long_and_short() -> BrowserTab {
  var music = Piece {
    tempo: 60,
    lengths: piece.verse_of(:long_march),
    song: song_of([:verse, :chorus]),
  }

  music.score.fit(1, :hydrant(:half))
  tab = open_phone(address_of(music))
  tab.click("Play")
  tab
}

// The names and switches cover whatever is scrolled under them.
fn is_in_sight(tab: BrowserTab) -> Bool {
  (playhead, heads) = (tab.bounding_box(css(".playhead")), tab.bounding_box(css(".ruler > span")))
  window = tab.bounding_box(css(".grid-scroller"))
  playhead.x > heads.x + heads.width - 1.0
    and playhead.x + playhead.width < window.x + window.width + 1.0
}

fn grid_x(tab: BrowserTab) -> F64 { tab.bounding_box(css(".step-grid")).x }

fn expect_three_seconds_grace(tab: BrowserTab) {
  left_at = grid_x(tab)
  wait(2950ms)
  expect grid_x(tab) == left_at and not is_in_sight(tab)
  wait(100ms)
  expect is_in_sight(tab)
}

test "the playhead is in sight all through Joy Street's Verse, and the page stays still" {
  set_time_limit(120s)
  tab = open_phone("/", has_touch: each(true, false))
  go_to(tab, "Joy Street")
  length = 30s / (tab.value("Tempo").to_int() else panic("no tempo"))
  tab.click("Play")
  title = tab.bounding_box(css("h1"))
  wait(10ms)
  for step in 0..=32 {
    expect playhead(tab) == "{step % 32 + 1}" and is_in_sight(tab)
    expect tab.bounding_box(css("h1")) == title
    wait(length)
  }

  expect order(tab).starts_with("Verse [Chorus]")
}

test "a grid that's scrolled away stays there for three seconds, or for good while paused" {
  set_time_limit(120s)
  tab = open_phone("/")
  go_to(tab, "Joy Street")
  tab.click("Play")
  tab.scroll_by("No. 1, step 2", 700.0, 0.0)
  expect_three_seconds_grace(tab)
  tab.click("Pause")
  tab.scroll_by(css(playheads_number), 700.0, 0.0)
  left_at = grid_x(tab)
  wait(10s)
  tab.click("Rewind")
  expect grid_x(tab) == left_at and not is_in_sight(tab)
  tab.click("Play")
  expect is_in_sight(tab)
}

type Hand = resting_finger | scrolling_finger | mouse | keys

test "it holds off for as long as a hand is on the grid, and three seconds more" {
  set_time_limit(120s)
  tab = play_long_and_short()
  (hand, cell) = (each(Hand.all), "Hydrant A, step 5")
  match hand {
    :resting_finger => tab.finger_down(cell, 10.0, 10.0)
    :scrolling_finger => {
      tab.finger_down(cell, 10.0, 10.0)
      tab.finger_move(cell, -40.0, 10.0)
    }
    :mouse => {
      tab.hover(cell)
      tab.pointer_down()
    }
    :keys => tab.focus(cell)
  }

  left_at = grid_x(tab)
  for _ in 0..4 {
    wait(2s)
    if hand == :keys { tab.press("down") }
  }

  expect grid_x(tab) == left_at
  match hand {
    :resting_finger | :scrolling_finger => tab.finger_up()
    :mouse => tab.pointer_up()
    :keys => {}
  }

  expect_three_seconds_grace(tab)
}

test "turning to a shorter section isn't taken for a scroll" {
  set_time_limit(120s)
  tab = play_long_and_short()
  tab.type("Tempo", "200")
  while order(tab) != "Verse [Chorus]" { wait(150ms) }
  for step in 1..=16 {
    expect playhead(tab) == "{step}" and is_in_sight(tab)
    wait(150ms)
  }
}

test "a finger is known to have lifted, though its cell has left the grid" {
  set_time_limit(120s)
  tab = play_long_and_short()
  wait(15100ms)
  tab.finger_down("Look at step 32", 10.0, 10.0)
  wait(1s)
  expect order(tab) == "Verse [Chorus]"
  tab.finger_up()
  expect_three_seconds_grace(tab)
}
