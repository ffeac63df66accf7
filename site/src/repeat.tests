import test_tabs { BrowserTab, css, wait }
import ./audio/speaker { Speaker }
import ./hands { address_of, copy_link, download_recording, go_to, liters, open_piece, order }
import ./listener { Listener, chords_queued }
import ./rules/beat
import ./rules/piece { Piece }
import ./rules/samples { song_of, twinkle }
import ./rules/tone { chord_of }

with test_tabs, Speaker = Listener {}

// A pass through Twinkle's Chorus takes 4 s.
fn repeat_the_second_place() -> BrowserTab {
  tab = open_piece(twinkle())
  tab.click("Pick place 2, Chorus")
  tab.click("Repeat")
  tab.click("Play")
  tab
}

test "the tank carries on from pass to pass, and into the next place once Repeat is off" {
  set_time_limit(120s)
  tab = repeat_the_second_place()
  wait(1100ms)
  for pass, shown in ["60.0 37.3 26.2 15.3", "60.0 26.2 15.3 4.5", "60.0 15.3 4.5 0.0"] {
    if pass > 0 { wait(4s) }
    expect order(tab) == "Verse [Chorus] Chorus Verse" and liters(tab) == shown
  }

  expect tab.is_visible("Step 5")
  tab.click("Repeat")
  wait(4s)
  expect order(tab) == "Verse Chorus [Chorus] Verse" and liters(tab) == "60.0 37.3 4.5 0.0"
  expect tab.count(css(".ribbon.dry")) == 4 and tab.count(css("#cell-6-8 .dry")) == 1

  // The first two chords are from picking the place.
  written_out = Piece { ..twinkle(), song: song_of([:verse, :chorus, :chorus, :chorus, :chorus]) }
  expect chords_queued()[2..54] == beat.play_rounds(written_out, 1)[32..84].map(chord_of)
}

test "a step that's picked keeps its pass's water, and a place that's picked has the round's" {
  set_time_limit(120s)
  tab = repeat_the_second_place()
  wait(4300ms)
  tab.click("Pause")
  tab.click("Look at step 9")
  expect liters(tab) == "60.0 26.2 15.3 4.5"
  tab.click("Pick place 2, Chorus")
  expect liters(tab) == "60.0 37.3 26.2 15.3"
}

test "Repeat isn't saved, shared or recorded, and doesn't follow to another street" {
  set_time_limit(120s)
  tab = open_piece(twinkle())
  tab.click("Repeat")
  expect tab.attribute("Repeat", "aria-pressed") == "true" and tab.is_disabled("Undo")
  expect copy_link(tab) == address_of(twinkle())
  download_recording(tab)
  expect tab.downloads().map(it => it.body.size) == [44 + 4 * 25 * 44_100]
  tab.reload()
  expect tab.attribute("Repeat", "aria-pressed") == "false"
  tab.click("Repeat")
  go_to(tab, "Swoon Street")
  expect tab.attribute("Repeat", "aria-pressed") == "false"
}
