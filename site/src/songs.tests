// Playing and editing a song of several places.
import test_tabs { css, wait }
import ./audio/speaker { Speaker }
import ./hands { is_marked, open_piece }
import ./listener { Listener }
import ./rules/beat
import ./rules/samples { twinkle }
import ./rules/tone { chord_of }

with test_tabs, Speaker = Listener {}

test "Play sounds the song as it's recorded, the grid turns with it, and Rewind goes to its start" {
  set_time_limit(120s)
  tab = open_piece(twinkle())
  tab.click("Play")
  wait(8100ms)
  expect tab.count(css(".ruler button")) == 16 and is_marked(tab, "No. 5, step 1")
  wait(8s)
  expect tab.count(css(".ruler button")) == 32
  expect tab.texts(css(".count")) == ["11 steady", "1 starved", "4 dry"]
  wait(8s)
  expect Speaker.play.calls[..98].map(it => it.args.chord)
    == beat.play_rounds(twinkle(), 2)[..98].map(chord_of)
  wait(8s)
  tab.click("Rewind")
  expect tab.count(css(".ruler button")) == 32
    and tab.is_visible("The tank holds 58.4 L of 60.0 L.")
}
