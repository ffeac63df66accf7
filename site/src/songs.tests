// Playing and editing a song of several places.
import test_tabs { BrowserTab, css, open_tab, wait }
import ./audio/speaker { Speaker }
import ./hands { figures, is_marked, open_piece, order }
import ./listener { Listener, chords_queued }
import ./rules/beat
import ./rules/names
import ./rules/piece { Piece }
import ./rules/samples { song_of, twinkle }
import ./rules/tone { Chord, chord_of }

with test_tabs, Speaker = Listener {}

test "Play sounds the song as it's recorded, the grid turns with it, and Rewind goes to its start" {
  set_time_limit(120s)
  tab = open_piece(twinkle())
  tab.click("Play")
  wait(8100ms)
  expect tab.count(css(".ruler button")) == 16 and is_marked(tab, "No. 5, step 1")
  wait(8s)
  expect tab.count(css(".ruler button")) == 32
  expect tab.texts(css(".count")) == ["11 steady", "1 starved", "4 dry"]
  wait(8s)
  expect chords_queued()[..98] == beat.play_rounds(twinkle(), 2)[..98].map(chord_of)
  wait(8s)
  tab.click("Rewind")
  expect tab.count(css(".ruler button")) == 32
    and tab.is_visible("The tank holds 58.4 L of 60.0 L.")
}

// A step of Twinkle is 0.25 s, and the second place begins at 8 s. Steps 6 and 7 are queued by
// then.
fn play_to_step_5_of_the_second_place() -> BrowserTab {
  tab = open_piece(twinkle())
  tab.click("Play")
  wait(9100ms)
  expect order(tab) == "Verse [Chorus] Chorus Verse" and tab.is_visible("Step 5")
  tab
}

test "when a later place is removed, no step is skipped and the music doesn't stop" {
  set_time_limit(120s)
  tab = play_to_step_5_of_the_second_place()
  tab.click("Remove place 3, Chorus")
  expect order(tab) == "Verse [Chorus] Verse" and figures(tab)[2] == "26.2 L 0 starved, 0 dry"
  wait(11s)
  var shorter = twinkle()
  _ = shorter.song.remove(2)
  expect chords_queued()[..80] == beat.play_rounds(shorter, 1).map(chord_of)
  expect Speaker.open.calls.size == 1
}

test "when the playhead's place is removed, the next follows the queued steps with their water" {
  set_time_limit(120s)
  tab = play_to_step_5_of_the_second_place()
  expect chords_queued().size == 32 + 7
  tab.click("Remove place 2, Chorus")
  expect order(tab) == "Verse [Chorus] Verse"
  wait(700ms)
  queued = beat.play_rounds(twinkle(), 1)[..32 + 7]
  left = beat.level_after(queued)
  expect tab.is_visible("Step 1") and figures(tab)[1] == "{names.liters(left)} 0 starved, 0 dry"
  wait(4s)
  expect chords_queued()[..32 + 7 + 16]
    == (queued + beat.play_pass(twinkle(), :chorus, left)).map(chord_of)
  expect Speaker.open.calls.size == 1
}

test "the playhead stays with its place when another tab moves it, and when that's undone" {
  set_time_limit(120s)
  tab = play_to_step_5_of_the_second_place()
  other = open_tab("/")
  other.focus("Move place 2, Chorus")
  for key in ["enter", "right", "right", "enter"] { other.press(key) }
  wait(1s)
  expect order(tab) == "Verse Chorus Verse [Chorus]" and tab.is_visible("Step 9")
  other.click("Undo")
  wait(1s)
  expect order(tab) == "Verse [Chorus] Chorus Verse" and tab.is_visible("Step 13")
}

test "a drag stays in its section while the music goes on, and then the grid turns" {
  set_time_limit(120s)
  tab = open_piece(twinkle())
  tab.click("Look at step 29")
  tab.click("Play")
  tab.point_at("No. 6, step 14", 10.0, 10.0)
  tab.pointer_down()
  wait(1500ms)
  expect order(tab) == "Verse [Chorus] Chorus Verse" and tab.count(css(".playhead")) == 0
  expect tab.texts(css(".ruler .lane-name")) == ["Verse"]
  tab.point_at("No. 6, step 20", 10.0, 10.0)
  expect is_marked(tab, "No. 6, step 20")
  is_kept = each(true, false)
  if not is_kept { tab.press("escape") }
  tab.pointer_up()
  expect tab.texts(css(".ruler .lane-name")) == ["Chorus"] and tab.count(css(".playhead")) == 1
  expect tab.count(css(".paint-12 .ribbon")) == 0
  tab.click("Rewind")
  expect tab.count(css(".paint-12 .ribbon")) == (if is_kept { 2 + 7 } else { 2 })
}

test "the arrow keys go on working when the grid turns to a shorter section" {
  tab = open_piece(twinkle())
  tab.click("Look at step 32")
  tab.click("Play")
  tab.focus("No. 2, step 30")
  wait(500ms)
  tab.press("left")
  expect tab.is_focused("No. 2, step 15")
}

test "a note is drawn as held from one place into the next, unless it strikes there" {
  var music = Piece { ..twinkle(), song: song_of([:chorus, :verse]) }
  music.score.mark(:chorus, 2, 15, true)
  is_struck = each(false, true)
  music.score.strike(:verse, 2, 0, is_struck)
  tab = open_piece(music)
  expect (tab.count(css("#cell-2-15 .ribbon[d*='C24 ']")) == 1) == is_struck
  tab.click("Pick place 2, Verse")
  expect (tab.count(css("#cell-2-0 .ribbon[d*='C0 ']")) == 1) == is_struck
}
