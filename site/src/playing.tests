import test_tabs { BrowserTab, css, open_tab, wait }
import ./audio/speaker { Speaker }
import ./hands { go_to, playhead, turns }
import ./listener { Listener, chords_queued }
import ./rules/beat
import ./rules/names
import ./rules/tone { Chord, chord_of }
import ./rules/tunes

with test_tabs, Speaker = Listener {}

// Has an x for each step on which the whistle at this site has sounded, or is queued to.
fn notes_queued(site: Int) -> Text {
  chords_queued()
    .map(chord => if chord.tones.any(it => it.site == site) { "x" } else { "." })
    .join("")
}

test "each tap is heard on just its marked steps, round and round" {
  set_time_limit(120s)
  tab = open_tab("/")
  tab.type("Tempo", "120")
  tab.click("Play")
  wait(8950ms)
  expect notes_queued(14) == "xx....x......x..xx....x...x.....xx...."
  expect notes_queued(4) == "................xxxxxxxxxxxxxxx......."
  for step, call in Speaker.play.calls {
    expect (call.args.chord.spray > 0) == (step % 4 == 0) and call.args.seconds == 0.25
  }

  expect playhead(tab) == "4"
}

test "Pause holds its step, Play goes on from there, and Rewind goes back" {
  tab = open_tab("/")
  tab.click("Play")
  wait(950ms)
  tab.click("Pause")
  wait(5s)
  expect playhead(tab) == "4" and notes_queued(16) == "...xx." and Speaker.hush.calls.size == 1
  tab.click("Play")
  wait(350ms)
  expect playhead(tab) == "5"
  tab.click("Rewind")
  wait(200ms)
  expect playhead(tab) == "1" and tab.is_visible("Pause")
}

test "a pause uses none of the water of the steps that were queued" {
  unbroken = beat.play_rounds(tunes.the_last_drop(), 1)
  tab = open_tab("/")
  go_to(tab, "The Last Drop")
  tab.type("Tempo", "200")
  tab.click("Play")
  wait(each(305ms, 445ms))
  tab.click("Pause")
  paused_at = Speaker.play.calls.size
  wait(2s)
  expect playhead(tab) == "3" and Speaker.hush.calls.size == 1
  tab.click("Play")
  wait(75ms)
  for at, played in unbroken[2..5] {
    expect playhead(tab) == "{at + 3}"
    expect tab.is_visible("The tank holds {names.liters(played.tank_after)} of 60.0 L.")
    expect Speaker.play.calls[paused_at + at].args.chord == chord_of(played)
    wait(150ms)
  }
}

test "a picked step and Rewind are shown and queued at once, ahead of what was waiting" {
  round = beat.play_rounds(tunes.swoon_street(), 1)
  tab = open_tab("/")
  tab.click("Play")
  for (button, step) in [("Look at step 21", 20), ("Rewind", 0)] {
    wait(1s)
    queued = Speaker.play.calls.size
    tab.click(button)
    expect playhead(tab) == "{step + 1}" and tab.is_visible("Step {step + 1}")
    expect Speaker.play.calls[queued].args.chord == chord_of(round[step])
  }

  expect Speaker.open.calls.size == 3
}

test "a section that's cut short under the playhead starts again, and keeps its later marks" {
  tab = open_tab("/")
  tab.click("Play")
  picked = each(20, 30)
  tab.click("Look at step {picked}")
  wait(200ms)
  tab.type("Length", "12 steps, waltz")
  wait(300ms)
  expect playhead(tab) == "12" and tab.is_visible("Step {picked + 1}")
  wait(400ms)
  expect playhead(tab) == "1" and tab.count(css(".ruler button")) == 12
  tab.type("Length", "32 steps")
  expect tab.attribute("No. 2, step 20", "aria-pressed") == "true"
}

test "a step that's picked while paused sounds for 0.3 s, and rings out for 0.8 s" {
  tab = open_tab(turns)
  tab.click("Look at step 7")
  wait(2s)
  expect Speaker.play.calls.map(it => it.args.seconds) == [0.3, 0.8]
  expect chords_queued()[0].tones.map(it => it.site) == [4] and chords_queued()[1] == Chord {}
}

test "marking a step sounds it while paused, and leaves the playhead alone while playing" {
  set_time_limit(120s)
  tab = open_tab("/")
  tab.click("No. 2, step 3")
  wait(1s)
  expect notes_queued(4) == "x." and playhead(tab) == "3"
  tab.click("Play")
  wait(200ms)
  tab.click("No. 2, step 6")
  expect playhead(tab) == "3"
  wait(500ms)
  expect notes_queued(4) == "x." + "x..x."
}

test "the music goes on in the next street, from its first step" {
  tab = open_tab("/")
  tab.click("Play")
  wait(950ms)
  tab.click("Next street")
  wait(450ms)
  expect playhead(tab) == "3" and notes_queued(10) == "......" + "xx..."
}
