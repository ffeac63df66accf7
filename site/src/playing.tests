import test_tabs { BrowserTab, css, open_tab, wait }
import ./audio/speaker { Speaker }
import ./listener { Listener }

with test_tabs, Speaker = Listener {}

fn playhead(tab: BrowserTab) -> Text { tab.texts(css(".ruler [aria-current=true]")).join("") }

// Has an x for each step on which the whistle at this site has sounded.
fn heard(site: Int) -> Text {
  Speaker.play.calls
    .map(call => if call.args.chord.tones.any(it => it.site == site) { "x" } else { "." })
    .join("")
}

test "each tap is heard on just its marked steps, round and round" {
  set_time_limit(120s)
  tab = open_tab("/")
  tab.type("Tempo", "120")
  tab.click("Play")
  wait(8950ms)
  expect heard(14) == "xx....x......x..xx....x...x.....xx.."
  expect heard(4) == "................xxxxxxxxxxxxxxx....."
  for step, call in Speaker.play.calls {
    expect (call.args.chord.spray > 0) == (step % 4 == 0) and call.args.seconds == 0.25
  }

  expect playhead(tab) == "4"
}

test "Pause holds its place, Play goes on from there, and Rewind goes back" {
  tab = open_tab("/")
  tab.click("Play")
  wait(1100ms)
  tab.click("Pause")
  wait(5s)
  expect playhead(tab) == "4" and heard(16) == "...xx" and Speaker.hush.calls.size == 1
  tab.click("Play")
  wait(500ms)
  expect playhead(tab) == "5"
  tab.click("Rewind")
  wait(200ms)
  expect playhead(tab) == "1" and tab.is_visible("Pause")
}

test "a loop that's cut short under the playhead starts again, and keeps its later marks" {
  tab = open_tab("/")
  tab.click("Play")
  tab.click("Look at step 30")
  wait(200ms)
  tab.type("Length", "12 steps, waltz")
  wait(300ms)
  expect playhead(tab) == "1" and tab.count(css(".ruler button")) == 12
  tab.type("Length", "32 steps")
  expect tab.attribute("No. 2, step 20", "aria-pressed") == "true"
}

test "marking a step sounds it while paused, and leaves the playhead alone while playing" {
  set_time_limit(120s)
  tab = open_tab("/")
  tab.click("No. 2, step 3")
  wait(1s)
  expect heard(4) == "x." and playhead(tab) == "3"
  tab.click("Play")
  wait(200ms)
  tab.click("No. 2, step 4")
  expect playhead(tab) == "3"
  wait(500ms)
  expect heard(4) == "x." + "xx."
}

test "the music goes on in the next street, from its first step" {
  tab = open_tab("/")
  tab.click("Play")
  wait(1100ms)
  tab.click("Next street")
  wait(600ms)
  expect playhead(tab) == "3" and heard(10) == "....." + "xx.."
}
