// The rows' Mute and Solo switches.
import test_tabs { BrowserTab, css, open_blank_tab, open_tab, wait }
import ./audio/speaker { Speaker }
import ./hands {
  add_place, agree_to_start_over, copy_link, download_recording, go_to, is_marked, open_phone,
  turns,
}
import ./listener { Listener, rows_queued }

with test_tabs, Speaker = Listener {}

const all_three = "11....22....CC.."

fn play_through(tab: BrowserTab, steps: Int = 16) -> Text {
  tab.click("Rewind")
  before = Speaker.play.calls.size
  tab.click("Play")
  wait(500ms * (steps - 1))
  tab.click("Pause")
  rows_queued(before)
}

fn dimmed(tab: BrowserTab) -> List<Text> { tab.texts(css(".left-out .lane-name")) }
fn switches_on(tab: BrowserTab) -> Int { tab.count(css(".switch[aria-pressed=true]")) }

test "a muted row is silent and dimmed, and is heard again once it's unmuted" {
  tab = open_tab(turns)
  tab.click("Mute No. 1")
  tab.click("Play")
  wait(4600ms)
  expect dimmed(tab) == ["No. 1 C5"] and tab.is_visible("Step 10")
  expect tab.attribute(css(".lane.paint-2"), "aria-description") == "Not heard"
  tab.click("Mute No. 1")
  wait(3900ms)
  expect rows_queued(0) == "......22....CC.." + "11" and dimmed(tab).is_empty()
  expect Speaker.open.calls.size == 1 and Speaker.hush.calls.is_empty()
}

test "just the soloed rows are heard" {
  tab = open_tab(turns)
  tab.click("Solo Hydrant C")
  tab.click("Play")
  wait(7s)
  expect dimmed(tab) == ["No. 1 C5", "No. 2 E5"]
  tab.click("Solo No. 2")
  wait(8500ms)
  expect rows_queued(0) == "............CC.." + "......22....CC.." and dimmed(tab) == ["No. 1 C5"]
}

test "a row that's soloed is heard though it's muted, and stays muted" {
  tab = open_tab(turns)
  tab.click("Mute No. 2")
  tab.click("Solo No. 2")
  expect play_through(tab) == "......22........" and dimmed(tab) == ["No. 1 C5", "Hydrant C"]
  tab.click("Solo No. 2")
  expect play_through(tab) == "11..........CC.." and dimmed(tab) == ["No. 2 E5"]
}

test "the switches aren't edits, and aren't saved, shared or recorded" {
  set_time_limit(120s)
  tab = open_tab(turns)
  download_recording(tab)
  saved = tab.stored(:unsent, "streets")
  for row in ["No. 1", "No. 2", "Hydrant C"] { tab.click("Mute {row}") }
  expect play_through(tab) == "................"
  tab.click("Look at step 1")
  wait(1s)
  expect rows_queued(Speaker.play.calls.size - 2) == ".."
  expect tab.is_disabled("Undo") and tab.is_disabled("Start over") and copy_link(tab) == turns
  expect saved is not none and tab.stored(:unsent, "streets") == saved
  download_recording(tab)
  expect tab.downloads()[0].body == tab.downloads()[1].body
  tab.reload()
  expect play_through(tab) == all_three
}

test "a row's switches go with its outlet, and all of them on going to another street" {
  set_time_limit(120s)
  tab = open_tab(turns)
  tab.click("Solo No. 2")
  tab.click("Adjust No. 2")
  tab.click("Remove")
  expect play_through(tab) == "11..........CC.."
  tab.click("Undo")
  expect switches_on(tab) == 0 and play_through(tab) == all_three
  tab.click("Mute No. 1")
  expect switches_on(tab) == 1
  go_to(tab, "Swoon Street")
  expect switches_on(tab) == 0
  go_to(tab, "A Friend's Street")
  expect switches_on(tab) == 0 and play_through(tab) == all_three
}

test "a switch covers every section, and the sound of an edit" {
  set_time_limit(120s)
  tab = open_tab(turns)
  tab.click("Mute No. 1")
  add_place(tab, "Chorus")
  tab.click("Pick place 2, Chorus")
  tab.click("No. 1, step 3")
  wait(1s)
  expect is_marked(tab, "No. 1, step 3") and rows_queued(0) == "...."
  expect play_through(tab, steps: 20) == "......22....CC.." + "...."
  tab.click("Mute No. 1")
  expect play_through(tab, steps: 20) == all_three + "..1."
}

type Going = undone | redone | in_another_tab

test "however an outlet goes, it comes back with neither switch on, and the others keep theirs" {
  set_time_limit(120s)
  tab = open_tab(turns)
  tab.press_in("Attach a whistle to No. 3", "enter")
  going = each(Going.undone, :redone, :in_another_tab)
  if going == :redone {
    for button in ["Remove", "Undo"] { tab.click(button) }
  }

  for switch in ["Mute No. 3", "Solo No. 3", "Mute No. 1"] { tab.click(switch) }
  editor = if going == :in_another_tab { open_tab("/") } else { tab }
  match going {
    :undone => editor.click("Undo")
    :redone => editor.click("Redo")
    :in_another_tab => {
      editor.click("Adjust No. 3")
      editor.click("Remove")
    }
  }

  expect dimmed(tab) == ["No. 1 C5"]
  editor.click(if going == :undone { "Redo" } else { "Undo" })
  expect tab.is_visible("Solo No. 3") and switches_on(tab) == 1 and dimmed(tab) == ["No. 1 C5"]
}

test "Undo leaves the switches alone, and Start over turns them off once it's agreed to" {
  tab = open_tab(turns)
  for button in ["No. 1, step 4", "Mute No. 1", "Solo No. 2", "Undo", "Redo", "Start over"] {
    tab.click(button)
  }

  tab.click("Keep my edits")
  expect switches_on(tab) == 2
  agree_to_start_over(tab)
  expect switches_on(tab) == 0
  tab.click("Undo")
  expect switches_on(tab) == 0
}

test "in a job, a switch changes no goal, reading or water" {
  tab = open_tab("/")
  go_to(tab, "Job 2: Keep the Wobble")
  wait(1s)
  shown = tab.texts(css("section"))
  tab.click("Solo No. 1")
  expect tab.texts(css("section")) == shown and not dimmed(tab).is_empty()
  expect tab.is_disabled("Start over") and Speaker.play.calls.is_empty()
}

test "the switches have a Tab stop in the focused row, and the arrows go between them" {
  tab = open_tab(turns)
  tab.focus("No. 2, step 9")
  tab.press("shift+tab")
  tab.press("enter")
  expect dimmed(tab) == ["No. 2 E5"]
  for key in ["left", "up", "up", "right", "right", "enter"] { tab.press(key) }
  expect tab.is_focused("Solo No. 1") and dimmed(tab) == ["No. 2 E5", "Hydrant C"]
  tab.press("space")
  expect tab.is_visible("Pause") and switches_on(tab) == 2
  tab.press("tab")
  expect tab.is_focused("No. 1, step 9")
}

test "on a phone the switches can be tapped, and stay put as the grid scrolls" {
  set_time_limit(120s)
  tab = open_phone(turns, phone: :small)
  tab.tap("Mute No. 1")
  tab.scroll_by("No. 1, step 2", 200.0, 0.0)
  scrolled = tab.bounding_box("No. 1, step 1").x
  tab.tap("Solo No. 2")
  tab.press("down")
  switch = tab.bounding_box("Solo Hydrant C")
  expect switches_on(tab) == 2 and tab.is_focused("Solo Hydrant C")
  expect scrolled < 0.0 < switch.x and tab.bounding_box("No. 1, step 1").x == scrolled
  expect min(switch.width, switch.height) >= 28.0 and not tab.overflows_horizontally(css("html"))
}

test "the help explains the switches, and their keys" {
  tab = open_tab(turns)
  tab.click("How it works")
  expect tab.has_text(css("dialog"), "just the soloed rows are heard, muted or not")
  expect tab.has_text(css("dialog"), "Shift+Tab goes from a step to its row's switches")
}
