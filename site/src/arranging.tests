// Building a song with the strip's controls.
import test_tabs { BrowserTab, css, open_tab }
import ./audio/speaker { Speaker }
import ./hands {
  add_place, address_of, agree_to_start_over, copy_link, go_to, is_marked, open_phone, open_piece,
  order,
}
import ./listener { Listener }
import ./rules/piece { Piece }
import ./rules/samples { song_of, twinkle }
import ./rules/score { Section }

with test_tabs, Speaker = Listener {}

fn make_twinkle() -> BrowserTab {
  tab = open_tab("/")
  go_to(tab, "The Last Drop")
  for section in ["Chorus", "Chorus", "Verse"] { add_place(tab, section) }
  tab.click("Pick place 2, Chorus")
  expect tab.count(css(".ruler button")) == 16 and tab.count(css(".ribbon")) == 0
  for (house, first, second) in [(5, 1, 3), (4, 5, 7), (3, 9, 11), (2, 13, 14)] {
    for step in [first, second] { tab.press_in("No. {house}, step {step}", "enter") }
  }

  tab
}

test "a copy and a mark change one section, in all of its places, and can be undone" {
  set_time_limit(120s)
  tab = open_piece(twinkle())
  tab.click("Pick place 3, Chorus")
  tab.press_in("No. 1, step 16", "enter")
  for (place, has_it) in [("2, Chorus", true), ("1, Verse", false), ("3, Chorus", true)] {
    tab.click("Pick place {place}")
    expect is_marked(tab, "No. 1, step 16") == has_it
  }

  tab.click("Copy a section")
  tab.type("Copy the", "Chorus")
  expect tab.is_disabled("Replace the Chorus")
  tab.type("Copy the", "Verse")
  tab.click("Replace the Chorus")
  expect tab.count(css(".ruler button")) == 32 and not is_marked(tab, "No. 1, step 16")
  tab.press_in("No. 1, step 1", "enter")
  expect not is_marked(tab, "No. 1, step 1")
  tab.click("Pick place 4, Verse")
  expect is_marked(tab, "No. 1, step 1")
  for _ in 0..3 { tab.click("Undo") }
  expect copy_link(tab) == address_of(twinkle()) and tab.is_disabled("Undo")
}

test "the length that's chosen is that of the grid's section alone" {
  tab = open_piece(twinkle())
  tab.click("Pick place 2, Chorus")
  tab.type("Length", "12 steps, waltz")
  expect tab.count(css(".ruler button")) == 12
  tab.click("Pick place 1, Verse")
  expect tab.count(css(".ruler button")) == 32
}

fn expect_whole_song(tab: BrowserTab) {
  tab.click("Rewind")
  expect order(tab) == "[Verse] Chorus Chorus Verse" and tab.count(css("#cell-10-13 .strike")) == 1
  add_place(tab, "Bridge")
  tab.click("Pick place 5, Bridge")
  expect is_marked(tab, "No. 6, step 2") and tab.count(css(".ribbon")) == 1
  tab.click("Undo")
}

test "a reload, a link and Undo each bring back a whole song, and a section with no place" {
  set_time_limit(180s)
  tab = make_twinkle()
  expect copy_link(tab) == address_of(twinkle())
  add_place(tab, "Bridge")
  tab.click("Pick place 5, Bridge")
  tab.press_in("No. 6, step 2", "enter")
  tab.click("Remove place 5, Bridge")
  tab.click("Strike")
  tab.press_in("No. 5, step 14", "enter")
  tab.reload()
  expect_whole_song(tab)

  address = copy_link(tab)
  expect_whole_song(open_tab(address, browser: "friend"))
  cut_short = open_tab(address[..address.size - 5], browser: "stranger")
  expect cut_short.is_visible("That link is damaged. It may have been cut short.")

  agree_to_start_over(tab)
  expect order(tab) == "[Verse]" and tab.count(css(".strike")) == 0
  tab.click("Undo")
  expect_whole_song(tab)
}

test "a song takes no thirteenth place and keeps its only one, and the page says why" {
  set_time_limit(120s)
  full = open_piece(Piece { song: song_of(List.filled(12, Section.verse)) })
  add_place(full, "Chorus")
  expect full.count(css(".place")) == 12 and full.is_disabled("Undo")
  expect full.is_visible("A song has 12 places at most. Remove one to make room.")

  tab = open_tab("/", browser: "other")
  tab.click("Remove place 1, Verse")
  expect order(tab) == "[Verse]" and tab.is_disabled("Undo")
  expect tab.is_visible("A song needs at least one place. Add another before you remove this one.")
}

type Hand = mouse | finger | keys

test "a place is moved by mouse, touch or keys, and takes the playhead with it" {
  set_time_limit(120s)
  tab = open_piece(Piece { song: song_of(Section.all) })
  match each(Hand.mouse, :finger, :keys) {
    :mouse => tab.drag("Move place 1, Verse", "Pick place 3, Bridge")
    :finger => {
      tab.tap("Move place 1, Verse")
      expect tab.bounding_box(css(".lifted")).y > tab.bounding_box(css(".song")).y
      tab.tap("Pick place 3, Bridge")
    }
    :keys => {
      tab.focus("Move place 1, Verse")
      for key in ["space", "right", "right", "space"] { tab.press(key) }
    }
  }

  expect order(tab) == "Chorus Bridge [Verse] Ending" and tab.is_visible("Play")
  tab.click("Remove place 3, Verse")
  expect order(tab) == "Chorus Bridge [Ending]"
  for _ in 0..2 { tab.click("Undo") }
  expect order(tab) == "Verse Chorus Bridge [Ending]"
}

test "on a place's other buttons Space plays, and removing one leaves the focus in the strip" {
  tab = open_piece(twinkle())
  tab.press_in("Remove place 2, Chorus", "space")
  expect tab.is_visible("Pause") and tab.count(css(".place")) == 4
  tab.press_in("Pick place 2, Chorus", "space")
  expect tab.is_visible("Play") and order(tab) == "[Verse] Chorus Chorus Verse"
  tab.press_in("Remove place 2, Chorus", "enter")
  expect tab.count(css(".place")) == 3 and tab.is_focused(css(".places"))
}

test "a job has no song controls" {
  tab = open_tab("/")
  expect tab.count(css(".song")) == 1
  go_to(tab, "Job 1: The Dry End")
  expect tab.count(css(".song")) == 0
}

test "the longest song fits a phone" {
  longest = Piece { ..twinkle(), song: song_of(List.filled(12, Section.chorus)) }
  tab = open_phone(address_of(longest), phone: :small, has_touch: each(false, true))
  expect not tab.overflows_horizontally(css("html"))
    and not tab.overflows_horizontally(css(".song"))
}
