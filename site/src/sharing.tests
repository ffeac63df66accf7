import test_tabs { css, open_tab, wait }
import ./audio/speaker { Speaker }
import ./hands { agree_to_start_over, copy_link, download_recording, go_to, is_marked, open_piece }
import ./listener { Listener }
import ./rules/samples { sampler_link }

with test_tabs, Speaker = Listener {}

test "a friend gets the street from a link, and keeps their edits to it" {
  set_time_limit(120s)
  mine = open_tab("/")
  mine.click("No. 2, step 3")
  theirs = open_tab(copy_link(mine), browser: "friend")
  expect theirs.is_visible("A Friend's Street") and is_marked(theirs, "No. 2, step 3")
  theirs.click("No. 2, step 5")
  theirs.reload()
  expect is_marked(theirs, "No. 2, step 5")
  agree_to_start_over(theirs)
  expect is_marked(theirs, "No. 2, step 3") and not is_marked(theirs, "No. 2, step 5")
  go_to(theirs, "Swoon Street")
  expect not is_marked(theirs, "No. 2, step 3")
}

test "a link that was shared before opens the same street, and is copied as it came" {
  set_time_limit(120s)
  tab = open_tab("/#tune={sampler_link}")
  expect tab.texts(css(".lane-name"))
    == ["Step", "Hydrant A", "No. 1 C3", "Hydrant B", "No. 2 C♯4", "No. 8 C6", "Hydrant I"]
  expect tab.is_visible("137 bpm") and tab.count(css(".ruler button")) == 24
  expect tab.count(css(".pipe")) == 4 and tab.count(css("#site-4 .tank")) == 1
  expect is_marked(tab, "No. 2, step 8") and not is_marked(tab, "No. 2, step 7")
  expect copy_link(tab) == "/#tune={sampler_link}"
}

test "Joy Street's link is what it always has been" {
  tab = open_tab("/")
  go_to(tab, "Joy Street")
  expect copy_link(tab)
    == "/#tune=AoQDChAJAAwYJDA8SFRhbXmFkZ2ptQIBMP8A_wAEATcA_wD_BgFDAAAAAAgASAAADwAJAQABAQEBCgBKAMAw-AwATA8wwAcOAE0wDAAAEABPwAMAAAP_AP_wAP8AD0RERAQAAA_4EREREQDAMAcPMMAAMAwAAMADAAADAAAAAAAAAAAAAADwwMAAAwAAAAAPA8MMMDQ0AAAICAAAAAAAA_8A_3AA_wAPAMA_Dw8wz3gBAQERMMwwB88zwHAwDAAAwAMAABAAEAAAEAAQAAAAAAAABAAAAAAQBAAAAQAAAAAAAQAAEAAQAAAQAAAAAAAAAAAEEAAAAAAEAAAAAAAAAAABAAAAAAAAAAAAAAAAAAAAAAAABAAAAAAAAAAAAAAAAAAAABAAEAAAEAAAAAAVAAQABBAAAAAABAEAAAAAAAAAAQAABgABAgECAw"
}

test "opening a second link can be undone" {
  tab = open_tab("/")
  first = copy_link(tab)
  tab.type("Tempo", "60")
  second = copy_link(tab)
  tab.visit(first)
  tab.visit(second)
  expect tab.is_visible("60 bpm")
  tab.click("Undo")
  expect tab.is_visible("110 bpm")
}

test "a link doesn't erase the edits to a friend's street, even if it's the same link" {
  first = open_tab("/#tune={sampler_link}")
  first.press_in("No. 2, step 3", "enter")
  first.close()
  open_tab("/#tune={each(sampler_link, "ATIAAAAA")}").close()
  later = open_tab("/")
  expect later.is_visible("137 bpm") and is_marked(later, "No. 2, step 3")
}

test "a link replaces edits only when it's told to, and that can be undone" {
  tab = open_tab("/#tune={sampler_link}")
  tab.press_in("No. 2, step 3", "enter")
  go_to(tab, "The Last Drop")
  tab.visit("/#tune=ATIAAAAA")
  tab.click("Keep my edits")
  tab.reload()
  expect tab.count(css("dialog")) == 0 and is_marked(tab, "No. 2, step 3")
  tab.visit("/#tune=ATIAAAAA")
  tab.set_storage_full(each(false, true))
  tab.click("Replace my edits")
  expect tab.is_visible("50 bpm") and tab.is_disabled("Start over")
  tab.click("Undo")
  expect is_marked(tab, "No. 2, step 3")
}

test "a damaged link is explained" {
  tab = open_tab("/#tune=AW4D")
  expect tab.is_visible("That link is damaged. It may have been cut short.")
    and tab.is_visible("Swoon Street")
}

test "a recording has four rounds of the piece as it stands" {
  tab = open_tab("/")
  tab.type("Tempo", "200")
  tab.type("Length", "12 steps, waltz")
  download_recording(tab)
  expect tab.downloads().map(it => (it.name, it.body.size))
    == [("Swoon Street.wav", 44 + 4 * (48 * 6615 + 44_100))]
}

test "a recording of a song with several places is one round" {
  set_time_limit(120s)
  tab = open_piece(samples.twinkle())
  download_recording(tab)
  expect tab.downloads().map(it => it.body.size) == [44 + 4 * 25 * 44_100]
}
