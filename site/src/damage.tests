// What the page does when what it saved has been damaged.
import json
import test_tabs { BrowserTab, TabStorageArea, css, open_tab }
import ./audio/speaker { Speaker }
import ./hands { go_to }
import ./listener { Listener }
import ./rules/piece { Piece }
import ./rules/shelf { Shelf, Street }

with test_tabs, Speaker = Listener {}

fn open_with(area: TabStorageArea, saved: Str) -> BrowserTab {
  tab = open_tab("/")
  tab.store(area, "streets", saved)
  tab.reload()
  tab
}

fn notices(tab: BrowserTab) -> List<Text> { tab.texts(css(".toast")) }

test "a bad tempo in one street costs the others nothing" {
  set_time_limit(120s)
  var saved = Shelf { current: :waltz }
  saved.edited[:empty] = Piece { tempo: 77 }
  saved.edited[:waltz] = Piece { ..Street.waltz.original(), tempo: 88 }
  tab = open_with(each(:unsent, :local), json.encode(saved).replace(`"tempo":88`, `"tempo":0`))
  expect tab.is_visible("150 bpm") and tab.is_disabled("Start over")
  expect notices(tab)
    == ["Water Tower Waltz couldn't be read, so it has gone back to its original."]
  go_to(tab, "Your Own Street")
  expect tab.is_visible("77 bpm")
  go_to(tab, "Swoon Street")
  tab.type("Tempo", "99")
  tab.reload()
  expect tab.is_visible("99 bpm") and notices(tab) == []
  go_to(tab, "Your Own Street")
  expect tab.is_visible("77 bpm")
}

test "whichever street is damaged, and however, just that one is lost, and it's named" {
  set_time_limit(120s)
  damaged = Street.all[each(0..8)]
  var saved = Shelf { current: :empty, received: Piece { tempo: 55 } }
  for street in Street.all { saved.edited[street] = Piece { tempo: 60 + Int(street) } }
  whole = json.encode(saved.piece(damaged))
  rubbish = each(
    `null`,
    `{"tempo":70,"tempo":"fast"}`,
    `{"mains":{"pipes":[{"trench":{"from":0,"to":9},"bore":"wide"}]}}`,
  )

  tab = open_with(:unsent, json.encode(saved).replace(whole, rubbish))
  expect notices(tab) == ["{damaged.title} couldn't be read, so it has gone back to its original."]

  tab.type("Tempo", "99")
  _ = saved.edited.swap_remove(damaged)
  saved.edited[:empty] = Piece { tempo: 99 }
  expect json.try_decode<Shelf>(tab.stored(:unsent, "streets") else "") == saved
}
