// What the page does when what it saved has been damaged.
import json
import test_tabs { BrowserTab, TabStorageArea, css, open_tab, wait }
import ./audio/speaker { Speaker }
import ./hands { go_to, is_marked }
import ./listener { Listener }
import ./rules/piece { Piece }
import ./rules/shelf { Shelf, Street }

with test_tabs, Speaker = Listener {}

fn open_with(area: TabStorageArea, saved: Str) -> BrowserTab {
  tab = open_tab("/")
  tab.store(area, "streets", saved)
  tab.reload()
  tab
}

fn notices(tab: BrowserTab) -> List<Text> {
  tab.texts(css(".toast")).map(it => it.replace(" ×", ""))
}

test "a bad tempo in one street costs the others nothing" {
  set_time_limit(120s)
  var saved = Shelf { current: :waltz }
  saved.edited[:empty] = Piece { tempo: 77 }
  saved.edited[:waltz] = Piece { ..Street.waltz.original(), tempo: 88 }
  tab = open_with(each(:unsent, :local), json.encode(saved).replace(`"tempo":88`, `"tempo":0`))
  expect tab.is_visible("150 bpm") and tab.is_disabled("Start over")
  expect notices(tab)
    == ["Water Tower Waltz couldn't be read, so it has gone back to its original."]
  go_to(tab, "Your Own Street")
  expect tab.is_visible("77 bpm")
  go_to(tab, "Swoon Street")
  tab.type("Tempo", "99")
  tab.reload()
  expect tab.is_visible("99 bpm") and notices(tab) == []
  go_to(tab, "Your Own Street")
  expect tab.is_visible("77 bpm")
}

test "whichever street is damaged, and however, just that one is lost, and it's named" {
  set_time_limit(120s)
  damaged = Street.all[each(0..9)]
  var saved = Shelf { current: :empty, received: Piece { tempo: 55 } }
  for street in Street.all { saved.edited[street] = Piece { tempo: 60 + Int(street) } }
  whole = json.encode(saved.piece(damaged))
  rubbish = each(
    `null`,
    `{"tempo":70,"tempo":"fast"}`,
    `{"mains":{"pipes":[{"trench":{"from":0,"to":9},"bore":"wide"}]}}`,
  )

  tab = open_with(:unsent, json.encode(saved).replace(whole, rubbish))
  expect notices(tab) == ["{damaged.title} couldn't be read, so it has gone back to its original."]

  tab.type("Tempo", "99")
  _ = saved.edited.swap_remove(damaged)
  saved.edited[:empty] = Piece { tempo: 99 }
  expect json.try_decode<Shelf>(tab.stored(:unsent, "streets") else "") == saved
}

test "a first visit has no notice" { expect notices(open_tab("/")) == [] }

test "streets that can't be told apart get one notice, and the page works as usual" {
  set_time_limit(120s)
  tab = open_with(each(:unsent, :local), each(`{"edited":[["empty",{"tem`, `{"edited":7}`, ""))
  wait(1m)
  expect notices(tab) == ["The saved streets couldn't be read."]
  tab.type("Tempo", "99")
  tab.reload()
  expect tab.is_visible("99 bpm") and notices(tab) == []
}

// What a crash had taken comes back in this way.
test "damage that arrives after the page has opened is reported too" {
  (text, notice) = each(
    ("?", "The saved streets couldn't be read."),
    (`{"edited":[7,8]}`, "Some of the saved streets couldn't be read. The rest have been kept."),
    (
      `{"received":7}`,
      "The original of A Friend's Street couldn't be read, and is now an empty street.",
    ),
  )
  tab = open_tab("/")
  tab.store(:unsent, "streets", text)
  expect notices(tab) == [notice]
}

test "what an earlier version saved still stands in for streets that can't be told apart" {
  tab = open_with(:local, `{"current":"empty","edited":[["empty",{"tempo":77}]]}`)
  tab.store(:unsent, "streets", "?")
  tab.reload()
  expect tab.is_visible("77 bpm") and notices(tab) == ["The saved streets couldn't be read."]
}

test "the page still works if what was saved is damaged, or nothing more can be" {
  set_time_limit(120s)
  tab = open_with(each(:local, :unsent), `{"current":"swoon","edited":[["swoon",{"tempo":0}]]}`)
  expect tab.is_visible("110 bpm")
  tab.set_storage_full(true)
  tab.click("No. 2, step 3")
  tab.click("No. 2, step 5")
  expect is_marked(tab, "No. 2, step 3") and is_marked(tab, "No. 2, step 5")
}
