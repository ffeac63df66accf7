import ./samples

fn full_shelf() -> Shelf {
  var saved = Shelf { current: :shared, received: Piece { tempo: 55 } }
  saved.edited[:empty] = Piece { tempo: 77 }
  saved.edited[:waltz] = samples.sampler()
  saved.edited[:shared] = Piece { tempo: 66 }
  saved
}

fn with_damage(before: Str, after: Str) -> Salvage {
  Salvage.of(json.encode(full_shelf()).replace(before, after))
}

test "a slip anywhere in a street loses no other, unless what's left isn't JSON" {
  whole = json.encode(samples.sampler())
  for at in 0..whole.size {
    for slip in ["", "0", "x", "\"", "]"] {
      text = json.encode(full_shelf()).replace(whole, whole[..at] + slip + whole[at + 1..])
      found = Salvage.of(text)
      expect (found.shelf is none) == (RawJson.read_json(text) is none)
      if found.shelf is some(kept) {
        expect kept.piece(:empty).tempo == 77 and kept.piece(:shared).tempo == 66
        expect found.losses == (if kept.edited.has(:waltz) { [] } else { [:street(:waltz)] })
      } else {
        expect found.losses == [:everything]
      }
    }
  }
}

test "a street whose name is damaged is lost by itself" {
  var rest = full_shelf()
  _ = rest.edited.swap_remove(:waltz)
  expect with_damage(`["waltz"`, each(`["walts"`, `[7`, `["empty"`))
    == Salvage { shelf: rest, losses: [:unnamed_street] }
}

test "no street is lost with the name of the one that was open" {
  expect with_damage(`"current":"shared"`, each(`"current":"shred"`, `"current":null`))
    == Salvage { shelf: Shelf { ..full_shelf(), current: :swoon } }
}

test "a friend's street keeps its edits without its original, and a link can't erase them" {
  found = with_damage(`"tempo":55`, `"tempo":0`)
  expect found.losses == [:friends_original]
  var kept = found.shelf else panic("the streets can be told apart")
  expect kept.edited == full_shelf().edited and not kept.receive(samples.sampler())
}

test "a street that was saved before songs is read as it was, even beside a damaged one" {
  (piece, other) = (samples.sampler_saved, each(`{"tempo":77}`, `{"tempo":0}`))
  found = Salvage.of(
    `{"edited":[["waltz",` + piece + `],["empty",` + other + `]],"received":` + piece + "}"
  )
  kept = found.shelf else panic("the streets can be told apart")
  expect kept.piece(:waltz) == samples.sampler() and kept.received == samples.sampler()
  expect found.losses.is_empty() == (kept.piece(:empty).tempo == 77)
}
