// Reads a saved shelf, and keeps what it can of one that's damaged.
import json { Json, RawJson }
import ./piece { Piece }
import ./shelf { Shelf, Street }

pub type Loss = street(Street) | unnamed_street | friends_original | everything

// There's no shelf if the streets can't be told apart.
pub data Salvage { shelf: Shelf?, losses: List<Loss> = [] }

// A shelf whose parts haven't been read yet.
data Parts is Json { current: RawJson?, edited: List<RawJson> = [], received: RawJson? }

pub fn Salvage.of(text: Str) -> Salvage {
  // What can be read whole is read just as it is, with no loss to report.
  claim if json.try_decode<Shelf>(text) is some(whole) { result == Salvage { shelf: whole } }

  if json.try_decode<Shelf>(text) is some(whole) { return Salvage { shelf: whole } }
  parts = json.try_decode<Parts>(text) else return Salvage { shelf: none, losses: [:everything] }

  var kept = Shelf {}, losses = List<Loss>()
  if street_named(parts.current) is some(current) { kept.current = current }
  for entry in parts.edited {
    if keep_entry(edit kept, entry) is some(loss) and not losses.has(loss) { losses.push(loss) }
  }

  if parts.received is some(received) and received.text() != "null" {
    original = json.try_decode<Piece>(received.text())
    if original is none { losses.push(:friends_original) }

    // An empty original keeps the street on the menu, and makes a link ask before replacing it.
    kept.received = original else Piece {}
  }

  Salvage { shelf: kept, losses }
}

fn street_named(name: RawJson?) -> Street? {
  Street.from_name(try json.try_decode<Text>((try name).text()))
}

// An entry is a street's name, and then its piece.
fn keep_entry(edit kept: Shelf, entry: RawJson) -> Loss? {
  items = json.try_decode<List<RawJson>>(entry.text()) else return :unnamed_street
  street = street_named(items.first()) else return :unnamed_street
  if kept.edited.has(street) { return :unnamed_street }
  [_, saved] = items else return :street(street)
  kept.edited[street] = json.try_decode<Piece>(saved.text()) else return :street(street)
  none
}
