// The streets that can be visited. Each keeps its own edits, so leaving one never loses work.
import json { Json }
import ./piece { Piece }
import ./tunes

pub table Street | title: Str {
  swoon          | "Swoon Street"
  waltz          | "Water Tower Waltz"
  last_drop      | "The Last Drop"
  empty          | "Your Own Street"
}

pub fn Street.original(self) -> Piece {
  match self {
    :swoon => tunes.swoon_street()
    :waltz => tunes.water_tower_waltz()
    :last_drop => tunes.the_last_drop()
    :empty => Piece {}
  }
}

pub data Shelf { current: Street = :swoon, edited: Map<Street, Piece> = Map() }

pub Shelf is Json

pub fn Shelf.open_piece(self) -> Piece { @edited.get(@current) else @current.original() }
