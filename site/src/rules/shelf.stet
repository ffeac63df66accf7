// The streets that can be visited. Each keeps its own edits, so leaving one never loses work.
import json { Json }
import ./jobs { Goal }
import ./piece { Piece }
import ./tunes

pub table Street | title: Str {
  swoon          | "Swoon Street"
  waltz          | "Water Tower Waltz"
  last_drop      | "The Last Drop"
  joy            | "Joy Street"
  empty          | "Your Own Street"
  dry_end        | "Job 1: The Dry End"
  wobble         | "Job 2: Keep the Wobble"
  fire_drill     | "Job 3: Fire Drill"
  shared         | "A Friend's Street"
}

pub fn Street.next(self) -> Street {
  if self is :fire_drill | :shared { :swoon } else { Street.all[Int(self) + 1] }
}

pub fn Street.original(self) -> Piece {
  match self {
    :swoon => tunes.swoon_street()
    :waltz => tunes.water_tower_waltz()
    :last_drop => tunes.the_last_drop()
    :joy => tunes.joy_street()
    :empty | :shared => Piece {}
    :dry_end => tunes.the_dry_end()
    :wobble => tunes.keep_the_wobble()
    :fire_drill => tunes.fire_drill()
  }
}

// A street with no goals is just for play.
pub fn Street.goals(self) -> List<Goal> {
  match self {
    :dry_end => [:steady_from(1), :costs_at_most(18), :same_tune]
    :wobble => [:steady_from(8), :swoons_through(6), :costs_at_most(24), :same_tune]
    :fire_drill => [:steady_from(1), :hydrants_get(17_000), :costs_at_most(23), :same_tune]
    else => []
  }
}

pub fn Street.is_job(self) -> Bool { not @goals().is_empty() }

// `received` is the piece in the last link that was opened.
pub data Shelf {
  current: Street = :swoon,
  edited: Map<Street, Piece> = Map(),
  received: Piece? = none,
}

pub Shelf is Json { is_saved = true }

pub fn Shelf.original(self, street: Street) -> Piece {
  if street == :shared and @received is some(received) { received } else { street.original() }
}

pub fn Shelf.piece(self, street: Street) -> Piece { @edited.get(street) else @original(street) }

pub fn Shelf.is_edited(self, street: Street) -> Bool {
  not @piece(street).is_like(@original(street))
}

// Puts a link's piece on A Friend's Street. Returns false if there are edits in its way.
pub fn Shelf.receive(edit self, sent: Piece) -> Bool {
  // No link erases what someone has made, on any street.
  claim every street, made in old @edited {
    @edited.get(street) == made
      or (street == :shared and (made.is_like(sent) or made.is_like(old @received else Piece {})))
  }

  claim result == (not (old self).is_edited(:shared) or (old self).piece(:shared).is_like(sent))
  claim if result {
    @piece(:shared) == sent and @original(:shared) == sent
  } else {
    identical(self, old self)
  }

  if @is_edited(:shared) and not @piece(:shared).is_like(sent) { return false }
  @edited[:shared] = sent
  @received = sent
  true
}
