// The piece that's being arranged. Every change is saved in the browser, and can be undone.
import storage
import extra/undo { History }
import ../rules/piece { Piece }
import ../rules/salvage { Salvage }
import ../rules/shelf { Shelf, Street }

pub const shelf_key = "streets"

fn read_shelf(text: Str) -> Shelf? { Salvage.of(text).shelf }

// Only :unsent outlasts a crash of the browser. Earlier versions of the page saved to :local, and
// what they left there stands in until the first change.
live saved_earlier = storage.slot(shelf_key, Shelf {}, from_text: read_shelf)

live saved = storage.slot(
  shelf_key,
  @saved_earlier.value,
  from_text: read_shelf,
  area: :unsent,
  on.outside_change: forget_history(),
)

var history = History<Piece>.new()

// A drag works on a draft, which is seen and heard at once, but is only kept when the drag ends.
var draft: Piece? = none

pub live street = @saved.value.current
pub live original = @saved.value.original(@street)
pub live kept = @saved.value.piece(@street)
pub live music = @draft else @kept
pub live is_edited = @saved.value.is_edited(@street)
pub live has_received = @saved.value.received is not none
pub live has_draft = @draft is not none
pub live can_undo = @history.can_undo()
pub live can_redo = @history.can_redo()

pub fn change(make_change: fn(edit Piece)) {
  begin_draft()
  change_draft(make_change)
  keep_draft()
}

pub fn begin_draft() {
  keep_draft()
  @draft = @kept
}

// This does nothing once the draft has been kept or dropped.
pub fn change_draft(make_change: fn(edit Piece)) {
  var changed = @draft.take() else return
  make_change(edit changed)
  @draft = changed
}

pub fn keep_draft() {
  finished = @draft.take() else return
  if finished == @kept { return }
  @history.record(@kept)
  save(finished)
}

pub fn drop_draft() { @draft = none }

fn save(latest: Piece) {
  visited = @street
  @saved.change(it => it.edited[visited] = copy latest)
}

pub fn undo() {
  keep_draft()
  var earlier = copy @kept
  if @history.undo(edit earlier) { save(earlier) }
}

pub fn redo() {
  keep_draft()
  var later = copy @kept
  if @history.redo(edit later) { save(later) }
}

pub fn start_over() { change(it => it = copy @original) }

pub fn visit(chosen: Street) {
  if chosen == @street { return }
  keep_draft()
  forget_history()
  @saved.change(it => it.current = chosen)
}

// This replaces the last link's piece, which Undo brings back. If that has been edited,
// it's shown instead, and the result is false.
pub fn receive(sent: Piece) -> Bool {
  visit(:shared)
  keep_draft()
  replaced: Piece? = if @has_received and not sent.is_like(@kept) { @kept } else { none }
  if not @saved.change(it => it.receive(sent)) { return false }
  if replaced is some(earlier) { @history.record(earlier) }
  true
}

// This is for when the arranger has agreed to give up their edits.
pub fn receive_over_edits(sent: Piece) {
  visit(:shared)
  change(it => it = copy sent)
  if not receive(sent) { panic("the street already has this piece") }
}

fn forget_history() {
  @history.clear()
  @draft = none
}
