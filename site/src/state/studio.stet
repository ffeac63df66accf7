// The piece that's being arranged.
import ../rules/piece { Piece }
import ../rules/tunes

var kept = tunes.swoon_street()

// A drag works on a draft, which is seen and heard at once, but is only kept when the drag ends.
var draft: Piece? = none

pub live music = @draft else @kept

pub fn change(make_change: fn(edit Piece)) {
  begin_draft()
  change_draft(make_change)
  keep_draft()
}

pub fn begin_draft() {
  keep_draft()
  @draft = @kept
}

// This does nothing once the draft has been kept or dropped.
pub fn change_draft(make_change: fn(edit Piece)) {
  if edit @draft is some(draft) { make_change(edit draft) }
}

pub fn keep_draft() { @kept = @draft.take() else return }

pub fn drop_draft() { @draft = none }
