// Going from one street to another.
import widgets/dialog
import ../rules/piece { Piece }
import ./player
import ./selection
import ./studio
import ./switches

// The piece in a link that would replace someone's edits, until they say which they want.
var waiting: Piece? = none

pub live is_link_waiting = @waiting is not none

// A street starts afresh whichever tab opened it. A new link is a new street too.
task greet_each_street {
  restart on studio.street, studio.original

  // A question about the last street mustn't be answered for this one.
  start_over.stop()
  arrive()
}

pub action start_over() {
  skip if running

  has_agreed = await dialog.confirm(
    "Start over on {studio.street.title}?",
    detail: "Your edits will go. Undo brings them back, until you leave the street or reload.",
    accept: "Start over",
    decline: "Keep my edits",
    is_destructive: true,
  )
  if not has_agreed { return }
  studio.start_over()
  arrive()
}

pub fn receive(sent: Piece) {
  @waiting = if studio.receive(sent) { none } else { sent }
}

pub fn keep_edits() { @waiting = none }

pub fn replace_edits() { studio.receive_over_edits(@waiting.take() else return) }

fn arrive() {
  selection.clear()
  switches.clear()
  player.set_repeating(false)
  player.rewind()
}
