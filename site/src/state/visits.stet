// Going from one street to another.
import ../rules/piece { Piece }
import ../rules/shelf { Street }
import ./player
import ./selection
import ./studio

// The piece in a link that would replace someone's edits, until they say which they want.
var waiting: Piece? = none

pub live is_link_waiting = @waiting is not none

pub fn go_to(street: Street) {
  studio.visit(street)
  arrive()
}

pub fn start_over() {
  studio.start_over()
  arrive()
}

pub fn receive(sent: Piece) {
  @waiting = if studio.receive(sent) { none } else { sent }
  arrive()
}

pub fn keep_edits() { @waiting = none }

pub fn replace_edits() {
  studio.receive_over_edits(@waiting.take() else return)
  arrive()
}

fn arrive() {
  selection.clear()
  player.rewind()
}
