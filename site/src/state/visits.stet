// Going from one street to another.
import ../rules/piece { Piece }
import ../rules/shelf { Street }
import ./player
import ./selection
import ./studio

pub fn go_to(street: Street) {
  studio.visit(street)
  arrive()
}

pub fn start_over() {
  studio.start_over()
  arrive()
}

pub fn receive(sent: Piece) {
  studio.receive(sent)
  arrive()
}

fn arrive() {
  selection.clear()
  player.rewind()
}
