// Tells the arranger what couldn't be read of the saved streets.
import storage
import widgets/toasts
import ../rules/salvage { Loss, Salvage }
import ./studio { shelf_key }

pub var found = look()

live other_tabs = storage.watch(shelf_key, on.outside_change: look_again())

// What an earlier version saved no longer matters once this one has saved anything.
fn look() -> List<Loss> {
  text = Storage.get(:unsent, shelf_key) else Storage.get(:local, shelf_key) else return []
  Salvage.of(text).losses
}

fn look_again() { @found = look() }

// The notices stay until they're dismissed.
pub fn report() {
  for loss in @found { toasts.show(notice(loss), kind: :warning, duration: 0s) }
}

fn notice(loss: Loss) -> Text {
  match loss {
    :street(lost) => "{lost.title} couldn't be read, so it has gone back to its original."
    :unnamed_street => "Some of the saved streets couldn't be read. The rest have been kept."
    :friends_original =>
      "The original of A Friend's Street couldn't be read, and is now an empty street."
    :everything => "The saved streets couldn't be read."
  }
}
