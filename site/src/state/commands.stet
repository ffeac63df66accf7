// The keyboard's shortcuts.
import browser
import widgets/shortcuts { Command }
import ./pens { Pen }
import ./player
import ./studio
import ./tools { Tool }

pub type Shortcut =
  | play_or_pause
  | rewind
  | pick_up_tool(Tool)
  | pick_up_pen(Pen)
  | undo
  | redo
  | abandon_drag

pub const all: List<Command<Shortcut>> = [
  Command { id: :play_or_pause, label: "Play or pause", keys: "space" },
  Command { id: :rewind, label: "Rewind, and fill the tank", keys: "r" },
  Command { id: :pick_up_tool(:narrow), label: "Narrow pipe", keys: "1" },
  Command { id: :pick_up_tool(:wide), label: "Wide main", keys: "2" },
  Command { id: :pick_up_tool(:dig), label: "Dig up", keys: "3" },
  Command { id: :pick_up_pen(:mark), label: "Mark steps", keys: "m" },
  Command { id: :pick_up_pen(:strike), label: "Strike marks afresh", keys: "s" },
  Command { id: :undo, label: "Undo", keys: "mod+z" },
  Command { id: :redo, label: "Redo", keys: "mod+shift+z" },
  Command { id: :abandon_drag, label: "Abandon a drag", keys: "escape" },
]

var listener = shortcuts.Listener()

fn has_focus(selector: Str) -> Bool { document.active_element?.matches(selector) else false }

pub fn hear(event: KeyEvent) {
  // A place's handle tells a screen reader that Space drops it, so there it doesn't play.
  if event.key == " " and has_focus(".sortable-handle") { return }

  // A list counts as a text field, and would keep every key. An open one's don't reach the page.
  in_text_field = event.in_text_field and not has_focus("select")
  shortcut = @listener.press(KeyEvent { ..event, in_text_field }, all) else return
  match shortcut {
    :play_or_pause => if not event.repeat { player.play_or_pause() }
    :rewind => player.rewind()
    :pick_up_tool(tool) => tools.pick_up(tool)
    :pick_up_pen(pen) => pens.pick_up(pen)
    :undo => studio.undo()
    :redo => studio.redo()
    :abandon_drag => studio.drop_draft()
  }
}
