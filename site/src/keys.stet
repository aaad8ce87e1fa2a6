// The keyboard's shortcuts.
import widgets/shortcuts { Command }
import ./desk
import ./navigation
import ./typing

type Shortcut = undo | redo | previous_pages | next_pages

const everywhere = [
  Command { id: Shortcut.undo, label: "Undo", keys: "mod+z" },
  Command { id: Shortcut.redo, label: "Redo", keys: "mod+shift+z" },
]

const in_the_book = [
  Command { id: Shortcut.previous_pages, label: "Previous pages", keys: "left" },
  Command { id: Shortcut.next_pages, label: "Next pages", keys: "right" },
]

live commands: List<Command<Shortcut>> = if navigation.section == :book {
  everywhere[..] + in_the_book
} else {
  everywhere
}

var listener = shortcuts.Listener()

pub fn press(event: KeyEvent) {
  if event.key == "Enter" { return typing.end_if_taken_back() }

  // The listener would leave a text field its Ctrl+Z, as it does its arrows.
  shortcut = @listener.press(KeyEvent { ..event, in_text_field: false }, everywhere)
    else @listener.press(event, @commands)
    else return
  match shortcut {
    :undo => if not typing.undo(event.handle) {
      typing.end()
      desk.step_back()
    }
    :redo => if not typing.redo(event.handle) {
      typing.end()
      desk.step_forward()
    }
    :previous_pages => navigation.turn(-1)
    :next_pages => navigation.turn(1)
  }
}

// A control that has its own use for the arrow keys calls this, so that they don't turn the pages.
pub fn keep_arrows(event: KeyEvent) {
  if event.key.starts_with("Arrow") { event.stop_propagation() }
}
