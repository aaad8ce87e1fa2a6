// The keyboard's shortcuts.
import widgets/shortcuts { Command }
import ./desk
import ./place

type Shortcut = undo | redo | previous_pages | next_pages

const everywhere = [
  Command { id: Shortcut.undo, label: "Undo", keys: "mod+z" },
  Command { id: Shortcut.redo, label: "Redo", keys: "mod+shift+z" },
]

const in_the_book = [
  Command { id: Shortcut.previous_pages, label: "Previous pages", keys: "left" },
  Command { id: Shortcut.next_pages, label: "Next pages", keys: "right" },
]

live commands: List<Command<Shortcut>> = if place.section == :book {
  everywhere[..] + in_the_book
} else {
  everywhere
}

var listener = shortcuts.Listener()

pub fn press(event: KeyEvent) {
  shortcut = @listener.press(event, @commands) else return
  match shortcut {
    :undo => desk.step_back()
    :redo => desk.step_forward()
    :previous_pages => place.turn(-1)
    :next_pages => place.turn(1)
  }
}

// A control that has its own use for the arrow keys calls this, so that they don't turn the pages.
pub fn keep_arrows(event: KeyEvent) {
  if event.key.starts_with("Arrow") { event.stop_propagation() }
}
