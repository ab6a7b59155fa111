// The page's shortcuts, and which of its dialogs is open.
import widgets/shortcuts { Command }
import ./ballet
import ./coach
import ./game
import ./saved

pub type Overlay = new_match | rehearsals | help
pub type Action = undo | hint | mute | cancel | open(Overlay)

pub const all: List<Command<Action>> = [
  Command { id: :undo, label: "Undo", keys: "u" },
  Command { id: :hint, label: "Hint", keys: "h" },
  Command { id: :mute, label: "Mute or unmute", keys: "m" },
  Command { id: :cancel, label: "Let go of a dancer, or leave the ballet", keys: "escape" },
  Command { id: :open(:new_match), label: "New match", keys: "n" },
  Command { id: :open(:help), label: "How to play", keys: "?" },
]

pub var overlay: Overlay? = none
var listener = shortcuts.Listener()

pub fn open(chosen: Overlay) { @overlay = chosen }
pub fn close() { @overlay = none }

// One press runs its command once, however long it's held.
pub fn press(event: KeyEvent) {
  command = @listener.press(event, all) else return
  if event.repeat { return }
  is_in_game = ballet.show is none
  match command {
    :undo => if is_in_game { game.undo() }
    :hint => if is_in_game { coach.give_hint() }
    :mute => saved.toggle_sound()
    :cancel => if is_in_game { game.deselect() } else { ballet.close() }
    :open(chosen) => open(chosen)
  }
}
