// The page's shortcuts, and which of its dialogs is open.
import widgets/shortcuts { Command }
import ./ballet
import ./cast { Delay }
import ./coach
import ./entrances
import ./game
import ./settings

pub type Overlay = new_match | rehearsals | help | uncopied_link(Text)
pub type Action = undo | hint | delay(Delay) | mute | cancel | open(Overlay)

pub const all: List<Command<Action>> = [
  Command { id: :undo, label: "Undo", keys: "u" },
  Command { id: :hint, label: "Hint", keys: "h" },
  Command { id: :delay(1), label: "Cast a dancer 1 cue late", keys: "1" },
  Command { id: :delay(2), label: "Cast a dancer 2 cues late", keys: "2" },
  Command { id: :delay(3), label: "Cast a dancer 3 cues late", keys: "3" },
  Command { id: :mute, label: "Mute or unmute", keys: "m" },
  Command { id: :cancel, label: "Let go of a dancer, or leave the ballet", keys: "escape" },
  Command { id: :open(:new_match), label: "New match", keys: "n" },
  Command { id: :open(:help), label: "How to play", keys: "?" },
]

pub var overlay: Overlay? = none
var listener = shortcuts.Listener()

pub fn open(chosen: Overlay) { @overlay = chosen }
pub fn close() { @overlay = none }

// One press runs its command once, however long it's held.
pub fn press(event: KeyEvent) {
  command = @listener.press(event, all) else return
  if event.repeat { return }
  is_in_game = ballet.show is none
  match command {
    :undo => if is_in_game { game.undo() }
    :hint => if is_in_game { coach.give_hint() }
    :delay(delay) => if is_in_game { entrances.choose_delay(delay) }
    :mute => settings.toggle_sound()
    :cancel => if is_in_game { game.forget_choices() } else { ballet.close() }
    :open(chosen) => open(chosen)
  }
}
