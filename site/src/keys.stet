// Playing from the keyboard.
import widgets/shortcuts { Command }
import ./game
import ./rules/formation { Goose }

pub type Key = proceed | switch_side | west | east | mirror | erase | clear | hint | go_back

pub const commands: List<Command<Key>> = [
  Command { id: :proceed, label: "Start the next word, or fly", keys: "enter" },
  Command { id: :switch_side, label: "Go to the other arm", keys: "space" },
  Command { id: :west, label: "Go to the west arm", keys: "up" },
  Command { id: :east, label: "Go to the east arm", keys: "down" },
  Command { id: :mirror, label: "Swap the two words", keys: "/" },
  Command { id: :erase, label: "Take out the last goose", keys: "backspace" },
  Command { id: :clear, label: "Clear the V", keys: "escape" },
  Command { id: :hint, label: "Ask for a hint", keys: "?" },
  Command { id: :go_back, label: "Go back a day", keys: "mod+z" },
]

var listener = shortcuts.Listener()

pub fn press(event: KeyEvent) {
  if typed_goose(event) is some(goose) {
    event.prevent_default()
    take_focus()
    if not event.repeat { game.type_letter(goose) }
    return
  }

  // A button that has the focus keeps the keys that press it.
  if not event.target_is_self and (event.key == "Enter" or event.key == " ") { return }
  key = @listener.press(event, commands) else return
  if key == :erase or not event.repeat { run(key) }
}

// Moves the focus off whichever button has it, so that Enter and Space play the game.
pub fn take_focus() { Window.focus("game") }

fn typed_goose(event: KeyEvent) -> Goose? {
  if event.key.size != 1 or event.ctrl or event.meta or event.alt { return none }
  Goose.of(event.key.upper_ascii()[0])
}

fn run(key: Key) {
  match key {
    :proceed => game.proceed()
    :switch_side => game.switch_side()
    :west => game.choose_side(:west)
    :east => game.choose_side(:east)
    :mirror => game.mirror()
    :erase => game.erase()
    :clear => game.clear()
    :hint => game.give_hint()
    :go_back => game.go_back_a_day()
  }
}
