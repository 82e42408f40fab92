// Playing from the keyboard.
import browser
import widgets/shortcuts { Command }
import ./game
import ./rules/formation { Goose }

pub type Key =
  | proceed
  | switch_side
  | west
  | east
  | earlier
  | later
  | mirror
  | erase
  | clear
  | hint
  | go_back

pub const commands: List<Command<Key>> = [
  Command { id: :proceed, label: "Start the next word, fly, or pencil in", keys: "enter" },
  Command { id: :switch_side, label: "Go to the other arm", keys: "space" },
  Command { id: :west, label: "Go to the west arm", keys: "up" },
  Command { id: :east, label: "Go to the east arm", keys: "down" },
  Command { id: :earlier, label: "Work on the day before", keys: "left" },
  Command { id: :later, label: "Work on the day after", keys: "right" },
  Command { id: :mirror, label: "Swap the two words", keys: "/" },
  Command { id: :erase, label: "Take out the last goose", keys: "backspace" },
  Command { id: :clear, label: "Clear the V", keys: "escape" },
  Command { id: :hint, label: "Ask for a hint", keys: "?" },
  Command { id: :go_back, label: "Go back a day", keys: "mod+z" },
]

var listener = shortcuts.Listener()

pub fn press(event: KeyEvent) {
  if typed_goose(event) is some(goose) {
    event.prevent_default()
    take_focus()
    if not event.repeat { game.type_letter(goose) }
    return
  }

  // A button that has the focus keeps the keys that press it.
  if not event.target_is_self and (event.key == "Enter" or event.key == " ") { return }
  key = @listener.press(event, commands) else return
  if key == :erase or not event.repeat { run(key) }
}

// After a click, Enter and Space should play the game, and not press a button. A dialog keeps its
// clicks from bubbling, so they're captured. A click that a key made has no `detail`.
pub fn watch_clicks() {
  document.on_click(event => if event.detail > 0 { follow_click() }, capture: true)
}

// The focus is taken before the click can open a dialog, and again in case it closed one, which
// hands the focus back to its button.
action follow_click() {
  restart if running

  take_focus()

  // The click's own handlers haven't run yet.
  await sleep(0ms)
  await next_draw()
  take_focus()
}

// `Window.focus` won't do, since it waits for a dialog to open, and gives up once one has closed.
// While a dialog is open, this does nothing.
fn take_focus() { document.element("main#game").focus(prevent_scroll: true) }

fn typed_goose(event: KeyEvent) -> Goose? {
  if event.key.size != 1 or event.ctrl or event.meta or event.alt { return none }
  Goose.of(event.key.upper_ascii()[0])
}

fn run(key: Key) {
  match key {
    :proceed => game.proceed()
    :switch_side => game.switch_side()
    :west => game.choose_side(:west)
    :east => game.choose_side(:east)
    :earlier => game.work_on(game.outlook.ahead - 1)
    :later => game.work_on(game.outlook.ahead + 1)
    :mirror => game.mirror()
    :erase => game.erase()
    :clear => game.clear()
    :hint => game.give_hint()
    :go_back => game.go_back_a_day()
  }
}
