// Two Words Flying South. The rules are in rules/, the canvas in sky/ and the controls in panel/.
import browser
import icons { Icon }
import widgets/dialog
import widgets/tooltips
import ./dialogs/flocks { Flocks }
import ./dialogs/help { Help }
import ./dialogs/log { Log }
import ./dialogs/notebook { Notebook }
import ./dialogs/word_book { WordBook }
import ./game
import ./keys
import ./panel/arrival { Arrival }
import ./panel/builder { Builder }
import ./panel/forecast { Forecast }
import ./panel/progress { Progress }
import ./panel/reminder { Reminder }
import ./sky/paint { CanvasLettering, Lettering }
import ./sky/sky { Sky }

with Lettering = CanvasLettering {}

// This costs a feather and undoes days, so every way to it has to ask.
claim before game.find_the_wrong_turn(_) { dialog.confirm returned true }

type Sheet = flocks | log | notebook | word_book | help

var sheet: Sheet? = none

fn listen() {
  keys.watch_clicks()

  // A tab that's only hidden saves nothing, since its V may be on the way to another.
  window.on_pagehide(_ => game.put_away())
}

view Page() {
  <main id="game" tabindex="-1" on.keydown={keys.press(event)} on.mount={listen()}>
    <header>
      <h1>"Two Words Flying South"</h1>
      <SheetButton label="Flocks" icon={icons.bird} opens={:flocks}/>
      <SheetButton label="Flight log" icon={icons.scroll_text} opens={:log}/>
      <SheetButton label="Notebook" icon={icons.notebook_pen} opens={:notebook}/>
      <SheetButton label="Word book" icon={icons.book_open} opens={:word_book}/>
      <SheetButton label="How to play" icon={icons.circle_question_mark} opens={:help}/>
    </header>

    <div class="play">
      <Progress/>
      <Sky/>
      if game.journey.is_home() {
        <Arrival/>
      } else {
        <Reminder/>
        <Forecast/>
        <Builder/>
      }
    </div>
    match @sheet {
      some(:flocks) => <Flocks on.close={@sheet = none}/>
      some(:log) => <Log on.close={@sheet = none}/>
      some(:notebook) => <Notebook on.close={@sheet = none}/>
      some(:word_book) => <WordBook on.close={@sheet = none}/>
      some(:help) => <Help on.close={@sheet = none}/>
      none => {}
    }
    <dialog.ConfirmDialog/>
    <tooltips.Tooltips/>
  </main>
}

view SheetButton(label: Str, icon: icons.Drawing, opens: Sheet) {
  <button class="ghost" aria-label={label} on.click={@sheet = opens}>
    <Icon name={icon}/>
    <span class="wide-only">{label}</span>
  </button>
}
