// Two Words Flying South. The rules are in rules/, the canvas in sky/ and the controls in panel/.
import widgets/tooltips
import ./keys
import ./panel/builder { Builder }
import ./panel/forecast { Forecast }
import ./panel/progress { Progress }
import ./sky/sky { Sky }

view Page() {
  <main id="game" tabindex="-1" on.keydown={keys.press(event)}>
    <header>
      <h1>"Two Words Flying South"</h1>
    </header>

    // After a click, Enter should fly the flock, and not press the same button again.
    <div class="play" role="presentation" on.click={if event.click_count > 0 { keys.take_focus() }}>
      <Progress/>
      <Forecast/>
      <Sky/>
      <Builder/>
    </div>
    <tooltips.Tooltips/>
  </main>
}
