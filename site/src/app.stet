import ./game
import ./rules/formation { Goose }
import ./sky/sky { Sky }

view Page() {
  <main
    on.keydown={
      if event.key.size == 1 and Goose.of(event.key.upper_ascii()[0]) is some(goose) {
        game.type_letter(goose)
      }
    }
  >
    <Sky/>
  </main>
}
