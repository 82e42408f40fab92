// Every word that this flock knows, by its leader.
import widgets/tabs
import ../game
import ../rules/formation { Goose, arm_length, letter }
import ./frame { Frame }

pub view WordBook(on.close) {
  <Frame title="Word book" on.close={on.close()}>
    if game.trip.was_helped {
      <Pages/>
    } else {
      <p>
        "These geese know {game.flock.words.size} words, of two to six letters. "
        if game.journey.is_home() {
          "If you look them up, this landing keeps its feathers, but later landings in this weather will count as helped."
        } else {
          "Looking them up counts as a hint, and costs a feather."
        }
      </p>
      <footer>
        <button class="primary" on.click={game.accept_help()}>"Open the book"</button>
      </footer>
    }
  </Frame>
}

view Pages() {
  var leader: Goose = game.draft.formation.leader else game.flock.geese[0]

  <tabs.Tabs
    id="leaders"
    class="leaders"
    aria-label="Leader"
    items={game.flock.geese}
    selected={@leader}
    on.select={@leader = value}
  >
    view label(goose) { {letter(goose)} }
  </tabs.Tabs>
  <tabs.Panel id="leaders">
    <dl>
      for size in reverse 2..=arm_length + 1 {
        words = game.flock.words.filter(word => word[0] == @leader and word.size == size)
        if words.is_empty() { continue }
        <dt>"{size} letters"</dt>
        <dd>{words.join(" ")}</dd>
      }
    </dl>
  </tabs.Panel>
}
