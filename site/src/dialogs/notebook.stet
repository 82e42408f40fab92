// The Vs that this flock has flown or planned, by their leader.
import ../game
import ../panel/awkward { AwkwardMark }
import ../rules/formation { letter }
import ../rules/notebook { Tally, found_for }
import ../wording { both_words }
import ./frame { Frame }

pub view Notebook(on.close) {
  <Frame title="Notebook" on.close={on.close()}>
    <p>
      "Every V that you've flown or planned. "
      if not game.journey.is_home() { "Choose one to put it on day {game.outlook.day + 1}. " }
      "The awkward geese are the three that can lead the fewest."
    </p>
    <ul>
      for tally in game.tallies key tally.goose {
        <Leader tally={tally} on.chosen={on.close()}/>
      }
    </ul>
  </Frame>
}

view Leader(tally: Tally, on.chosen) {
  live found = found_for(game.flock, game.notebook, tally.goose)

  <li class="leader">
    <h3>
      <b>{letter(tally.goose)}</b>
      " {@found.size} of {tally.possible}"
      if tally.is_awkward { <em>" "<AwkwardMark/>"awkward"</em> }
    </h3>
    <div>
      for index, formation in @found key index {
        <button
          class="entry"
          disabled={game.journey.is_home()}
          on.click={
            game.choose_v(formation)
            on.chosen()
          }
        >
          {both_words(formation)}
        </button>
      }
    </div>
  </li>
}
