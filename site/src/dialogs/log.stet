// The days that have been flown. Once the flock is home, the known way can be shown beside them.
import fields
import extra/data_table
import ../game
import ../rules/journey { Journey }
import ../rules/route { energy_after }
import ../wording { both_words }
import ./frame { Frame }

data Entry { day: Int, weather: Text, words: Text, energy: Int, known_words: Text }
Entry is fields.Fields

fn entries_of(journey: Journey) -> List<Entry> {
  List.filled_by(journey.flown.size, day => Entry {
    day: day + 1,
    weather: journey.flown[day].weather.title,
    words: both_words(journey.flown[day].formation),
    energy: journey.route.flock.geese.sum(goose => energy_after(journey.flown[..day + 1], goose)),
    known_words: both_words(journey.route.known_way[day].formation),
  })
}

fn columns_for(shows_known_way: Bool) -> List<data_table.Column> {
  var columns: List<data_table.Column> = [
    data_table.column("day", "Day", sortable: false, numeric: true),
    data_table.column("weather", "Weather", sortable: false),
    data_table.column("words", "Your words", sortable: false),
    data_table.column("energy", "Energy", sortable: false, numeric: true),
  ]
  if shows_known_way {
    columns.push(data_table.column("known_words", "The old gander's", sortable: false))
  }

  columns
}

pub view Log(on.close) {
  live columns = columns_for(game.journey.is_home() and game.trip.was_helped)
  live table = data_table.table(entries_of(game.journey), entry => "{entry.day}", @columns)

  <Frame title="Flight log" on.close={on.close()}>
    <data_table.Table
      class="days"
      table={@table}
      label="Days flown"
      empty="The flock hasn't set out yet."
      cards={false}
    />
    if not game.journey.is_home() {
      <p class="muted">"Get home, and you can see here how the old gander flew this route."</p>
    } else if not game.trip.was_helped {
      <p>
        "If you look at how the old gander flew, this landing keeps its feathers, but later landings in this weather will count as helped."
      </p>
      <footer>
        <button class="primary" on.click={game.accept_help()}>"Show his words"</button>
      </footer>
    }
  </Frame>
}
