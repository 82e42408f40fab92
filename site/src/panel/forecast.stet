// Today's weather, and the three days ahead.
import icons { Icon }
import ../game
import ../rules/journey { forecast_days }
import ../rules/weather { Weather }
import ../sky/scene { signed }

// A crosswind's arrow points the way that it blows on the canvas, and so does any other wind's.
table icon_of(weather: Weather) -> icons.Drawing {
  :calm      => icons.sun
  :tailwind  => icons.chevrons_left
  :thermals  => icons.sparkles
  :headwind  => icons.chevrons_right
  :west_wind => icons.chevrons_down
  :east_wind => icons.chevrons_up
}

// What sets this weather apart from calm air.
fn effect_of(weather: Weather) -> Text {
  if weather.windward() is some(side) { return "{side.name} arm {signed(weather.shift(side))}" }
  if weather.west != 0 { return "both arms {signed(weather.west)}" }
  "straggle {signed(weather.straggling)}"
}

pub view WeatherIcon(weather: Weather) {
  <Icon name={icon_of(weather)}/>
}

pub view Forecast() {
  <ol class="forecast" aria-label="Forecast">
    for ahead, weather in game.journey.forecast() key ahead {
      <li class="weather-{weather.name}" class.today={ahead == 0}>
        <span class="day">
          if ahead == 0 { "Today" } else { "Day {game.journey.flown.size + ahead + 1}" }
        </span>
        <WeatherIcon weather={weather}/>
        <strong>{weather.title}</strong>
        <small>"lead {signed(weather.lead)}"</small>
        <small>{effect_of(weather)}</small>
      </li>
    }
    if game.journey.forecast().size <= forecast_days {
      <li class="weather-home">
        <span class="day">"Then"</span><Icon name={icons.house}/><strong>"Home"</strong>
      </li>
    }
  </ol>
}
