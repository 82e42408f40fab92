// Today and the three days ahead, each with its weather and its plan.
import icons { Icon }
import ../game
import ../rules/formation { letter }
import ../rules/journey { forecast_days }
import ../rules/outlook { Card }
import ../rules/weather { Weather }
import ../wording { arms_effect, lead_effect, straggling_effect }

// A crosswind's arrow points the way that it blows on the canvas, and so does any other wind's.
table icon_of(weather: Weather) -> icons.Drawing {
  :calm      => icons.sun
  :tailwind  => icons.chevrons_left
  :thermals  => icons.sparkles
  :headwind  => icons.chevrons_right
  :west_wind => icons.chevrons_down
  :east_wind => icons.chevrons_up
}

pub view WeatherIcon(weather: Weather) {
  <Icon name={icon_of(weather)}/>
}

pub view Forecast() {
  <ol class="forecast" aria-label="Forecast">
    for ahead, card in game.cards key ahead { <Day ahead={ahead} card={card}/> }
    if game.cards.size <= forecast_days {
      <li class="weather-home">
        <div class="card">
          <span class="day">"Then"</span><Icon name={icons.house}/><strong>"Home"</strong>
        </div>
      </li>
    }
  </ol>
}

view Day(ahead: Size, card: Card) {
  <li class="weather-{card.weather.name}" class.today={ahead == 0}>
    <button
      class="card plain"
      aria-pressed={ahead == game.outlook.ahead}
      on.click={game.work_on(ahead)}
    >
      <span class="day">
        if ahead == 0 { "Today" } else { "Day {card.day + 1}" }
      </span>
      <WeatherIcon weather={card.weather}/>
      <strong>{card.weather.title}</strong>
      <small>{lead_effect(card.weather)}</small>
      <small>{arms_effect(card.weather) else straggling_effect(card.weather)}</small>
      if card.leader is some(leader) and card.verdict is some(verdict) {
        <span class="plan plan-{verdict.name}"><b>{letter(leader)}</b>" {verdict.name}"</span>
      } else {
        <span class="plan">"no plan"</span>
      }
    </button>
  </li>
}
