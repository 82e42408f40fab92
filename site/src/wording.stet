// How numbers, weather and Vs are written, wherever they're shown.
import ./rules/formation { Formation }
import ./rules/weather { Weather }

// Gives "+2", "0" or "−6".
pub fn signed(change: Int) -> Text {
  if change > 0 { "+{change}" } else if change < 0 { "−{-change}" } else { "0" }
}

// Gives "WASP · WIN".
pub fn both_words(formation: Formation) -> Text {
  "{formation.word(:west)} · {formation.word(:east)}"
}

pub fn lead_effect(weather: Weather) -> Text { "lead {signed(weather.lead)}" }

pub fn straggling_effect(weather: Weather) -> Text { "straggle {signed(weather.straggling)}" }

// Gives "west arm −2" or "both arms +1", or none if the arms are as they are in calm air.
pub fn arms_effect(weather: Weather) -> Text? {
  if weather.windward() is some(side) { return "{side.name} arm {signed(weather.shift(side))}" }
  if weather.shared_shift() == 0 { none } else { "both arms {signed(weather.shared_shift())}" }
}
