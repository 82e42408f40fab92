// The migrations that a player can choose from, and how each gets its weather.
import json { Json }
import random
import ./flock { Flock, formations_of }
import ./route { Route }
import ./search { Search }
import ./weather { Weather }

// The known way never takes a goose below `reserve`, so a larger one leaves more room for mistakes.
pub table Course | letters: Str | level: Str | days: Size | reserve: Int {
  waypoints      | "WAYPOINTS"  | "Gentle"   | 10         | 4
  snowflake      | "SNOWFLAKE"  | "Gentle"   | 11         | 4
  lakefront      | "LAKEFRONT"  | "Brisk"    | 12         | 3
  nightjars      | "NIGHTJARS"  | "Brisk"    | 10         | 1
  wayfinder      | "WAYFINDER"  | "Wild"     | 14         | 3
  dragonfly      | "DRAGONFLY"  | "Wild"     | 16         | 3
}

pub Course is Json

// The weather is dealt from this, like cards, so that no route gets only one kind.
const deck: List<Weather> = [
  :calm, :west_wind, :east_wind, :headwind, :tailwind, :thermals, :west_wind, :east_wind,
]

const search_width = 8

// Saves hold lower seeds from before new weather had to have a headwind, and those keep their
// routes. The seed says which kind it is, since an older tab would drop a new field when it saved.
const first_headwind_seed = 1_000_000_002
const headwind_seeds = 1_000_000_000

// A seed for New weather.
pub fn draw_seed() -> Int {
  claim result >= first_headwind_seed

  first_headwind_seed + Random.below(headwind_seeds)
}

// The kinds of weather that a route has at least one day of, however much it's softened.
fn kept_for(seed: Int) -> List<Weather> {
  if seed < first_headwind_seed { [] } else { [:headwind, :west_wind, :east_wind] }
}

pub fn Course.flock(self) -> Flock {
  Flock.named(@letters) else panic("a course's name is nine different letters")
}

// Deals the weather, and then softens it a day at a time, until there's a way home in everyday
// words. The same seed always gives the same route.
pub fn Course.route(self, seed: Int) -> Route {
  claim result.days() == @days
  claim if seed >= first_headwind_seed {
    every wind in [Weather.headwind, Weather.west_wind, Weather.east_wind] {
      any day in 0..result.days() { result.weather(day) == wind }
    }
  }

  // The harm: a headwind comes before the player has had a day to get ready for it.
  claim if seed >= first_headwind_seed { result.weather(0) != :headwind }

  flock = @flock()
  search = @search(flock)
  var rng = random.new(seed)
  kept = kept_for(seed)
  var weather = deal(@days, edit rng)
  while not can_keep(weather, kept) { weather = deal(@days, edit rng) }
  loop {
    if search.way_home(flock, [], weather) is some(legs) {
      return Route.checked(flock, legs) else panic("the search broke a rule")
    }

    soften(edit weather, kept, edit rng)
  }
}

// The known way keeps to words that a player could be expected to find.
fn Course.search(self, flock: Flock) -> Search {
  formations = formations_of(flock.everyday_words.filter(word => word.size <= 5))
  Search { formations, width: search_width, reserve: @reserve }
}

fn deal(days: Size, edit rng: random.Rng) -> List<Weather> {
  claim result.size == days

  var weather = List<Weather>()
  while weather.size < days {
    weather.append(rng.sample(deck, min(deck.size, days - weather.size)))
  }

  weather
}

// A headwind on the first day would take any leader below most courses' reserve.
fn can_keep(weather: [Weather], kept: [Weather]) -> Bool {
  kept.all(kind => weather.has(kind)) and not (kept.has(:headwind) and weather[0] == :headwind)
}

// Crosswinds are the last to go, since they're what makes the two arms differ.
fn soften(edit weather: List<Weather>, kept: [Weather], edit rng: random.Rng) {
  claim weather.size == old weather.size
  claim every kind in kept {
    if (old weather).has(kind) { weather.has(kind) }
  }

  claim every day, kind in weather { kind != :headwind or (old weather)[day] == :headwind }

  rough_days = List.filled_by(weather.size, day => day).filter(day => {
    is_last_kept = kept.has(weather[day]) and weather.count(it => it == weather[day]) == 1
    weather[day] != :thermals and not is_last_kept
  })

  straight_days = rough_days.filter(day => weather[day].windward() is none)
  day = rng.choice(if straight_days.is_empty() { rough_days } else { straight_days })
    else panic("there's no way home even in the best weather")
  weather[day] = softer(weather[day])
}

table softer(weather: Weather) -> Weather {
  :headwind or :west_wind or :east_wind => :calm
  :calm                                 => :tailwind
  :tailwind or :thermals                => :thermals
}
