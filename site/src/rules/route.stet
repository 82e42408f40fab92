// A route: each day's weather, and a series of formations that's known to bring every goose home.
import ./flock { Flock }
import ./formation { Formation, Goose }
import ./weather { Weather }

pub const starting_energy = 10

// One day's flight.
pub data Leg { weather: Weather, formation: Formation }

pub fn Leg.change(self, goose: Goose) -> Int { @weather.change(@formation.place_of(goose)) }

// Energy is never stored or capped, so it can't drift from the changes that were shown.
pub fn energy_after(legs: [Leg], goose: Goose) -> Int {
  starting_energy + legs.sum(leg => leg.change(goose))
}

pub fn has_led(legs: [Leg], goose: Goose) -> Bool { legs.any(leg => leg.formation.leader == goose) }

// The geese whose turn in front is still to come.
pub fn yet_to_lead(flock: Flock, legs: [Leg]) -> List<Goose> {
  flock.geese.filter(goose => not has_led(legs, goose))
}

// Whether the last of these legs keeps the rules, on a route of this many days: it's two built-in
// words, it wears nobody out, and it leaves a day for each goose that has yet to lead.
pub fn ends_well(flock: Flock, legs: [Leg], days: Int) -> Bool {
  last = legs.last() else return true
  flock.can_form(last.formation)
    and flock.geese.all(goose => energy_after(legs, goose) > 0)
    and yet_to_lead(flock, legs).size <= days - legs.size
}

pub type Route { pub readonly flock: Flock, pub readonly known_way: List<Leg> }
  claim @known_way.size > 0
  // There's no such thing as a route that can't be flown.
  claim every day in 0..@known_way.size {
    ends_well(@flock, @known_way[..day + 1], @known_way.size)
  }

// This is the only way to make a route, so whatever proposes the legs needn't be trusted.
pub fn Route.checked(take flock: Flock, take legs: List<Leg>) -> Route? {
  claim (result is not none)
    == (legs.size > 0
      and every day in 0..legs.size { ends_well(flock, legs[..day + 1], legs.size) })
  claim if result is some(route) { route.flock == flock and route.known_way == legs }

  if legs.is_empty() { return none }
  for day in 0..legs.size {
    if not ends_well(flock, legs[..day + 1], legs.size) { return none }
  }

  Route { flock, known_way: legs }
}

pub fn Route.days(self) -> Size { @known_way.size }

// Days count from 0.
pub fn Route.weather(self, day: Size) -> Weather {
  require day < @days()

  @known_way[day].weather
}
