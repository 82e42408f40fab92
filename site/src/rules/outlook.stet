// A forecast day, judged as if the plans before it had been flown.
import ./formation { Formation, Goose }
import ./journey { Journey, forecast_days }
import ./logbook { Score, Trip }
import ./route { energy_after }
import ./weather { Weather }

pub type Verdict = good | refused | unchecked

// `day` counts from 0, and is `ahead` days from today. `settled` is the journey as it would stand
// after the good plans before that day, which stop short of it if one is missing or refused.
pub type Outlook { pub readonly day: Int, pub readonly ahead: Size, pub readonly settled: Journey }
  claim @day - @ahead <= @settled.flown.size <= @day
  // No day beyond the forecast can be looked at.
  claim @ahead <= forecast_days and @ahead <= @day
  claim @ahead == 0 or @day < @settled.route.days()

// There's a today even at home, where it has no weather.
pub fn Outlook.today(take journey: Journey) -> Outlook {
  Outlook { day: journey.flown.size, ahead: 0, settled: journey }
}

// Reads only the plans of the days before this one.
pub fn Outlook.new(journey: Journey, trip: Trip, ahead: Size) -> Outlook {
  require ahead == 0 or ahead < journey.forecast().size

  day = journey.flown.size + ahead
  var settled = copy journey
  for earlier in journey.flown.size..day {
    settled.fly(trip.plan_for(journey.route, earlier) else break) catch _ { break }
  }

  Outlook { day, ahead, settled }
}

pub fn Outlook.is_today(self) -> Bool { @ahead == 0 }

pub fn Outlook.is_checked(self) -> Bool { @settled.flown.size == @day }

pub fn Outlook.weather(self) -> Weather? { @settled.route.known_way.get(@day)?.weather }

// What a goose would set out with that day, or none if the day is unchecked.
pub fn Outlook.energy(self, goose: Goose) -> Int? {
  if @is_checked() { @settled.energy(goose) } else { none }
}

// What flying this formation that day would do to a goose's energy.
pub fn Outlook.preview(self, formation: Formation, goose: Goose) -> Int {
  claim if @is_checked() { result == @settled.preview(formation, goose) }

  weather = @weather() else return 0
  weather.change(formation.place_of(goose))
}

// Anything less than two built-in words is no plan, and has no verdict.
pub fn Outlook.verdict(self, formation: Formation) -> Verdict? {
  claim (result is none) == not @settled.route.flock.can_form(formation)
  claim (result == :good) == (@is_checked() and @settled.refusal(formation) is none)
  claim if result is some(verdict) { (verdict == :unchecked) == not @is_checked() }

  if not @settled.route.flock.can_form(formation) { return none }
  if not @is_checked() { return Verdict.unchecked }
  if @settled.refusal(formation) is none { Verdict.good } else { Verdict.refused }
}

// How the flock would come home, if this V is good and this is the last day.
pub fn Outlook.landing(self, formation: Formation) -> Score? {
  claim (result is not none) == (@verdict(formation) == :good and @day + 1 == @settled.route.days())

  spec route = @settled.route
  claim if result is some(score) {
    score.energy
        == route.flock.geese.sum(goose => @settled.energy(goose) + @preview(formation, goose))
      and score.target == route.flock.geese.sum(goose => energy_after(route.known_way, goose))
  }

  if not @is_checked() { return none }
  var landed = copy @settled
  landed.fly(formation) catch _ { return none }
  if landed.is_home() { Score(landed, false) } else { none }
}

// What the forecast shows of a day.
pub data Card { day: Int, weather: Weather, leader: Goose?, verdict: Verdict? }

pub fn cards_for(journey: Journey, trip: Trip) -> List<Card> {
  claim result.map(card => card.weather) == journey.forecast()
  claim every ahead, card in result {
    spec plan = trip.plan_for(journey.route, journey.flown.size + ahead)
    card.day == journey.flown.size + ahead
      and card.leader == plan?.leader
      and card.verdict == Outlook(journey, trip, ahead).verdict(plan else Formation())
  }

  forecast = journey.forecast()
  List.filled_by(forecast.size, ahead => {
    outlook = Outlook(journey, trip, ahead)
    plan = trip.plan_for(journey.route, outlook.day) else Formation()
    Card {
      day: outlook.day,
      weather: forecast[ahead],
      leader: plan.leader,
      verdict: outlook.verdict(plan),
    }
  })
}
