// A forecast day, judged as if the plans before it had been flown.
import ./formation { Formation, Goose }
import ./journey { Journey, forecast_days }
import ./route { energy_after }
import ./score { Score }
import ./trip { Trip }
import ./weather { Weather }

pub type Verdict = good | refused | unchecked

// `day` counts from 0, and is `ahead` days from today. `settled` is the journey as it would stand
// after the good plans before that day, which stop short of it if one is missing or refused.
pub type Outlook { pub readonly day: Int, pub readonly ahead: Size, pub readonly settled: Journey }
  claim @day - @ahead <= @settled.flown.size <= @day
  // No day beyond the forecast can be looked at.
  claim @ahead <= forecast_days and @ahead <= @day
  claim @ahead == 0 or @day < @settled.route.days()

// Whether `later` is this journey, gone on by nothing but the trip's plans.
pub spec fn follows_plans(later: Journey, journey: Journey, trip: Trip) -> Bool {
  identical(later.route, journey.route)
    and journey.flown.size <= later.flown.size
    and later.flown[..journey.flown.size] == journey.flown
    and every day in journey.flown.size..later.flown.size {
      trip.plan_for(journey.route, day) == later.flown[day].formation
    }
}

// Reads only the plans of the days before this one. There's a today even at home, with no weather.
pub fn Outlook.new(journey: Journey, trip: Trip, ahead: Size) -> Outlook {
  require ahead == 0 or ahead < journey.forecast().size
  claim result.ahead == ahead and result.day == journey.flown.size + ahead

  // It flies nothing but the plans, and stops short only at one that's missing or refused.
  claim follows_plans(result.settled, journey, trip)
  claim if not result.is_checked()
      and trip.plan_for(journey.route, result.settled.flown.size) is some(plan) {
    result.settled.refusal(plan) is not none
  }

  day = journey.flown.size + ahead
  var settled = copy journey
  for earlier in journey.flown.size..day {
    invariant settled.flown.size == earlier and follows_plans(settled, journey, trip)

    settled.fly(trip.plan_for(journey.route, earlier) else break) catch _ { break }
  }

  Outlook { day, ahead, settled }
}

pub fn Outlook.is_today(self) -> Bool { @ahead == 0 }

pub fn Outlook.is_checked(self) -> Bool { @settled.flown.size == @day }

pub fn Outlook.weather(self) -> Weather? {
  claim if @day < @settled.route.days() {
    result == @settled.route.weather(@day)
  } else {
    result is none
  }

  @settled.route.known_way.get(@day)?.weather
}

// What a goose would set out with that day, or none if the day is unchecked.
pub fn Outlook.energy(self, goose: Goose) -> Int? {
  claim (result is none) == (@settled.flown.size < @day)

  if @is_checked() { @settled.energy(goose) } else { none }
}

// What flying this formation that day would do to a goose's energy.
pub fn Outlook.preview(self, formation: Formation, goose: Goose) -> Int {
  claim if @is_checked() { result == @settled.preview(formation, goose) }
  claim if @weather() is some(weather) { result == weather.change(formation.place_of(goose)) }

  weather = @weather() else return 0
  weather.change(formation.place_of(goose))
}

// Anything less than two built-in words is no plan, and has no verdict.
pub fn Outlook.verdict(self, formation: Formation) -> Verdict? {
  claim (result is none) == not @settled.route.flock.can_form(formation)
  claim (result == :good) == (@is_checked() and @settled.refusal(formation) is none)
  claim if result is some(verdict) { (verdict == :unchecked) == not @is_checked() }

  if not @settled.route.flock.can_form(formation) { return none }
  if not @is_checked() { return Verdict.unchecked }
  if @settled.refusal(formation) is none { Verdict.good } else { Verdict.refused }
}

// How the flock would come home, if this V is good and this is the last day.
pub fn Outlook.landing(self, formation: Formation) -> Score? {
  claim (result is not none) == (@verdict(formation) == :good and @day + 1 == @settled.route.days())

  spec route = @settled.route
  claim if result is some(score) {
    score.energy
        == route.flock.geese.sum(goose => @settled.energy(goose) + @preview(formation, goose))
      and score.target == route.flock.geese.sum(goose => energy_after(route.known_way, goose))
  }

  if not @is_checked() { return none }
  var landed = copy @settled
  landed.fly(formation) catch _ { return none }
  if landed.is_home() { Score(landed, false) } else { none }
}

// What the forecast shows of a day.
pub data Card { day: Int, weather: Weather, leader: Goose?, verdict: Verdict? }

pub fn cards_for(journey: Journey, trip: Trip) -> List<Card> {
  claim result.map(card => card.weather) == journey.forecast()
  claim every ahead, card in result {
    spec plan = trip.plan_for(journey.route, journey.flown.size + ahead)
    card.day == journey.flown.size + ahead
      and card.leader == plan?.leader
      and card.verdict == Outlook(journey, trip, ahead).verdict(plan else Formation())
  }

  forecast = journey.forecast()
  List.filled_by(forecast.size, ahead => {
    outlook = Outlook(journey, trip, ahead)
    plan = trip.plan_for(journey.route, outlook.day) else Formation()
    Card {
      day: outlook.day,
      weather: forecast[ahead],
      leader: plan.leader,
      verdict: outlook.verdict(plan),
    }
  })
}

// The harm: a plan is shown as good, and the player flies the days before it as planned, and then
// it's refused or gives other energies. `later` is the save on the morning of the plan's day.
pub proof fn a_good_plan_flies_as_it_was_shown(
  journey: Journey,
  trip: Trip,
  ahead: Size,
  plan: Formation,
  later: Trip,
) {
  require ahead < journey.forecast().size

  spec route = journey.route
  spec shown = Outlook(journey, trip, ahead)

  require shown.verdict(plan) == :good
  require follows_plans(later.resume(route), journey, trip)
  require later.resume(route).flown.size == shown.day

  claim later.after_flying(route, plan) returns flown and every goose: Goose {
    shown.energy(goose) is some(energy)
      and flown.resume(route).energy(goose) == energy + shown.preview(plan, goose)
  }
}

// The days before a checked one all have good plans, so that morning can be reached.
pub proof fn only_good_plans_come_before_a_checked_day(journey: Journey, trip: Trip, ahead: Size) {
  require ahead + 1 < journey.forecast().size

  spec plan = trip.plan_for(journey.route, journey.flown.size + ahead) else Formation()
  claim Outlook(journey, trip, ahead + 1).is_checked()
    == (Outlook(journey, trip, ahead).verdict(plan) == :good)

  spec before = Outlook(journey, trip, ahead).settled
  spec after = Outlook(journey, trip, ahead + 1).settled
  spec shared = min(before.flown.size, after.flown.size)
  prove before.flown[..shared] == after.flown[..shared]
}

// Today needs no plans, so its energies, previews and refusals are the journey's own.
pub proof fn today_is_always_checked(journey: Journey, trip: Trip) {
  spec today = Outlook(journey, trip, 0)
  claim today.is_checked() and today.settled == journey and today.weather() == journey.today()
  claim every goose: Goose { today.energy(goose) == journey.energy(goose) }
}
