// The player's progress along a route. Flying a day is the only way forward.
import ./formation { Formation, Goose, Side }
import ./route { Leg, Route, ends_well, energy_after, has_led, yet_to_lead }
import ./weather { Weather }

pub const forecast_days = 3

pub type Refusal =
  | already_home
  | not_two_words
  | would_wear_out(geese: List<Goose>)
  // Every day that's left is needed for one of these geese to lead.
  | must_be_led_by(geese: List<Goose>)

pub type Journey { pub readonly route: Route, pub readonly flown: List<Leg> }
  claim @flown.size <= @route.known_way.size
  claim every day in 0..@flown.size { @flown[day].weather == @route.known_way[day].weather }
  claim every day in 0..@flown.size {
    ends_well(@route.flock, @flown[..day + 1], @route.known_way.size)
  }

pub fn Journey.new(take route: Route) -> Journey {
  claim every goose: Goose { result.energy(goose) == 10 }

  Journey { route, flown: [] }
}

pub fn Journey.energy(self, goose: Goose) -> Int { energy_after(@flown, goose) }

pub fn Journey.has_led(self, goose: Goose) -> Bool { has_led(@flown, goose) }

pub fn Journey.yet_to_lead(self) -> List<Goose> { yet_to_lead(@route.flock, @flown) }

pub fn Journey.days_left(self) -> Int { @route.days() - @flown.size }

pub fn Journey.is_home(self) -> Bool { @days_left() == 0 }

// Today's weather, or none once the flock is home.
pub fn Journey.today(self) -> Weather? { @route.known_way.get(@flown.size)?.weather }

// Today's weather, and that of the three days ahead, or of as many as are left.
pub fn Journey.forecast(self) -> List<Weather> {
  claim result.size == min(4, @days_left())
  claim every ahead in 0..result.size { result[ahead] == @route.weather(@flown.size + ahead) }

  List.filled_by(min(1 + forecast_days, @days_left()), ahead => @route.weather(@flown.size + ahead))
}

// What flying this formation today would do to a goose's energy.
pub fn Journey.preview(self, formation: Formation, goose: Goose) -> Int {
  weather = @today() else return 0
  weather.change(formation.place_of(goose))
}

// Why this formation can't be flown today, or none if it can.
pub fn Journey.refusal(self, formation: Formation) -> Refusal? {
  claim (result is none)
    == (@today() is some(weather)
      and ends_well(@route.flock, @flown + [Leg { weather, formation }], @route.days()))

  // The geese that are named as worn out are just those that the previews take to 0 or less.
  claim if result is some(:would_wear_out(named)) {
    every goose: Goose {
      named.has(goose)
        == (@route.flock.geese.has(goose) and @energy(goose) + @preview(formation, goose) <= 0)
    }
  }

  weather = @today() else return Refusal.already_home
  if not @route.flock.can_form(formation) { return Refusal.not_two_words }

  legs = @flown + [Leg { weather, formation }]
  worn_out = @route.flock.geese.filter(goose => energy_after(legs, goose) <= 0)
  if not worn_out.is_empty() { return Refusal.would_wear_out(worn_out) }
  if yet_to_lead(@route.flock, legs).size >= @days_left() {
    return Refusal.must_be_led_by(@yet_to_lead())
  }

  none
}

pub fn Journey.fly(edit self, formation: Formation) {
  claim succeeds == ((old self).refusal(formation) is none)
  claim if fails { identical(self, old self) }
  claim identical(@route, old @route)
  claim if succeeds {
    (old self).today() is some(weather) and @flown == old @flown + [Leg { weather, formation }]
  }

  // Every goose's energy changes by exactly what was previewed.
  claim if succeeds {
    every goose: Goose {
      @energy(goose) == (old self).energy(goose) + (old self).preview(formation, goose)
    }
  }

  if @refusal(formation) is some(refusal) { fail refusal }
  @flown.push(Leg { weather: @route.weather(@flown.size), formation })
}

// The same journey as it stood after this many days.
pub fn Journey.rewound_to(self, days: Size) -> Journey {
  require days <= @flown.size
  claim identical(result.route, @route) and result.flown == @flown[..days]

  Journey { route: @route, flown: @flown[..days] }
}

// The harm that must never happen: a goose that's worn out, or one that's home without its turn.
pub proof fn no_goose_is_let_down(journey: Journey, goose: Goose) {
  require journey.route.flock.geese.has(goose)
  claim journey.energy(goose) > 0
  claim if journey.is_home() { journey.has_led(goose) }
}

// The other claims rely on these two, so this says what they mean without the rules' helpers.
pub proof fn what_counts_as_leading_and_as_home(journey: Journey, goose: Goose) {
  claim journey.has_led(goose) == any leg in journey.flown { leg.formation.leader == goose }
  claim journey.is_home() == (journey.flown.size == journey.route.known_way.size)
}

// Each day that's been flown was two of the flock's words, spelled by its own geese.
pub proof fn only_words_are_flown(journey: Journey, day: Size, side: Side) {
  require day < journey.flown.size

  spec flock = journey.route.flock
  spec formation = journey.flown[day].formation
  claim flock.words.has(formation.word(side))
  claim formation.leader is some(leader) and flock.geese.has(leader)
  claim every goose in formation.arm(side) { flock.geese.has(goose) }
}

// The rules again, from the player's side, without `ends_well` or `can_form`.
pub proof fn a_v_is_refused_only_for_a_rule(journey: Journey, formation: Formation) {
  require not journey.is_home()

  spec flock = journey.route.flock
  spec is_two_words = every side: Side {
    flock.words.has(formation.word(side)) and every byte in formation.word(side).bytes {
      any goose in flock.geese { goose == byte }
    }
  }

  spec wears_nobody_out = every goose in flock.geese {
    journey.energy(goose) + journey.preview(formation, goose) > 0
  }

  spec waiting =
    flock.geese.count(goose => not journey.has_led(goose) and formation.leader != goose)
  claim (journey.refusal(formation) is none)
    == (is_two_words and wears_nobody_out and waiting < journey.days_left())

  spec legs =
    journey.flown + [Leg { weather: journey.route.weather(journey.flown.size), formation }]
  prove flock.can_form(formation) == is_two_words
  prove yet_to_lead(flock, legs).size == waiting
}

// A player who has kept to the known way is never refused its next formation, so it leads home.
pub proof fn the_known_way_is_never_refused(journey: Journey) {
  require not journey.is_home() and journey.flown == journey.route.known_way[..journey.flown.size]
  claim journey.refusal(journey.route.known_way[journey.flown.size].formation) is none
}

// The number that a goose is shown is that of its letter's position in the two words: the leader's
// for the first letter, an arm's for each one after it, and a straggler's if it's in neither.
pub proof fn each_letter_gets_its_places_change(
  journey: Journey,
  formation: Formation,
  goose: Goose,
) {
  require not journey.is_home() and formation.leader is not none

  spec weather = journey.route.weather(journey.flown.size)
  spec change = journey.preview(formation, goose)
  claim every side: Side {
    every at, byte in formation.word(side).bytes {
      if byte == goose {
        change == weather.change(if at == 0 { :lead } else { :arm(side, at - 1) })
      }
    }
  }

  claim if not formation.word(:west).bytes.has(goose)
      and not formation.word(:east).bytes.has(goose) {
    change == weather.change(:straggling)
  }
}
