import ./course { Course }
import ./flock { formations_of }
import ./samples { after_known, ten_day_route, ten_legs, v }

// Plans the first days of the first route of WAYPOINTS. An empty text is a day with no plan.
fn planned(days: [Str]) -> (Journey, Trip) {
  route = Course.waypoints.route(1)
  var trip = Trip {}
  for day, words in days {
    trip = trip.after_leaving(route, day, if words.is_empty() { Formation() } else { v(words) })
  }

  (Journey(route), trip)
}

fn verdicts(days: [Str]) -> Text {
  (journey, trip) = planned(days)
  cards_for(journey, trip).map(card => card.verdict?.name else "none").join(" ")
}

test "each day is judged as if the plans before it had been flown" {
  expect verdicts(["WASP WIN", "WASP WIN", "WASP WIN", "ON OATS"]) == "good good refused unchecked"
  expect verdicts(["POINTY PAWS", "WASP WIN", "WASP WIN", "ON OATS"]) == "good good good good"
  expect verdicts(["POINTY PAWS", "WASP WIN", "WASP WIN", "PAWS POINT"]) == "good good good refused"
  expect verdicts(["ANY ATOP", "", "IN IOTA"]) == "good none unchecked none"
}

test "an unchecked day has its own weather's changes, and no energies" {
  (journey, trip) = planned(["ANY ATOP", "", "IN IOTA"])
  (outlook, geese) = (Outlook(journey, trip, 3), journey.route.flock.geese)
  expect geese.map(goose => outlook.preview(v("ON OATS"), goose))
    == [-1, 0, -1, -1, -6, -1, -2, 1, 2]
  expect geese.all(goose => outlook.energy(goose) is none) and outlook.settled.flown.size == 1
}

test "the cards stop at the forecast's end, and at home" {
  journey = after_known(10)
  trip = Trip {}.after_going_back(journey, 0)
  shown = [0, 8, 10].map(days => cards_for(journey.rewound_to(days), trip).map(card => card.day))
  expect shown == [[0, 1, 2, 3], [8, 9], []]
}

// The model keeps a running energy for each goose, and knows nothing of journeys or refusals.
test "the cards agree with a plain model, and good plans fly as they were shown" (
  flown_days: u8,
  picks: (u16, u16, u16, u16),
) {
  route = ten_day_route()
  (geese, formations) = (route.flock.geese, formations_of(route.flock.everyday_words))
  today = Int(flown_days) % 10
  var trip = Trip {}, plans = ten_legs().map(leg => some(leg.formation))
  for day in 0..today { trip = trip.after_flying(route, ten_legs()[day].formation) }
  for ahead, pick in [picks.0, picks.1, picks.2, picks.3] {
    if today + ahead >= 10 { break }
    if pick % 8 == 7 { plans[today + ahead] = none }
    if pick % 8 < 4 {
      plans[today + ahead] = formations[Int(pick) * 37 % formations.size]
    }

    trip = trip.after_leaving(route, today + ahead, plans[today + ahead] else Formation())
  }

  (journey, as_planned) = (trip.resume(route), copy trip)
  var energies = List.filled(9, 10), leaders = Set<Goose?>(), is_settled = true
  for day in 0..min(today + 4, 10) {
    formation = plans[day] else Formation()
    change = geese.map(goose => ten_legs()[day].weather.change(formation.place_of(goose)))
    for i in 0..9 { energies[i] += change[i] }
    leaders.add(formation.leader)
    if day < today { continue }

    is_legal = energies.all(energy => energy > 0) and 9 - leaders.size <= 9 - day
    expected: Verdict? = if plans[day] is none {
      none
    } else if not is_settled {
      :unchecked
    } else if is_legal {
      :good
    } else {
      :refused
    }

    card = cards_for(journey, as_planned)[day - today]
    expect card.verdict == expected and card.leader == formation.leader
    is_settled = expected == :good
    if not is_settled { continue }

    outlook = Outlook(journey, as_planned, day - today)
    expect geese.map(
      goose => outlook.energy(goose).map(it => it + outlook.preview(formation, goose))
    ) == energies.map(energy => some(energy))
    trip = trip.after_flying(route, trip.plan_for(route, day) else panic("the plan has gone"))
    expect geese.map(goose => trip.resume(route).energy(goose)) == energies
  }
}
