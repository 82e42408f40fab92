import ./flock { formations_of }
import ./samples { after_known, ten_day_route, v }

test "the forecast is today and three days ahead, and ends with the route" {
  expect after_known(0).forecast() == [:calm, :west_wind, :headwind, :thermals]
  expect after_known(1).forecast() == [:west_wind, :headwind, :thermals, :east_wind]
  expect after_known(8).forecast() == [:tailwind, :tailwind]
  expect after_known(10).forecast().is_empty()
}

test "the preview uses today's weather" {
  journey = after_known(1)
  changes = journey.route.flock.geese.map(goose => journey.preview(v("WASP WIN"), goose))
  expect changes == [-6, -2, -1, 0, -1, 0, 1, -1, -1]
}

test "each refusal says why" {
  expect after_known(0).refusal(v("WSAP WIN")) == :not_two_words
  expect after_known(1).refusal(v("SWAY SPIN")) == :would_wear_out(['S'])
  expect after_known(8).refusal(v("SWAY SPIN")) == :must_be_led_by(['A', 'I'])
  expect after_known(10).refusal(v("SWAY SPIN")) == :already_home
}

test "a goose may be left with 1, but not with 0" {
  var journey = after_known(1)
  expect journey.energy('S') == 4
  journey.fly(v("WASP WIN"))
  expect journey.energy('S') == 3
  journey.fly(v("TAP TIN"))
  expect journey.energy('S') == 1
  journey.fly(v("YAP YIN"))

  // T has 1 too, after leading into the headwind, and is on the windward arm.
  expect journey.refusal(v("NAP NOT")) == :would_wear_out(['T', 'S'])
}

test "the known way ends at home, and going back restores the energy" {
  expect after_known(10).is_home() and not after_known(9).is_home()
  expect after_known(10).rewound_to(2).energy('W') == 6
}

test "whatever is flown, energy follows the previews and stays above 0" (choices: List<u16>) {
  var journey = Journey(ten_day_route())
  geese = copy journey.route.flock.geese
  formations = formations_of(journey.route.flock.everyday_words)
  var energies = List.filled(9, 10)
  for choice in choices {
    formation = formations[Int(choice) * 37 % formations.size]
    expected = List.filled_by(9, i => energies[i] + journey.preview(formation, geese[i]))
    journey.fly(formation) catch _ { continue }
    energies = expected
    expect energies.all(energy => energy > 0)
  }

  expect geese.map(goose => journey.energy(goose)) == energies
}
