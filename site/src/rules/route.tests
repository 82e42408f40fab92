import ./samples { leg, ten_legs, waypoints }

fn energies(legs: [Leg]) -> List<Int> { waypoints().geese.map(goose => energy_after(legs, goose)) }

fn is_accepted_with(day: Size, replacement: Leg) -> Bool {
  var legs = ten_legs()
  legs[day] = replacement
  Route.checked(waypoints(), legs) is not none
}

test "energy is the sum of each day's change" {
  //                                 W   A  Y   P   O   I   N   T   S
  expect energies(ten_legs()[..1]) == [12, 9, 13, 10, 11, 11, 12, 10, 4]
  expect energies(ten_legs()[..2]) == [6, 9, 12, 9, 9, 12, 11, 12, 7]
  expect energies(ten_legs()) == [10, 7, 16, 12, 4, 9, 15, 12, 16]
}

test "a route is accepted only if its known way keeps every rule" {
  expect is_accepted_with(7, leg(:thermals, "SOAP STY"))
  expect Route.checked(waypoints(), []) is none

  // SOPA is no word.
  expect not is_accepted_with(7, leg(:thermals, "SOPA STY"))

  // S has 4 left after the first day, and a tailwind takes exactly 4 from the leader.
  expect not is_accepted_with(1, leg(:tailwind, "SWAY SPIN"))

  // I would never lead.
  expect not is_accepted_with(9, leg(:tailwind, "SWAY SPIN"))
}
