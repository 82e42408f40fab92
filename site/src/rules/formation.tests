fn wasp_and_win() -> Formation {
  Formation.spelling("WASP", "WIN") else panic("they share only W")
}

fn words(formation: Formation) -> Text { "{formation.word(:west)} {formation.word(:east)}" }

test "each goose's place follows from the two words" {
  formation = wasp_and_win()
  expect formation.place_of('W') == :lead
  expect formation.place_of('A') == :arm(:west, 0)
  expect formation.place_of('P') == :arm(:west, 2)
  expect formation.place_of('N') == :arm(:east, 1)
  expect formation.place_of('Y') == :straggling
}

test "two words must share their first goose, and no other" {
  expect Formation.spelling("WASP", "TIN") is none
  expect Formation.spelling("WASP", "WINS") is none
  expect Formation.spelling("WOW", "WIN") is none
  expect Formation.spelling("TOOT", "TIN") is none
  expect Formation.spelling("", "") is none
  expect Formation.spelling("WASP", "") is none
  expect Formation.spelling("wasp", "win") is none
}

test "a goose that moves leaves its old place, and the arm closes up" {
  var formation = wasp_and_win()
  expect formation.put('S', :arm(:east, 4))
  expect words(formation) == "WAP WINS"
  expect formation.put('P', :arm(:west, 0))
  expect words(formation) == "WPA WINS"
  expect formation.put('P', :lead)
  expect words(formation) == "PA PINS" and formation.place_of('W') == :straggling
  expect formation.put('P', :straggling)
  expect words(formation) == " " and formation.next_place(:east) == :lead
}

test "a full arm takes no newcomer, though its own geese can change places" {
  var formation = Formation.spelling("POINTS", "PAW") else panic("they share only P")
  expect not formation.put('A', :arm(:west, 1))
  expect words(formation) == "POINTS PAW"
  expect formation.put('O', :arm(:west, 3))
  expect words(formation) == "PINTOS PAW"
}

expect words(wasp_and_win().mirrored()) == "WIN WASP"
