import ./formation { arm_length }

fn waypoints() -> Flock {
  Flock.named("WAYPOINTS") else panic("it has nine different letters")
}

fn can_form(west: Str, east: Str) -> Bool {
  waypoints().can_form(Formation.spelling(west, east) else panic("these make no V"))
}

test "a flock is nine different capital letters" {
  expect Flock.named("MIGRATION") is none
  expect Flock.named("VOYAGERS") is none
  expect Flock.named("waypoints") is none
}

test "both arms must be built-in words, spelled by this flock" {
  expect can_form("WASP", "WIN")
  expect can_form("YAWP", "YON")
  expect not can_form("WSAP", "WIN")
  expect not can_form("WASP", "WNI")
  expect not can_form("WASP", "W")
  expect not can_form("WASP", "WED")
  expect not waypoints().can_form(Formation())
}

test "every built-in word fits an arm, and is listed once" {
  words = (everyday_text + rare_text).replace("\n", " ").trim().split(' ').list()
  expect Set.of(words).size == words.size
  for word in words {
    expect 2 <= word.size <= arm_length + 1
    expect Formation.spelling(word, word[..1]) is not none
  }
}

test "the Vs of some words are the pairs that share only a leader" {
  formations = formations_of(["WASP", "WIN", "WINS", "TIN", "WOT"])
  expect formations.map(it => "{it.word(:west)} {it.word(:east)}").sorted() == [
    "WASP WIN", "WASP WOT", "WIN WASP", "WIN WOT", "WINS WOT", "WOT WASP", "WOT WIN", "WOT WINS",
  ]
}
