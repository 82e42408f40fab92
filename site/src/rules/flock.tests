import ./course { Course }
import ./formation { arm_length }

fn waypoints() -> Flock {
  Flock.named("WAYPOINTS") else panic("it has nine different letters")
}

fn can_form(west: Str, east: Str) -> Bool {
  waypoints().can_form(Formation.spelling(west, east) else panic("these make no V"))
}

test "a flock is nine different capital letters" {
  expect Flock.named("MIGRATION") is none
  expect Flock.named("VOYAGERS") is none
  expect Flock.named("waypoints") is none
  expect Flock.named("WAYPOINTS!") is none
}

test "both arms must be built-in words, spelled by this flock" {
  expect can_form("WASP", "WIN")
  expect can_form("YAWP", "YON")
  expect not can_form("WSAP", "WIN")
  expect not can_form("WASP", "WNI")
  expect not can_form("WASP", "W")
  expect not can_form("WASP", "WED")
  expect not waypoints().can_form(Formation())
}

test "ordinary words that players have tried are accepted" {
  (course, word) = each(
    (Course.waypoints, "POINTY"),
    (Course.waypoints, "WINO"),
    (Course.waypoints, "WINOS"),
    (Course.lakefront, "TALKER"),
    (Course.wayfinder, "WAIF"),
    (Course.wayfinder, "DEFRAY"),
    (Course.dragonfly, "FONDLY"),
  )

  expect course.flock().words.has(word)
}

fn words_in(text: Str) -> List<Text> {
  text.replace("\n", " ").trim().split(' ').list().map(word => copy word)
}

test "each course's flock knows just the built-in words that its letters spell" {
  course = each(Course.all)
  strangers = "ABCDEFGHIJKLMNOPQRSTUVWXYZ".bytes.filter(byte => not course.letters.has(byte))
  everyday = words_in(everyday_text).filter(word => not strangers.any(byte => word.has(byte)))
  rare = words_in(rare_text).filter(word => not strangers.any(byte => word.has(byte)))
  expect course.flock().everyday_words == everyday
  expect course.flock().words == (everyday + rare).sorted()
}

test "every built-in word fits an arm, and is listed once" {
  words = words_in(everyday_text + rare_text)
  expect Set.of(words).size == words.size
  for word in words {
    expect 2 <= word.size <= arm_length + 1
    expect Formation.spelling(word, word[..1]) is not none
  }
}

test "the Vs of some words are the pairs that share only a leader" {
  formations = formations_of(["WASP", "WIN", "WINS", "TIN", "WOT"])
  expect formations.map(it => "{it.word(:west)} {it.word(:east)}").sorted() == [
    "WASP WIN", "WASP WOT", "WIN WASP", "WIN WOT", "WINS WOT", "WOT WASP", "WOT WIN", "WOT WINS",
  ]
}
