import test_tabs { css, role, wait }
import ./player {
  day, energies, fly, known_way, open_after, open_game, remark, spell, storage_key, words,
}
import ./rules/course { Course }
import ./rules/released { released_logbook }
import ./rules/samples { narrow_days, wasteful_days }

with test_tabs

test "a journey outlasts a reload" {
  tab = open_game()
  fly(tab, ["WASP WIN"])
  tab.reload()
  expect day(tab) == "Day 2 of 10" and energies(tab) == "5 11 10 13 10 11 12 10 12"
}

// The other tests of released routes run as native code, and this one as the page's JavaScript.
test "a save from an earlier release still brings all six flocks home" {
  set_time_limit(120s)
  tab = open_game()
  tab.store(:local, storage_key, released_logbook)
  for index, energy in [69, 87, 65, 87, 56, 47] {
    if index > 0 { tab.click("On to {Course.all[index].letters}") }
    expect tab.is_visible("Your flock has {energy} energy, and his had {energy}")
  }
}

test "the known way comes home with three feathers, which are kept" {
  set_time_limit(4m)
  tab = open_game()
  fly(tab, known_way[..7])
  expect tab.texts(css(".forecast strong")) == ["East wind", "West wind", "Tailwind", "Home"]
  fly(tab, known_way[7..])
  expect tab.is_visible("All nine are home") and tab.count(css(".arrival .met")) == 3
  expect tab.is_visible("Your flock has 70 energy, and his had 70")

  expect tab.is_disabled("New weather") and tab.is_disabled("On to SNOWFLAKE")
  wait(2s)
  tab.click("On to SNOWFLAKE")
  expect day(tab) == "Day 1 of 11" and tab.texts(css(".goose .letter")).join("") == "SNOWFLAKE"
  tab.click("Flocks")
  expect tab.texts(css(".course .standing"))[..2] == ["Home", "Not started"]
  expect tab.count(css("#course-waypoints .earned")) == 3 and tab.count(css(".course .earned")) == 3
}

test "each flock keeps its own place, and a half-made V isn't carried over" {
  tab = open_game()
  fly(tab, ["WASP WIN"])
  spell(tab, "top")
  tab.click("Flocks")
  tab.click(css("#course-lakefront"))
  expect day(tab) == "Day 1 of 12" and words(tab) == "/"
  tab.click("Flocks")
  tab.click(css("#course-waypoints"))
  expect day(tab) == "Day 2 of 10"
}

test "starting over asks first, and only new weather changes the forecast" {
  tab = open_game()
  forecast = tab.texts(css(".forecast strong"))
  fly(tab, ["WASP WIN"])
  tab.click("Flocks")
  tab.click("Start over")
  tab.click("Cancel")
  expect day(tab) == "Day 2 of 10"
  tab.click("Start over")
  tab.click("Go back")
  expect day(tab) == "Day 1 of 10" and tab.texts(css(".forecast strong")) == forecast
  tab.click("Flocks")
  tab.click("New weather")
  expect tab.texts(css(".forecast strong")) != forecast
}

test "starting over keeps weather that isn't the flock's first" {
  tab = open_after([], seed: 2)
  expect tab.texts(css(".forecast strong")) == ["Calm", "West wind", "Headwind", "West wind"]
  tab.click("Flocks")
  tab.click("Start over")
  expect tab.count(role(:dialog)) == 0
  expect tab.texts(css(".forecast strong")) == ["Calm", "West wind", "Headwind", "West wind"]
}

test "no button takes more than a day from a journey under way without a question" {
  set_time_limit(3m)
  (group, count) = each((".progress", 1), (".builder .actions", 4), ("dialog footer", 2))
  position = each(1..=count)
  tab = open_after(wasteful_days)

  // This enables the last button under the words.
  spell(tab, "on")
  if group == "dialog footer" { tab.click("Flocks") }
  expect tab.count(css("{group} button")) == count
  tab.click(css("{group} button:nth-of-type({position})"))
  tab.reload()
  expect tab.count(css(".progress .flown")) >= wasteful_days.size - 1
}

test "two tabs take turns at one journey" {
  set_time_limit(120s)
  (first, second) = (open_game(), open_game())
  spell(second, "wasp win")
  fly(first, ["WASP WIN"])
  expect day(second) == "Day 2 of 10" and words(second) == "/"
  fly(second, ["TOP TAN"])
  expect first.texts(css(".progress .flown")) == ["W", "T"]
}

test "a tab that has missed another's landing takes away neither its journey nor its feathers" {
  tab = open_game()
  tab.store(:local, storage_key, released_logbook, is_heard: false)
  fly(tab, ["WASP WIN"])
  expect day(tab) == "Home"
  tab.click("Flocks")
  expect tab.texts(css(".course .standing"))[..2] == ["Home", "Home"]
  expect tab.count(css("#course-waypoints .earned")) == 3
}

test "a tab that has missed a change of flock says so, gives no free hint, and can then play on" {
  tab = open_game()
  tab.store(:local, storage_key, `{"course": "snowflake"}`, is_heard: false)
  tab.click("Hint")
  expect remark(tab) == "Another tab has changed the game, so that wasn't done."
  expect day(tab) == "Day 1 of 11" and words(tab) == "/"
  fly(tab, ["SNOW SAFE"])
  expect day(tab) == "Day 2 of 11"
}

// These are the clicks of everything that saves a journey.
const saving_clicks: [Str] = [
  "Fly", "Hint", "Go back a day", "Find the wrong turn, Go back", "Word book, Open the book",
  "Flocks, Start over, Go back", "Flocks, New weather, Go back",
]

test "whatever is done in a tab that has missed a save, that save is kept, and then shown" {
  set_time_limit(3m)
  clicks = each(saving_clicks)
  tab = open_after(wasteful_days[..7])
  spell(tab, wasteful_days[7])
  if clicks.starts_with("Find the wrong turn") { tab.press("enter") }
  tab.store(:local, storage_key, released_logbook, is_heard: false)
  for target in clicks.split_text(", ") { tab.click(target) }
  expect day(tab) == "Home"
  tab.reload()
  expect tab.is_visible("Your flock has 69 energy, and his had 69")
}

test "agreeing to start one flock over doesn't erase the flock that another tab has since chosen" {
  set_time_limit(120s)
  (tab, other) = (open_game(), open_game())
  tab.store(:local, storage_key, released_logbook)
  tab.click("Go back a day")
  tab.click("Flocks")
  tab.click("Start over")
  expect tab.is_visible("The days that WAYPOINTS has flown will be lost. So will its plans.")
  other.click("Flocks")
  other.click(css("#course-snowflake"))
  tab.click("Go back")
  expect day(other) == "Home"
}

test "agreeing to find the wrong turn does nothing to a game that another tab has since changed" {
  set_time_limit(120s)
  tab = open_after(wasteful_days)
  tab.click("Find the wrong turn")
  tab.store(:local, storage_key, `{"course": "snowflake"}`)
  tab.click("Go back")
  expect remark(tab) == "Another tab has changed the game, so that wasn't done."
  tab.click("Word book")
  expect tab.is_visible("Open the book")
}

test "a save that has been tampered with is flown only as far as the rules allow" {
  tab = open_after(["WASP WIN", "WASP WIN", "WASP WIN"])
  expect day(tab) == "Day 3 of 10"
  tab.click("Flocks")
  expect tab.texts(css(".course .standing"))[0] == "On day 3"
  tab.store(:local, storage_key, "honk")
  tab.reload()
  expect day(tab) == "Day 1 of 10"
}

test "however many of a save's days can be flown, Flocks lists the day that it opens on" {
  set_time_limit(120s)
  sound_days = each(0, 1, 9, 10)
  unflyable_days = each(0, 1, 10)
  tab = open_after(known_way[..sound_days] + List.filled(unflyable_days, "WSAP WIN"))
  (heading, standing) = match sound_days {
    0 => ("Day 1 of 10", "Not started")
    10 => ("Home", "Home")
    else => ("Day {sound_days + 1} of 10", "On day {sound_days + 1}")
  }

  expect day(tab) == heading
  tab.click("Flocks")
  expect tab.texts(css(".course .standing"))[0] == standing
}

test "the game goes on when nothing can be saved" {
  tab = open_game()
  tab.set_storage_full(true)
  fly(tab, ["WASP WIN", "TOP TAN"])
  expect day(tab) == "Day 3 of 10"
}

test "hints give a leader, a word and then both, and begin again each day" {
  tab = open_game()
  var seen = List<Text>()
  for _ in 0..4 {
    tab.click("Hint")
    seen.push(words(tab))
  }

  expect seen == ["A/A", "ANY/A", "ANY/ATOP", "ANY/ATOP"]
  expect remark(tab) == "The old gander would fly ANY and ATOP."
  tab.press("enter")
  tab.press("?")
  expect remark(tab) == "The old gander would let I lead today."
  spell(tab, "n")
  expect words(tab) == "IN/I"
}

test "hints lead home from off the known way, and cost a feather" {
  set_time_limit(120s)
  tab = open_game()
  fly(tab, ["WASP WIN", "TOP TAN"])
  for _ in 0..8 {
    for key in ["?", "?", "?", "enter"] { tab.press(key) }
  }

  expect tab.is_visible("All nine are home") and tab.is_visible("You had help this time")
  expect not tab.texts(css(".arrival .met strong")).has("Find your own way")
}

test "a player who flies the hinted V still gets a hint after a reload or another flock's hint" {
  set_time_limit(120s)
  is_reloaded = each(false, true)
  tab = open_after(narrow_days, course: :nightjars)
  for key in ["?", "?", "?", "enter"] { tab.press(key) }
  if is_reloaded {
    tab.reload()
  } else {
    for target in ["Flocks", css("#course-waypoints"), "Hint", "Flocks", css("#course-nightjars")] {
      tab.click(target)
    }
  }

  tab.click("Hint")
  expect day(tab) == "Day 6 of 10" and remark(tab).starts_with("The old gander would let ")
}

test "a hinted V that's flown again after the same days still has a hint after it, all the way home" {
  set_time_limit(4m)
  is_started_over = each(false, true)
  tab = open_after(narrow_days, course: :nightjars)
  for _ in 0..3 { tab.click("Hint") }
  expect words(tab) == "IT/INS"
  tab.click("Fly")
  if is_started_over {
    for target in ["Flocks", "Start over", "Go back"] { tab.click(target) }
  } else {
    for _ in 0..5 { tab.click("Go back a day") }
    tab.click("Hint")
  }

  tab.click("Clear")
  tab.reload()
  for v in narrow_days + ["IT INS"] {
    tab.press("escape")
    fly(tab, [v])
  }

  tab.click("Hint")
  expect day(tab) == "Day 6 of 10" and remark(tab) == "The old gander would let J lead today."
  for _ in 0..5 {
    for key in ["?", "?", "?", "enter"] { tab.press(key) }
  }

  expect tab.is_visible("All nine are home")
}

test "going back, by a day or to the wrong turn, keeps the days on the last hint's way" {
  set_time_limit(120s)
  clicks = each("Go back a day", "Find the wrong turn, Go back")
  tab = open_after(narrow_days, course: :nightjars)
  for _ in 0..3 { tab.click("Hint") }
  expect words(tab) == "IT/INS"
  tab.click("Fly")
  fly(tab, ["GAS GIN"])
  tab.click("Hint")
  expect day(tab) == "Day 7 of 10"
  expect remark(tab) == "The old gander can't see a way home from here."

  for target in clicks.split_text(", ") { tab.click(target) }
  expect day(tab) == "Day 6 of 10"
  tab.click("Hint")
  expect remark(tab).starts_with("The old gander would let ")
}

test "going back a day doesn't forget a hint" {
  set_time_limit(120s)
  tab = open_after(known_way[..9])
  tab.click("Hint")
  tab.click("Go back a day")
  tab.click("Clear")
  fly(tab, known_way[8..])
  expect tab.is_visible("You had help this time") and tab.count(css(".arrival .met")) == 2
}

test "a flock that's lost or grounded is told so, and can go back to its wrong turn" {
  set_time_limit(120s)
  tab = open_after(wasteful_days[..7])
  expect not tab.is_visible("Find the wrong turn")
  tab.click("Hint")
  expect remark(tab) == "The old gander can't see a way home from here."
  expect tab.is_visible("Find the wrong turn")

  fly(tab, wasteful_days[7..])
  expect remark(tab) == "The flock is grounded. No two words can carry all nine today."
  tab.click("Find the wrong turn")
  tab.click("Go back")
  expect day(tab) == "Day 6 of 10" and tab.is_visible("Hint")
  expect remark(tab) == "The old gander can see a way home from day 6."
}

test "a button under the words costs a feather exactly when it says so, with no hovering" {
  set_time_limit(4m)
  days = each(1, wasteful_days.size)
  was_helped = each(false, true)
  button = css(".builder .actions button:nth-child({each(1..=4)})")
  tab = open_after(wasteful_days[..days])
  expect tab.count(css(".builder .actions button")) == 4
  if was_helped {
    for target in ["Word book", "Open the book", "Close"] { tab.click(target) }
  }

  // This enables the last button, whether or not the flock is grounded.
  spell(tab, "on")
  says_so = tab.has_text(button, "Costs a feather")
  tab.click(button)
  if tab.is_visible("Go back to the wrong turn?") { tab.click("Go back") }
  tab.click("Word book")
  has_paid = not was_helped and not tab.is_visible("Open the book")
  expect has_paid == says_so
}

// In the last day's tailwind, SO and SAT come to −3, where the known way's words come to +5.
test "a flock that lands more tired than the old gander's misses that feather" {
  tab = open_after(known_way[..9] + ["SO SAT"])
  expect tab.is_visible("Your flock has 62 energy, and his had 70")
  expect tab.texts(css(".arrival .met strong"))
    == ["Every goose took its turn", "Find your own way"]
}

test "once the flock is home, letters, hints and Enter change nothing, and cost no feather" {
  tab = open_after(known_way)
  saved = tab.stored(:local, storage_key)
  for key in ["w", "?", "enter"] { tab.press(key) }
  expect tab.stored(:local, storage_key) == saved
  expect tab.count(css(".arrival .met")) == 3
}
