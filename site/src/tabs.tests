// Two tabs share one game, and one that has missed a save never undoes it.
import test_tabs { css }
import ./player {
  Exit, card, click_each, come_back, day, energies, entries, fly, has_had_help, known_way,
  open_after, open_game, plan, plans, press_each, remark, spell, storage_key, words, worked_on,
}
import ./rules/released { released_logbook }
import ./rules/samples { wasteful_days }

with test_tabs

test "two tabs take turns at one journey" {
  set_time_limit(120s)
  (first, second) = (open_game(), open_game())
  spell(second, "wasp win")
  fly(first, ["WASP WIN"])
  expect day(second) == "Day 2 of 10" and words(second) == "/"
  fly(second, ["TOP TAN"])
  expect first.texts(css(".progress .flown")) == ["W", "T"]
}

test "two tabs share their plans, and one that's on a later day returns to today" {
  set_time_limit(120s)
  (first, second) = (open_after(known_way[..8]), open_game())
  plan(first, 1, "yip yawns")
  first.press("right")
  expect words(second) == "YIP/YAWNS"
  plan(second, 2, "so sat")
  first.press("left")
  expect worked_on(second) == "day 10"
  second.press("enter")
  expect plans(first) == "Y good, S good"

  // The day that the second tab is on stops being ahead, and then the flock is home.
  second.press("right")
  first.press("enter")
  expect day(second) == "Day 10 of 10" and worked_on(second) == "today"
  first.press("enter")
  expect day(second) == "Home"
}

test "a tab that has missed another's landing takes away neither its journey nor its feathers" {
  tab = open_game()
  tab.store(:local, storage_key, released_logbook, is_heard: false)
  fly(tab, ["WASP WIN"])
  expect day(tab) == "Home"
  tab.click("Flocks")
  expect tab.texts(css(".course .standing"))[..2] == ["Home", "Home"]
  expect tab.count(css("#course-waypoints .earned")) == 3
}

test "a tab that has missed a change of flock says so, gives no free hint, and can then play on" {
  tab = open_game()
  tab.store(:local, storage_key, `{"course": "snowflake"}`, is_heard: false)
  tab.click("Hint")
  expect remark(tab) == "Another tab has changed the game, so that wasn't done."
  expect day(tab) == "Day 1 of 11" and words(tab) == "/"
  fly(tab, ["SNOW SAFE"])
  expect day(tab) == "Day 2 of 11"
}

// These are the clicks of everything that saves a journey.
const saving_clicks: [[Str]] = [
  ["Fly"],
  ["Hint"],
  ["Go back a day"],
  ["Find the wrong turn", "Go back"],
  ["Word book", "Open the book"],
  ["Flocks", "Start over", "Go back"],
  ["Flocks", "New weather", "Go back"],
]

test "whatever is done in a tab that has missed a save, that save is kept, and then shown" {
  set_time_limit(3m)
  clicks = each(saving_clicks)
  tab = open_after(wasteful_days[..7])
  spell(tab, wasteful_days[7])
  if clicks[0] == "Find the wrong turn" { tab.press("enter") }
  tab.store(:local, storage_key, released_logbook, is_heard: false)
  click_each(tab, clicks)
  expect day(tab) == "Home"
  tab.reload()
  expect tab.is_visible("Your flock has 69 energy, and his had 69")
}

test "however a tab that has missed a save leaves a day, that save is kept, and then shown" {
  set_time_limit(3m)
  way = each(0..5)
  tab = open_after(known_way[..1])
  plan(tab, 4, "top tan")
  tab.store(:local, storage_key, released_logbook, is_heard: false)
  if way == 4 { tab.click("Flocks") }
  tab.click(["Pencil in", card(2), "Hint", "Go back a day", css("#course-snowflake")][way])
  expect day(tab) == "Home"
  tab.reload()
  expect tab.is_visible("Your flock has 69 energy, and his had 69")
}

test "agreeing to start one flock over doesn't erase the flock that another tab has since chosen" {
  set_time_limit(120s)
  (tab, other) = (open_game(), open_game())
  tab.store(:local, storage_key, released_logbook)
  tab.click("Go back a day")
  tab.click("Flocks")
  tab.click("Start over")
  expect tab.is_visible("The days that WAYPOINTS has flown will be lost. So will its plans.")
  other.click("Flocks")
  other.click(css("#course-snowflake"))
  tab.click("Go back")
  expect day(other) == "Home"
}

test "agreeing to find the wrong turn does nothing to a game that another tab has since changed" {
  set_time_limit(120s)
  tab = open_after(wasteful_days)
  tab.click("Find the wrong turn")
  tab.store(:local, storage_key, `{"course": "snowflake"}`)
  tab.click("Go back")
  expect remark(tab) == "Another tab has changed the game, so that wasn't done."
  expect not has_had_help(tab)
}

test "closing a tab doesn't bring back the V that another tab's save has dropped" {
  set_time_limit(120s)
  first = open_game()
  spell(first, "wasp win")
  second = open_game()
  second.click("Clear")
  fly(second, ["ANY ATOP"])
  first.close()
  second.reload()
  expect day(second) == "Day 2 of 10" and energies(second).starts_with("10 5 ")
  expect plans(second) == "no plan, no plan, no plan, no plan" and entries(second) == "ANY · ATOP"
}

const other_saves: [Str] = [
  `{"course": "snowflake"}`,
  `{"trips": {"waypoints": {"seed": 2}}}`,
  `{"trips": {"waypoints": {"days": [{"west": "ANY", "east": "ATOP"}]}}}`,
  `{"trips": {"waypoints": {"plans": [[1, {"west": "IN", "east": "IOTA"}]]}}}`,
]

test "whether or not a tab has heard of another's save, it leaves that save as it is when it goes" {
  set_time_limit(3m)
  (exit, is_heard) = (each(Exit.all), each(false, true))
  var tab = open_game()
  for save in other_saves {
    tab.store(:local, storage_key, none)
    plan(tab, 2, "top tan")
    tab.store(:local, storage_key, save, is_heard: is_heard)
    tab = come_back(tab, exit)
    expect tab.stored(:local, storage_key) == save
  }
}

test "closing a tab that has only looked at a plan doesn't drop another's V" {
  set_time_limit(120s)
  first = open_game()
  plan(first, 1, "any atop")
  press_each(first, ["right", "left"])
  second = open_game()
  plan(second, 2, "in iota")
  first.close()
  expect worked_on(second) == "day 2" and words(second) == "IN/IOTA"
}
