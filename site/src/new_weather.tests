// New weather: its headwind and crosswinds, and that it stays the same once it's been given.
import test_tabs { BrowserTab, css, role, wait }
import ./player {
  click_each, day, energies, fly, known_way, open_after, open_game, plan, plans, previews,
  saved_logbook, spell, store_journey,
}
import ./rules/course { Course }

with test_tabs

const first_forecast: List<Text> = ["Thermals", "Tailwind", "Calm", "West wind"]

fn forecast(tab: BrowserTab) -> List<Text> { tab.texts(css(".forecast strong")) }

fn numbers(text: Str) -> List<Int> { text.words().list().filter_map(word => word.to_int()) }

fn choose(tab: BrowserTab, button: Str) {
  tab.click("Flocks")
  tab.click(css("dialog button", text: button))
}

// The chosen flock, its seed, and the old gander's words on that route.
fn saved_way(tab: BrowserTab) -> (Course, Int, List<Text>) {
  logbook = saved_logbook(tab)
  seed = logbook.trip_on(logbook.course).seed
  way = logbook.course.route(seed).known_way
    .map(leg => { "{leg.formation.word(:west)} {leg.formation.word(:east)}" })

  (logbook.course, seed, way)
}

// Flies the old gander's way from the first day, and returns each day's weather as it was shown.
fn weather_on_the_way(tab: BrowserTab) -> List<Text> {
  var weather = List<Text>()
  for words in saved_way(tab).2 {
    weather.push(forecast(tab)[0])
    fly(tab, [words])
  }

  expect day(tab) == "Home"
  weather
}

// This is quicker: it saves his way as flown, and reads the flight log.
fn weather_in_the_log(tab: BrowserTab) -> List<Text> {
  (course, seed, way) = saved_way(tab)
  store_journey(tab, way.map(words => words[..]), course, seed)
  expect day(tab) == "Home"
  tab.click("Flight log")
  weather = tab.texts(css("td:nth-child(2)"))
  tab.click("Close")
  weather
}

fn has_both_winds(weather: [Text]) -> Bool {
  weather.has("Headwind") and (weather.has("West wind") or weather.has("East wind"))
}

test "30 draws of new weather all have a headwind and a crosswind, and the headwind's day varies" {
  set_time_limit(5m)
  (course, days) = each(
    (Course.waypoints, 10),
    (Course.snowflake, 11),
    (Course.lakefront, 12),
    (Course.nightjars, 10),
    (Course.wayfinder, 14),
    (Course.dragonfly, 16),
  )
  tab = open_after([], course: course)
  var first_headwinds = Set<Int?>()
  for _ in 0..30 {
    choose(tab, "New weather")
    expect day(tab) == "Day 1 of {days}"
    shown = forecast(tab)
    weather = weather_in_the_log(tab)
    expect weather.size == days and weather[..4] == shown and has_both_winds(weather)
    first_headwinds.add(weather.find("Headwind"))
  }

  expect first_headwinds.size >= 4
}

test "the first weather is as it was, and New weather at home keeps its feathers" {
  set_time_limit(4m)
  tab = open_game()
  expect forecast(tab) == first_forecast
  fly(tab, known_way[..6])
  expect day(tab) == "Day 7 of 10" and forecast(tab)[0] == "Headwind"
  spell(tab, "twins typo")
  (before, after) = (numbers(energies(tab)), numbers(previews(tab)))
  expect List.filled_by(9, goose => after[goose] - before[goose]) == [0, -2, 0, 1, 2, 1, 2, -8, 3]
  tab.press("enter")
  fly(tab, known_way[7..])

  wait(2s)
  tab.click("New weather")
  expect day(tab) == "Day 1 of 10" and energies(tab) == "10 10 10 10 10 10 10 10 10"
  tab.click("Flocks")
  expect tab.count(css("#course-waypoints .earned")) == 3
  tab.click("Close")
  expect has_both_winds(weather_in_the_log(tab))
}

// None of this flock's older seeds has a headwind, so one can't turn up by luck.
test "New weather at home brings NIGHTJARS a headwind" {
  set_time_limit(120s)
  tab = open_after([], course: :nightjars)
  expect not weather_in_the_log(tab).has("Headwind")
  tab.click("New weather")
  expect has_both_winds(weather_in_the_log(tab))
}

test "new weather is the same on every day after a reload, after Start over and in a second tab" {
  set_time_limit(5m)
  tab = open_after([], course: each(Course.waypoints, Course.nightjars))
  choose(tab, "New weather")
  noted = forecast(tab)
  tab.reload()
  weather = weather_on_the_way(tab)
  expect weather[..4] == noted and has_both_winds(weather)

  choose(tab, "Start over")
  expect weather_on_the_way(tab) == weather
  choose(tab, "Start over")
  expect weather_on_the_way(open_game()) == weather
}

test "an older route with no headwind stays as it was, even after Start over" {
  set_time_limit(120s)
  tab = open_after([], course: :nightjars, seed: 1_000_000_001)
  choose(tab, "Start over")
  expect weather_in_the_log(tab).join(", ")
    == "Thermals, West wind, Tailwind, East wind, Thermals, West wind, Thermals, East wind, "
      + "Tailwind, West wind"
}

test "Cancel keeps the weather and its plan, and agreeing brings a headwind and notes the plan" {
  set_time_limit(120s)
  tab = open_game()
  plan(tab, 2, "wasp win")
  choose(tab, "New weather")
  click_each(tab, ["Cancel", "Close"])
  expect forecast(tab) == first_forecast and plans(tab) == "no plan, W unchecked, no plan, no plan"

  choose(tab, "New weather")
  tab.click(role(:button, "Clear the plans"))
  expect forecast(tab) != first_forecast and plans(tab) == "no plan, no plan, no plan, no plan"
  tab.click("Notebook")
  expect tab.texts(css(".entry")) == ["WASP · WIN"]
  tab.click("Close")
  expect has_both_winds(weather_in_the_log(tab))
}
