// Choosing a flock, and setting out again with Start over or New weather.
import test_tabs { css, role }
import ./player { click_each, day, fly, open_after, open_game, spell, words }
import ./rules/samples { wasteful_days }

with test_tabs

test "each flock keeps its own place, and a half-made V isn't carried over" {
  tab = open_game()
  fly(tab, ["WASP WIN"])
  spell(tab, "top")
  tab.click("Flocks")
  tab.click(css("#course-lakefront"))
  expect day(tab) == "Day 1 of 12" and words(tab) == "/"
  tab.click("Flocks")
  tab.click(css("#course-waypoints"))
  expect day(tab) == "Day 2 of 10"
}

test "starting over asks first, and only new weather changes the forecast" {
  tab = open_game()
  forecast = tab.texts(css(".forecast strong"))
  fly(tab, ["WASP WIN"])
  tab.click("Flocks")
  tab.click("Start over")
  tab.click("Cancel")
  expect day(tab) == "Day 2 of 10"
  tab.click("Start over")
  tab.click("Go back")
  expect day(tab) == "Day 1 of 10" and tab.texts(css(".forecast strong")) == forecast
  tab.click("Flocks")
  tab.click("New weather")
  expect tab.texts(css(".forecast strong")) != forecast
}

test "starting over keeps weather that isn't the flock's first" {
  tab = open_after([], seed: 2)
  expect tab.texts(css(".forecast strong")) == ["Calm", "West wind", "Headwind", "West wind"]
  tab.click("Flocks")
  tab.click("Start over")
  expect tab.count(role(:dialog)) == 0
  expect tab.texts(css(".forecast strong")) == ["Calm", "West wind", "Headwind", "West wind"]
}

test "New weather's question names the days, the days and the plans, or just the plans" {
  set_time_limit(120s)
  tab = open_game()
  fly(tab, ["WASP WIN"])
  click_each(tab, ["Flocks", "New weather"])
  expect tab.is_visible("Go back to the first day?")
  expect tab.is_visible("The days that WAYPOINTS has flown will be lost.")

  click_each(tab, ["Cancel", "Close"])
  spell(tab, "top tan")
  click_each(tab, ["Flocks", "New weather"])
  expect tab.is_visible("Go back to the first day?")
  expect tab.is_visible("The days that WAYPOINTS has flown will be lost. So will its plans.")

  click_each(tab, ["Cancel", "Close", "Go back a day", "Flocks", "New weather"])
  expect tab.is_visible("Clear the plans?")
}

test "no button takes more than a day from a journey under way without a question" {
  set_time_limit(3m)
  (group, count) = each((".progress", 1), (".builder .actions", 4), ("dialog footer", 2))
  position = each(1..=count)
  tab = open_after(wasteful_days)

  // This enables the last button under the words.
  spell(tab, "on")
  if group == "dialog footer" { tab.click("Flocks") }
  expect tab.count(css("{group} button")) == count
  tab.click(css("{group} button:nth-of-type({position})"))
  tab.reload()
  expect tab.count(css(".progress .flown")) >= wasteful_days.size - 1
}
