// Choosing a flock, and setting out again with Start over or New weather.
import test_tabs
import ./player { click_each, fly, open_game, spell }

with test_tabs

test "New weather's question names the days, the days and the plans, or just the plans" {
  set_time_limit(120s)
  tab = open_game()
  fly(tab, ["WASP WIN"])
  click_each(tab, ["Flocks", "New weather"])
  expect tab.is_visible("Go back to the first day?")
  expect tab.is_visible("The days that WAYPOINTS has flown will be lost.")

  click_each(tab, ["Cancel", "Close"])
  spell(tab, "top tan")
  click_each(tab, ["Flocks", "New weather"])
  expect tab.is_visible("Go back to the first day?")
  expect tab.is_visible("The days that WAYPOINTS has flown will be lost. So will its plans.")

  click_each(tab, ["Cancel", "Close", "Go back a day", "Flocks", "New weather"])
  expect tab.is_visible("Clear the plans?")
}
