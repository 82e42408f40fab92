import test_tabs { css }
import ./player { day, energies, fly, known_way, open_game, spell, words }

with test_tabs

const key = "two-words-flying-south"

test "a journey outlasts a reload" {
  tab = open_game()
  fly(tab, ["WASP WIN"])
  tab.reload()
  expect day(tab) == "Day 2 of 10" and energies(tab) == "5 11 10 13 10 11 12 10 12"
}

test "the known way comes home with three feathers, which are kept" {
  set_time_limit(120s)
  tab = open_game()
  fly(tab, known_way[..7])
  expect tab.texts(css(".forecast strong")) == ["East wind", "West wind", "Tailwind", "Home"]
  fly(tab, known_way[7..])
  expect tab.is_visible("All nine are home") and tab.count(css(".arrival .met")) == 3
  expect tab.is_visible("Your flock has 70 energy, and his had 70")

  tab.click("On to SNOWFLAKE")
  expect day(tab) == "Day 1 of 11" and tab.texts(css(".goose .letter")).join("") == "SNOWFLAKE"
  tab.click("Flocks")
  expect tab.texts(css(".course .standing"))[..2] == ["Home", "Not started"]
  expect tab.count(css("#course-waypoints .earned")) == 3 and tab.count(css(".course .earned")) == 3
}

test "each flock keeps its own place, and a half-made V isn't carried over" {
  tab = open_game()
  fly(tab, ["WASP WIN"])
  spell(tab, "top")
  tab.click("Flocks")
  tab.click(css("#course-lakefront"))
  expect day(tab) == "Day 1 of 12" and words(tab) == "/"
  tab.click("Flocks")
  tab.click(css("#course-waypoints"))
  expect day(tab) == "Day 2 of 10"
}

test "starting over asks first, and only new weather changes the forecast" {
  tab = open_game()
  forecast = tab.texts(css(".forecast strong"))
  fly(tab, ["WASP WIN"])
  tab.click("Flocks")
  tab.click("Start over")
  tab.click("Cancel")
  expect day(tab) == "Day 2 of 10"
  tab.click("Start over")
  tab.click("Go back")
  expect day(tab) == "Day 1 of 10" and tab.texts(css(".forecast strong")) == forecast
  tab.click("Flocks")
  tab.click("New weather")
  expect tab.texts(css(".forecast strong")) != forecast
}

test "two tabs take turns at one journey" {
  (first, second) = (open_game(), open_game())
  spell(second, "wasp win")
  fly(first, ["WASP WIN"])
  expect day(second) == "Day 2 of 10" and words(second) == "/"
  fly(second, ["TOP TAN"])
  expect first.texts(css(".progress .flown")) == ["W", "T"]
}

test "a save that has been tampered with is flown only as far as the rules allow" {
  tab = open_game()
  wasp = `{"west":"WASP","east":"WIN"}`
  tab.store(:local, key, `{"trips":{"waypoints":{"days":[` + [wasp, wasp, wasp].join(",") + "]}}}")
  tab.reload()
  expect day(tab) == "Day 3 of 10"
  tab.store(:local, key, "honk")
  tab.reload()
  expect day(tab) == "Day 1 of 10"
}

test "the game goes on when nothing can be saved" {
  tab = open_game()
  tab.set_storage_full(true)
  fly(tab, ["WASP WIN", "TOP TAN"])
  expect day(tab) == "Day 3 of 10"
}
