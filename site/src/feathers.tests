// What earns a feather, what help costs one and for how long, and what the player is told of that.
import test_tabs { BrowserTab, css, role, wait }
import ./keys
import ./player {
  click_each, day, fly, has_had_help, known_way, open_after, open_game, press_each, remark, spell,
  storage_key, store_journey, tap_each, worked_on,
}
import ./rules/samples { wasteful_days }

with test_tabs

// This lands with 62 energy, where the old gander has 70.
fn open_after_a_tired_landing() -> BrowserTab { open_after(known_way[..9] + ["SO SAT"]) }

fn land_again_as_the_old_gander(tab: BrowserTab) {
  tab.click("Go back a day")
  tab.click("Clear")
  fly(tab, known_way[9..])
  expect tab.is_visible("Your flock has 70 energy, and his had 70")
}

fn feathers(tab: BrowserTab) -> Int { tab.count(css(".arrival .earned")) }

fn best(tab: BrowserTab) -> Int {
  tab.click("Flocks")
  earned = tab.count(css("#course-waypoints .earned"))
  tab.click("Close")
  earned
}

test "the known way comes home with three feathers, which are kept" {
  set_time_limit(4m)
  tab = open_game()
  fly(tab, known_way[..7])
  expect tab.texts(css(".forecast strong")) == ["East wind", "West wind", "Tailwind", "Home"]
  fly(tab, known_way[7..])
  expect tab.is_visible("All nine are home") and tab.count(css(".arrival .met")) == 3
  expect tab.is_visible("Your flock has 70 energy, and his had 70")

  expect tab.is_disabled("New weather") and tab.is_disabled("On to SNOWFLAKE")
  wait(2s)
  tab.click("On to SNOWFLAKE")
  expect day(tab) == "Day 1 of 11" and tab.texts(css(".goose .letter")).join("") == "SNOWFLAKE"
  tab.click("Flocks")
  expect tab.texts(css(".course .standing"))[..2] == ["Home", "Not started"]
  expect tab.count(css("#course-waypoints .earned")) == 3 and tab.count(css(".course .earned")) == 3
}

// In the last day's tailwind, SO and SAT come to −3, where the known way's words come to +5.
test "a flock that lands more tired than the old gander's misses that feather" {
  tab = open_after(known_way[..9] + ["SO SAT"])
  expect tab.is_visible("Your flock has 62 energy, and his had 70")
  expect tab.texts(css(".arrival .met strong"))
    == ["Every goose took its turn", "Find your own way"]
}

test "once the flock is home, letters, hints and Enter change nothing, and cost no feather" {
  tab = open_after(known_way)
  saved = tab.stored(:local, storage_key)
  press_each(tab, ["w", "?", "enter"])
  expect tab.stored(:local, storage_key) == saved
  expect tab.count(css(".arrival .met")) == 3
}

test "a look at the old gander's words or the book spares this landing, and counts for the next" {
  set_time_limit(120s)
  (sheet, button) = each(("Flight log", "Show his words"), ("Word book", "Open the book"))
  tab = open_after_a_tired_landing()
  tab.click(sheet)
  expect tab.has_text(css("dialog"), "later landings in this weather will count as helped")
  expect tab.count(css("dd")) == 0 and not tab.has_text(css("dialog"), "STONY")
  tab.click(button)
  if sheet == "Flight log" {
    expect tab.texts(css("td"))[45..] == ["10", "Tailwind", "SO · SAT", "62", "STONY · SWAP"]
  } else {
    expect tab.has_text(css("dd"), "WASP")
  }

  tab.click("Close")
  expect tab.is_visible("You needed no hints") and feathers(tab) == 2
  tab.reload()
  expect tab.is_visible("You needed no hints") and feathers(tab) == 2

  land_again_as_the_old_gander(tab)
  expect tab.is_visible("You had help this time") and feathers(tab) == 2 and best(tab) == 2
}

test "going back from home without looking is free" {
  set_time_limit(120s)
  tab = open_after_a_tired_landing()
  tab.click("Flight log")
  expect tab.texts(css("td"))[36..] == ["10", "Tailwind", "SO · SAT", "62"]
  click_each(tab, ["Close", "Word book", "Close"])
  land_again_as_the_old_gander(tab)
  expect tab.is_visible("You needed no hints") and feathers(tab) == 3 and best(tab) == 3
}

test "going back a day doesn't forget a hint" {
  set_time_limit(120s)
  tab = open_after(known_way[..9])
  tab.click("Hint")
  tab.click("Go back a day")
  tab.click("Clear")
  fly(tab, known_way[8..])
  expect tab.is_visible("You had help this time") and tab.count(css(".arrival .met")) == 2
}

test "a hint outlasts Start over, and New weather clears it" {
  set_time_limit(3m)
  tab = open_game()
  click_each(tab, ["Hint", "Flocks", "Start over"])
  tab.reload()
  fly(tab, known_way)
  expect tab.is_visible("You had help this time") and feathers(tab) == 2

  click_each(tab, ["Flocks", css("dialog button", text: "New weather")])
  expect not has_had_help(tab)
}

test "a look at the old gander's words at home outlasts Start over, which asks nothing there" {
  set_time_limit(4m)
  tab = open_game()
  fly(tab, known_way[..9] + ["SO SAT"])
  click_each(tab, ["Flight log", "Show his words", "Close", "Flocks", "Start over"])
  expect tab.count(role(:dialog)) == 0 and day(tab) == "Day 1 of 10"
  expect tab.is_visible("Hint") and not tab.is_visible("Costs a feather")
  fly(tab, known_way)
  expect tab.is_visible("Your flock has 70 energy, and his had 70")
  expect tab.is_visible("You had help this time") and best(tab) == 2
}

// The player has flown neither of the old gander's last two words.
test "under way or at home, the dialogs give words away exactly when help has been saved" {
  set_time_limit(3m)
  is_home = each(false, true)
  tab = if is_home { open_after_a_tired_landing() } else { open_after(known_way[..9]) }
  for is_helped in [false, true] {
    if is_helped { click_each(tab, ["Word book", "Open the book", "Close"]) }

    expect has_had_help(tab) == is_helped
    for index, sheet in tab.texts(css("#game > header button")) {
      tab.click(css("#game > header button:nth-of-type({index + 1})"))
      gives_words = tab.count(css("dialog [role=tabpanel]")) > 0
        or ["STONY", "SWAP"].any(word => tab.has_text(css("body"), word))
      has_words = sheet == "Word book" or (sheet == "Flight log" and is_home)
      expect gives_words == (is_helped and has_words)
      tab.click("Close")
    }
  }
}

test "a button under the words costs a feather exactly when it says so, with no hovering" {
  set_time_limit(4m)
  days = each(1, wasteful_days.size)
  was_helped = each(false, true)
  button = css(".builder .actions button:nth-child({each(1..=4)})")
  tab = open_after(wasteful_days[..days])
  expect tab.count(css(".builder .actions button")) == 4
  if was_helped { click_each(tab, ["Word book", "Open the book", "Close"]) }

  // This enables the last button, whether or not the flock is grounded.
  spell(tab, "on")
  says_so = tab.has_text(button, "Costs a feather")
  tab.click(button)
  if tab.is_visible("Go back to the wrong turn?") { tab.click("Go back") }
  has_paid = not was_helped and has_had_help(tab)
  expect has_paid == says_so
}

test "on a touch screen, Hint shows its cost until that's paid, and again in new weather" {
  set_time_limit(120s)
  tab = open_game(is_touch: true)
  expect tab.is_visible("Costs a feather")
  before = tab.bounding_box("Hint")
  tab.tap("Hint")
  expect not tab.is_visible("Costs a feather") and tab.bounding_box("Hint").width == before.width
  tap_each(tab, ["Flocks", "Start over"])
  expect not tab.is_visible("Costs a feather")
  tap_each(tab, ["Flocks", "New weather"])
  expect tab.is_visible("Costs a feather")
}

const grounded_remark = "The flock is grounded. No two words can carry all nine today."

test "while the flock is grounded, the ? key only returns to today, and costs no feather" {
  set_time_limit(3m)
  tab = open_game()
  fly(tab, wasteful_days)
  tab.press("?")
  expect remark(tab) == grounded_remark
  press_each(tab, ["right", "?"])
  expect worked_on(tab) == "today" and remark(tab) == grounded_remark

  for _ in wasteful_days { tab.click("Go back a day") }
  for words in known_way {
    tab.press("escape")
    fly(tab, [words])
  }

  expect tab.is_visible("Your flock has 70 energy, and his had 70") and feathers(tab) == 3
}

// The flock has just set out, or has lost its way, or is grounded, or is home.
const journeys: [[Str]] = [wasteful_days[..1], wasteful_days[..7], wasteful_days, known_way]

test "a key costs a feather exactly when it stands for a Hint button that's showing that cost" {
  set_time_limit(5m)
  (days, is_ahead) = (each(journeys), each(false, true))
  tab = open_game()
  var mispriced = List<Text>()
  for command in keys.commands {
    store_journey(tab, days, :waypoints, 1)
    tab.reload()
    if is_ahead { tab.press("right") }
    is_offered = tab.is_visible("Hint") and tab.has_text("Hint", "Costs a feather")
    tab.press(command.keys.replace("mod", "ctrl"))
    has_paid = has_had_help(tab)
    if has_paid != (command.id == :hint and is_offered) { mispriced.push(command.keys) }
  }

  expect mispriced == []
}
