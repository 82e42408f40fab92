// What the old gander hints, and how he finds the wrong turn. Its cost is in feathers.tests.
import test_tabs { css }
import ./player {
  click_each, day, entries, fly, has_had_help, open_after, open_game, plans, press_each, remark,
  spell, storage_key, words,
}
import ./rules/samples { narrow_days, wasteful_days }

with test_tabs

test "hints give a leader, a word and then both, and begin again each day" {
  tab = open_game()
  var seen = List<Text>()
  for _ in 0..4 {
    tab.click("Hint")
    seen.push(words(tab))
  }

  expect seen == ["A/A", "ANY/A", "ANY/ATOP", "ANY/ATOP"]
  expect remark(tab) == "The old gander would fly ANY and ATOP."
  tab.press("enter")
  tab.press("?")
  expect remark(tab) == "The old gander would let I lead today."
  spell(tab, "n")
  expect words(tab) == "IN/I"
}

test "a hint replaces an unsaved V without noting it, and a reload keeps his V but not the count" {
  set_time_limit(120s)
  tab = open_game()
  spell(tab, "pointy paws")
  tab.click("Hint")
  expect words(tab) == "A/A" and entries(tab) == ""
  click_each(tab, ["Hint", "Hint"])
  tab.reload()
  expect words(tab) == "ANY/ATOP" and plans(tab) == "A good, no plan, no plan, no plan"
  expect entries(tab) == "ANY · ATOP"
  tab.click("Hint")
  expect remark(tab) == "The old gander would let A lead today."
}

test "hints lead home from off the known way, and cost a feather" {
  set_time_limit(120s)
  tab = open_game()
  fly(tab, ["WASP WIN", "TOP TAN"])
  for _ in 0..8 { press_each(tab, ["?", "?", "?", "enter"]) }

  expect tab.is_visible("All nine are home") and tab.is_visible("You had help this time")
  expect not tab.texts(css(".arrival .met strong")).has("Find your own way")
}

test "a player who flies the hinted V still gets a hint after a reload or another flock's hint" {
  set_time_limit(120s)
  is_reloaded = each(false, true)
  tab = open_after(narrow_days, course: :nightjars)
  press_each(tab, ["?", "?", "?", "enter"])
  if is_reloaded {
    tab.reload()
  } else {
    click_each(tab, [
      "Flocks", css("#course-waypoints"), "Hint", "Flocks", css("#course-nightjars"),
    ])
  }

  tab.click("Hint")
  expect day(tab) == "Day 6 of 10" and remark(tab).starts_with("The old gander would let ")
}

test "a hinted V that's flown again after the same days still has a hint after it, all the way home" {
  set_time_limit(4m)
  is_started_over = each(false, true)
  tab = open_after(narrow_days, course: :nightjars)
  for _ in 0..3 { tab.click("Hint") }
  expect words(tab) == "IT/INS"
  tab.click("Fly")
  if is_started_over {
    click_each(tab, ["Flocks", "Start over", "Go back"])
  } else {
    for _ in 0..5 { tab.click("Go back a day") }
    tab.click("Hint")
  }

  tab.click("Clear")
  tab.reload()
  for v in narrow_days + ["IT INS"] {
    tab.press("escape")
    fly(tab, [v])
  }

  tab.click("Hint")
  expect day(tab) == "Day 6 of 10" and remark(tab) == "The old gander would let J lead today."
  for _ in 0..5 { press_each(tab, ["?", "?", "?", "enter"]) }

  expect tab.is_visible("All nine are home")
}

const ways_back: [[Str]] = [["Go back a day"], ["Find the wrong turn", "Go back"]]

test "going back, by a day or to the wrong turn, keeps the days on a hinted way" {
  set_time_limit(120s)
  clicks = each(ways_back)
  tab = open_after(narrow_days, course: :nightjars)
  for _ in 0..3 { tab.click("Hint") }
  expect words(tab) == "IT/INS"
  tab.click("Fly")
  fly(tab, ["GAS GIN"])
  tab.click("Hint")
  expect day(tab) == "Day 7 of 10"
  expect remark(tab) == "The old gander can't see a way home from here."

  click_each(tab, clicks)
  expect day(tab) == "Day 6 of 10"
  tab.click("Hint")
  expect remark(tab).starts_with("The old gander would let ")
}

test "a flock that's lost or grounded is told so, and can go back to its wrong turn" {
  set_time_limit(120s)
  tab = open_after(wasteful_days[..7])
  expect not tab.is_visible("Find the wrong turn")
  tab.click("Hint")
  expect remark(tab) == "The old gander can't see a way home from here."
  expect tab.is_visible("Find the wrong turn")

  fly(tab, wasteful_days[7..])
  expect remark(tab) == "The flock is grounded. No two words can carry all nine today."
  tab.click("Find the wrong turn")
  tab.click("Go back")
  expect day(tab) == "Day 6 of 10" and tab.is_visible("Hint")
  expect remark(tab) == "The old gander can see a way home from day 6."
}

test "finding the wrong turn asks first, and Cancel changes nothing" {
  set_time_limit(120s)
  tab = open_after(wasteful_days)
  saved = tab.stored(:local, storage_key)
  tab.click("Find the wrong turn")
  expect tab.is_visible(
    "This counts as help. The days from the wrong turn on will be undone, and kept as plans."
  )
  expect not tab.texts(css("dialog")).join("").bytes.any(byte => byte.is_digit())
  tab.click("Cancel")
  expect tab.stored(:local, storage_key) == saved
  expect day(tab) == "Day 9 of 10" and not has_had_help(tab)

  tab.click("Find the wrong turn")
  tab.click("Go back")
  expect day(tab) == "Day 6 of 10" and has_had_help(tab)
}
