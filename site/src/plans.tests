// Working on the days ahead.
import test_tabs { css, role }
import ./player {
  card, changes, click_each, day, energies, fly, known_way, open_after, open_game, plan, plans,
  press_each, previews, remark, spell, storage_key, words, worked_on,
}
import ./rules/samples { wasteful_days }

with test_tabs

test "four days are penciled in, outlast a reload, and fly as they were previewed" {
  set_time_limit(120s)
  tab = open_game()
  spell(tab, "any atop")
  tab.press("right")
  fly(tab, ["IN IOTA", "PAWS POINT"])
  spell(tab, "on oats")
  expect worked_on(tab) == "day 4" and tab.count(css("#word-west em")) == 1
  expect previews(tab) == "10 7 10 6 6 6 11 16 14"
  expect tab.texts(css(".reminder strong")) == ["W Y O N T S"]
  expect tab.is_enabled("Pencil in") and not tab.is_visible("Fly")
  tab.press("enter")
  expect worked_on(tab) == "today" and words(tab) == "ANY/ATOP" and tab.is_enabled("Fly")

  tab.reload()
  expect day(tab) == "Day 1 of 10" and energies(tab) == "10 10 10 10 10 10 10 10 10"
  expect plans(tab) == "A good, I good, P good, O good"
  for _ in 0..4 { tab.press("enter") }
  expect day(tab) == "Day 5 of 10" and energies(tab) == "10 7 10 6 6 6 11 16 14"
  expect words(tab) == "/" and tab.is_visible("Costs a feather")
}

test "a refused plan is kept and explained, and changing a day judges the later ones again" {
  set_time_limit(120s)
  tab = open_game()
  for index, letters in ["wasp win", "wasp win", "wasp win", "on oats"] {
    plan(tab, index + 1, letters)
  }

  expect plans(tab) == "W good, W good, W refused, O unchecked"
  expect remark(tab) == "Both arms are words. Unchecked: settle day 3 first."
  tab.press("left")
  expect remark(tab) == "W is too tired to lead on day 3."
  tab.click("Pencil in")
  expect worked_on(tab) == "day 4" and words(tab) == "ON/OATS"

  plan(tab, 1, "pointy paws")
  expect plans(tab) == "P good, W good, W good, O good"
  tab.click(card(4))
  expect previews(tab) == "1 11 12 8 4 11 13 14 17"
  plan(tab, 4, "paws point")
  expect plans(tab) == "P good, W good, W good, P refused" and tab.count(css(".worn-out")) == 0
  expect remark(tab) == "No days to spare: A, Y, O, I, N, T or S must lead on day 4."
}

test "after a day with no plan there are only changes, and less than two words is no plan" {
  set_time_limit(120s)
  tab = open_game()
  plan(tab, 4, "on oats")
  expect plans(tab) == "no plan, no plan, no plan, O unchecked"
  expect changes(tab) == "−1 0 −1 −1 −6 −1 −2 +1 +2" and energies(tab) == "" and previews(tab) == ""
  expect remark(tab) == "Both arms are words. Unchecked: settle day 1 first."
  plan(tab, 2, "wasp wip")
  tab.click("Pencil in")
  expect worked_on(tab) == "day 3" and plans(tab) == "no plan, no plan, no plan, O unchecked"
  tab.press("left")
  expect words(tab) == "/"

  tab.click(card(4))
  tab.click("Clear")
  tab.press("left")
  tab.reload()
  expect worked_on(tab) == "today" and plans(tab) == "no plan, no plan, no plan, no plan"
}

test "Left and Right stop at the forecast's ends, and looking at days saves nothing" {
  tab = open_after(known_way[..8])
  saved = tab.stored(:local, storage_key)
  spell(tab, "yi")
  tab.press("left")
  tab.click(card(1))
  expect worked_on(tab) == "today" and words(tab) == "YI/Y"
  for _ in 0..3 { tab.press("right") }
  expect worked_on(tab) == "day 10"
  tab.click("Pencil in")
  expect worked_on(tab) == "today" and tab.stored(:local, storage_key) == saved
}

test "days that are undone become plans, which are unseen until the forecast reaches them" {
  set_time_limit(3m)
  tab = open_after(known_way[..9])
  for _ in 0..9 { tab.click("Go back a day") }
  expect plans(tab) == "A good, I good, P good, O good"
  for _ in 0..4 { tab.press("right") }
  expect worked_on(tab) == "day 4"
  for hidden in ["Day 5", "NOISY", "East wind", "Headwind"] {
    expect not tab.screen().contains(hidden)
  }

  tab.reload()
  for _ in 0..6 { tab.press("enter") }
  expect day(tab) == "Day 7 of 10" and tab.screen().contains("Headwind")
  plan(tab, 4, "so sat")
  expect remark(tab) == "Pencil them in! You'd land with 62 energy, and the old gander had 70."
  plan(tab, 4, "stony swap")
  expect remark(tab) == "Pencil them in! You'd land with 70 energy, and the old gander had 70."
  tab.click("Pencil in")
  tab.click("Flocks")
  expect tab.texts(css(".course .standing"))[0] == "On day 7" and tab.count(css(".earned")) == 0
  tab.click("Close")
  for _ in 0..4 { tab.press("enter") }
  expect tab.is_visible("All nine are home") and tab.count(css(".arrival .earned")) == 3
}

test "going back keeps the V of the day that's left, and returns to today" {
  number = each(1, 3)
  tab = open_after(known_way[..1])
  plan(tab, number, "top tan")
  tab.click("Go back a day")
  expect worked_on(tab) == "today" and words(tab) == "ANY/ATOP"
  expect plans(tab)
    == if number == 1 {
      "A good, T good, no plan, no plan"
    } else {
      "A good, no plan, no plan, T unchecked"
    }
}

test "a hint keeps the later day's V, returns to today, ignores the plans and goes on counting" {
  set_time_limit(120s)
  tab = open_game()
  plan(tab, 1, "wasp win")
  plan(tab, 2, "top tan")
  tab.click("Hint")
  expect worked_on(tab) == "today" and remark(tab) == "The old gander would let A lead today."
  expect words(tab) == "A/A" and plans(tab) == "no plan, T unchecked, no plan, no plan"
  press_each(tab, ["right", "?"])
  expect worked_on(tab) == "today" and words(tab) == "ANY/A"
}

test "finding the wrong turn turns the days after it into plans, and keeps the later ones" {
  set_time_limit(120s)
  has_later_plan = each(false, true)
  tab = open_after(wasteful_days)
  if has_later_plan { plan(tab, 2, "on oats") }
  tab.click("Find the wrong turn")
  tab.click("Go back")
  expect day(tab) == "Day 6 of 10" and worked_on(tab) == "today" and words(tab) == "NIT/NAY"
  expect plans(tab) == "N good, Y good, I good, no plan" and not tab.is_visible("Costs a feather")
  tab.click(card(3))
  expect previews(tab) == "2 3 4 5 2 6 3 2 7"
  tab.click(card(1))
  tab.click("Fly")
  expect plans(tab)
    == "Y good, I good, no plan, {if has_later_plan { "O unchecked" } else { "no plan" }}"
}

test "each flock has its own plans, and choosing another keeps the V that's being worked on" {
  set_time_limit(120s)
  tab = open_after([], course: :lakefront)
  plan(tab, 2, "kale knot")
  plan(tab, 3, "knot kale")
  click_each(tab, ["Flocks", css("#course-waypoints")])
  expect worked_on(tab) == "today" and plans(tab) == "no plan, no plan, no plan, no plan"
  click_each(tab, ["Flocks", css("#course-lakefront")])
  expect plans(tab) == "no plan, K unchecked, K unchecked, no plan"
}

test "Start over and New weather ask before they clear a plan, whether or not it's been left" {
  set_time_limit(3m)
  (button, is_left) = (each("Start over", "New weather"), each(false, true))
  tab = open_game()
  plan(tab, 2, "top tan")
  if is_left { tab.press("right") }
  click_each(tab, ["Flocks", button, "Cancel"])
  expect plans(tab) == "no plan, T unchecked, no plan, no plan"
  click_each(tab, [button, role(:button, "Clear the plans")])
  expect worked_on(tab) == "today" and plans(tab) == "no plan, no plan, no plan, no plan"
  click_each(tab, ["Flocks", button])
  expect tab.count(role(:dialog)) == 0
}

test "Start over asks about a plan that's beyond the forecast" {
  tab = open_game()
  tab.store(
    :local,
    storage_key,
    `{"trips": {"waypoints": {"plans": [[4, {"west": "NAP", "east": "NOISY"}]]}}}`,
  )
  expect plans(tab) == "no plan, no plan, no plan, no plan"
  click_each(tab, ["Flocks", "Start over"])
  expect tab.is_visible("The plans for WAYPOINTS will be lost.")
}
