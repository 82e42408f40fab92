// The notebook, and the awkward geese.
import test_tabs { BrowserTab, css, role }
import ./player {
  card, click_each, day, entries, fly, known_way, look_up, open_after, open_game, plan, plans,
  press_each, previews, spell, words, worked_on,
}

with test_tabs

fn awkward_tallies(tab: BrowserTab) -> List<Text> { look_up(tab, ".leader h3:has(.awkward)") }
fn marked(tab: BrowserTab) -> Text { tab.texts(css(".goose:has(.awkward) .letter")).join("") }

test "each flock has its own notebook and awkward geese, and new weather keeps them" {
  set_time_limit(3m)
  tab = open_after([], course: :lakefront)
  expect marked(tab) == "KRN"
  expect awkward_tallies(tab) == ["K 0 of 9 awkward", "R 0 of 37 awkward", "N 0 of 14 awkward"]
  plan(tab, 2, "kale knot")
  plan(tab, 3, "knot kale")
  expect awkward_tallies(tab)[0] == "K 1 of 9 awkward"

  click_each(tab, ["Flocks", css("#course-waypoints")])
  expect entries(tab) == "" and marked(tab) == "YOI"
  click_each(tab, ["Flocks", css("#course-lakefront"), "Flocks", "New weather"])
  tab.click(role(:button, "Clear the plans"))
  expect plans(tab) == "no plan, no plan, no plan, no plan"
  tab.reload()
  expect awkward_tallies(tab)[0] == "K 1 of 9 awkward" and entries(tab) == "KALE · KNOT"

  click_each(tab, ["Notebook", "KALE · KNOT"])
  expect worked_on(tab) == "today" and words(tab) == "KALE/KNOT"
  expect tab.count(role(:dialog)) == 0 and tab.is_visible("Costs a feather")
}

test "the notebook has only whole Vs that were left, and keeps one whose plan is cleared" {
  set_time_limit(120s)
  tab = open_game()
  plan(tab, 4, "on oats")
  plan(tab, 2, "wasp wip")
  tab.click(card(4))
  expect entries(tab) == "ON · OATS"
  tab.click("Clear")
  tab.press("left")
  expect plans(tab) == "no plan, no plan, no plan, no plan" and entries(tab) == "ON · OATS"

  click_each(tab, ["Notebook", "ON · OATS"])
  expect worked_on(tab) == "day 3" and plans(tab) == "no plan, no plan, O unchecked, no plan"
}

test "an old save's notebook has its days, which outlast Start over, as does the V in hand" {
  set_time_limit(120s)
  tab = open_after(known_way[..9])
  expect day(tab) == "Day 10 of 10" and plans(tab) == "no plan" and marked(tab) == ""
  counts = look_up(tab, ".leader h3").map(heading => copy heading[..6])
  expect counts == "WAYPOINTS".bytes.map(goose => "{Char(goose)} 1 of")
  expect awkward_tallies(tab).size == 3

  spell(tab, "so sat")
  click_each(tab, ["Flocks", "Start over", "Go back"])
  expect entries(tab).replace(" · ", " ")
    == "WAIST WON, ANY ATOP, YIP YAWNS, PAWS POINT, ON OATS, IN IOTA, NAP NOISY, TWINS TYPO, SO SAT, SPAWN STY"
}

test "a hinted V is noted once it's flown, and the rest of the hint's way never is" {
  set_time_limit(120s)
  (tab, other) = (open_game(), open_game())
  press_each(tab, ["?", "?", "?", "enter", "?", "?", "right"])
  expect entries(tab) == "ANY · ATOP" and entries(other) == "ANY · ATOP"
}

test "choosing an entry replaces an unsaved V without noting it" {
  set_time_limit(120s)
  tab = open_game()
  fly(tab, ["WASP WIN"])
  spell(tab, "top tan")
  click_each(tab, ["Notebook", "WASP · WIN"])
  expect words(tab) == "WASP/WIN" and previews(tab) == "1 11 10 15 10 11 13 10 13"
  expect entries(tab) == "WASP · WIN"
  tab.reload()
  expect entries(tab) == "WASP · WIN"
}

test "an awkward goose is marked until it has led, as of the day that's shown" {
  tab = open_after(known_way[..1])
  spell(tab, "in iota")
  expect marked(tab) == "YOI"
  tab.press("right")
  expect marked(tab) == "YO"
  tab.press("left")
  expect marked(tab) == "YOI"
  tab.press("enter")
  expect marked(tab) == "YO"
}

test "at home the notebook can be read, but not chosen from" {
  tab = open_after(known_way)
  tab.click("Notebook")
  expect tab.count(css(".entry")) == 10 and tab.is_disabled("STONY · SWAP")
}
