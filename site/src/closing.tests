// Reloading or closing the page, with a V that hasn't been saved.
import test_tabs { BrowserTab, css }
import ./player {
  card, day, energies, entries, fly, open_game, plans, previews, spell, words, worked_on,
}

with test_tabs

type Exit = reload | close

// Returns the tab that the game is open in afterwards.
fn come_back(tab: BrowserTab, exit: Exit) -> BrowserTab {
  if exit == :reload {
    tab.reload()
    return tab
  }

  tab.close()
  open_game()
}

test "the last of three plans is kept, though its day was never left" {
  set_time_limit(120s)
  first = open_game()
  for index, letters in ["any atop", "in iota", "paws point"] {
    if index > 0 { first.press("right") }
    spell(first, letters)
  }

  tab = come_back(first, each(Exit.all))
  expect day(tab) == "Day 1 of 10" and worked_on(tab) == "today" and words(tab) == "ANY/ATOP"
  expect plans(tab) == "A good, I good, P good, no plan"
  expect entries(tab) == "ANY · ATOP, PAWS · POINT, IN · IOTA"
  tab.click(card(3))
  expect previews(tab) == "11 7 11 7 12 7 13 15 12"
}

test "less than two words is dropped by a reload, and the day's plan is still waiting" {
  tab = open_game()
  spell(tab, "any atop")
  for key in ["right", "left"] { tab.press(key) }
  tab.click("Clear")
  spell(tab, "w")
  tab.reload()
  expect words(tab) == "ANY/ATOP"
}

test "closing a tab doesn't bring back the V that another tab's save has dropped" {
  set_time_limit(120s)
  first = open_game()
  spell(first, "wasp win")
  second = open_game()
  second.click("Clear")
  fly(second, ["ANY ATOP"])
  first.close()
  second.reload()
  expect day(second) == "Day 2 of 10" and energies(second).starts_with("10 5 ")
  expect plans(second) == "no plan, no plan, no plan, no plan" and entries(second) == "ANY · ATOP"
}
