// What the old gander hints, and how he finds the wrong turn.
import test_tabs
import ./player { click_each, entries, open_game, plans, remark, spell, words }

with test_tabs

test "a hint replaces an unsaved V without noting it, and a reload keeps his V but not the count" {
  set_time_limit(120s)
  tab = open_game()
  spell(tab, "pointy paws")
  tab.click("Hint")
  expect words(tab) == "A/A" and entries(tab) == ""
  click_each(tab, ["Hint", "Hint"])
  tab.reload()
  expect words(tab) == "ANY/ATOP" and plans(tab) == "A good, no plan, no plan, no plan"
  expect entries(tab) == "ANY · ATOP"
  tab.click("Hint")
  expect remark(tab) == "The old gander would let A lead today."
}
