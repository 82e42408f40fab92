import test_tabs { BrowserTab, css, role }
import ./player { day, open_game, spell }

with test_tabs

const sheets: [Str] = ["How to play", "Flocks", "Flight log", "Word book"]

test "after a dialog is closed with the mouse, Enter flies" {
  set_time_limit(120s)
  tab = open_game()
  spell(tab, "wasp win")
  tab.click(each(sheets))
  tab.click("Close")
  tab.press("enter")
  expect day(tab) == "Day 2 of 10" and tab.count(role(:dialog)) == 0
}
