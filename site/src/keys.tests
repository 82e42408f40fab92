import test_tabs { BrowserTab, css, role }
import ./player { day, open_after, open_game, spell, storage_key }
import ./rules/samples { wasteful_days }

with test_tabs

const sheets: [Str] = ["How to play", "Flocks", "Flight log", "Notebook", "Word book"]

test "after a dialog is closed with the mouse, Enter flies" {
  set_time_limit(120s)
  tab = open_game()
  spell(tab, "wasp win")
  tab.click(each(sheets))
  tab.click("Close")
  tab.press("enter")
  expect day(tab) == "Day 2 of 10" and tab.count(role(:dialog)) == 0
}

fn space_changes_arm(tab: BrowserTab) -> Bool {
  before = tab.attribute(css("#word-west"), "aria-pressed")
  tab.press("space")
  tab.attribute(css("#word-west"), "aria-pressed") != before and tab.count(role(:dialog)) == 0
}

fn click_outside(tab: BrowserTab) {
  tab.point_at(css("dialog"), -4.0, -4.0)
  tab.pointer_down()
  tab.pointer_up()
}

// Each is the button that opens a dialog, and then the clicks that close it.
const ways_through_dialogs: [[Str]] = [
  ["How to play", "Close"],
  ["How to play", "outside"],
  ["Flight log", "Close"],
  ["Word book", "Close"],
  ["Notebook", "Close"],
  ["Notebook", "IT · IONS"],
  ["Word book", "Open the book", "Close"],
  ["Flocks", "Close"],
  ["Flocks", "WAYPOINTS"],
  ["Flocks", "SNOWFLAKE"],
  ["Flocks", "Start over", "Cancel", "Close"],
  ["Flocks", "Start over", "Go back"],
  ["Flocks", "New weather", "Go back"],
  ["Find the wrong turn", "Cancel"],
  ["Find the wrong turn", "Go back"],
]

test "however a dialog was opened, the keys play the game once the mouse has closed it" {
  set_time_limit(4m)
  is_opened_by_key = each(false, true)
  tab = open_after(wasteful_days)
  grounded = tab.stored(:local, storage_key)
  var failed_ways = List<Text>()
  for steps in ways_through_dialogs {
    tab.store(:local, storage_key, grounded)
    if is_opened_by_key { tab.press_in(steps[0], "enter") } else { tab.click(steps[0]) }
    for step in steps[1..] {
      match step {
        "outside" => click_outside(tab)
        "WAYPOINTS" | "SNOWFLAKE" => tab.click(css(".course strong", text: step))
        else => tab.click(step)
      }
    }

    if not space_changes_arm(tab) { failed_ways.push(steps.join(", ")) }
    if tab.count(role(:dialog)) > 0 { tab.press("escape") }
  }

  expect failed_ways == []
}

test "a button that's reached by Tab takes Enter and Space, and one that's clicked doesn't" {
  set_time_limit(120s)
  tab = open_game()
  for sheet in ["Flocks", "Flight log", "Notebook", "Word book", "How to play"] {
    tab.press("tab")
    for key in ["enter", "space"] {
      expect tab.is_focused(sheet)
      tab.press(key)
      expect tab.is_visible(role(:dialog, sheet))
      tab.press("escape")
    }
  }

  for sheet in sheets {
    tab.click(sheet)
    tab.press("escape")
    expect space_changes_arm(tab)
  }
}
