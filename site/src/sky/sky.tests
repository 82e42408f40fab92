import test_tabs { BrowserTab, TestColor, css, wait }
import ../player { open_game }

with test_tabs

fn top_edge(tab: BrowserTab) -> List<TestColor> {
  List.filled_by(20, i => tab.color_at(css("canvas"), 10.0 + 30.0 * F64(i), 8.0))
}

test "the land goes by, unless the player has asked for less motion" {
  tab = open_game()
  wait(500ms)
  before = top_edge(tab)
  wait(1s)
  expect top_edge(tab) != before

  tab.set_reduced_motion(true)
  wait(500ms)
  still = top_edge(tab)
  wait(1s)
  expect top_edge(tab) == still
}
