import test_tabs { BrowserTab, TestColor, css, wait }
import ../player { fly, known_way, measure, open_after, open_game, spell, words }
import ./layout { Layout, Point }

with test_tabs

fn click_at(tab: BrowserTab, at: Point) { drag(tab, at, at) }

fn drag(tab: BrowserTab, from: Point, to: Point) {
  tab.point_at(css("canvas"), from.x, from.y)
  tab.pointer_down()
  tab.point_at(css("canvas"), to.x, to.y)
  tab.pointer_up()
}

fn top_edge(tab: BrowserTab) -> List<TestColor> {
  List.filled_by(20, i => tab.color_at(css("canvas"), 10.0 + 30.0 * F64(i), 8.0))
}

test "the land goes by, unless the player has asked for less motion" {
  set_time_limit(120s)
  tab = open_game(is_animated: true)
  wait(500ms)
  before = top_edge(tab)
  wait(1s)
  expect top_edge(tab) != before

  tab.set_reduced_motion(true)
  wait(500ms)
  still = top_edge(tab)
  wait(1s)
  expect top_edge(tab) == still
}

// The stragglers' spots are numbered by the letters of WAYPOINTS.
test "clicks on the canvas spell both words, and take a goose out again" {
  tab = open_game()
  layout = measure(tab)
  for index in [7, 4, 3] { click_at(tab, layout.straggling(index)) }
  click_at(tab, layout.in_arm(:east, 2))
  for index in [1, 6] { click_at(tab, layout.straggling(index)) }
  expect words(tab) == "TOP/TAN"
  click_at(tab, layout.in_arm(:west, 0))
  expect words(tab) == "TP/TAN"

  // The spot that T left is empty sky now.
  click_at(tab, layout.straggling(7))
  expect words(tab) == "TP/TAN"
}

test "a goose can be dragged into an arm, to the lead, and out of the V" {
  tab = open_game()
  layout = measure(tab)
  spell(tab, "top tan")
  drag(tab, layout.straggling(5), layout.in_arm(:east, 1))
  expect words(tab) == "TOP/TAIN"
  drag(tab, layout.in_arm(:west, 1), layout.lead())
  expect words(tab) == "PO/PAIN"
  drag(tab, layout.in_arm(:east, 0), Point { x: 20.0, y: 20.0 })
  expect words(tab) == "PO/PIN"
}

test "an interrupted drag changes nothing, and a second finger is ignored" {
  tab = open_game(is_touch: true)
  layout = measure(tab)
  (w, y, lead) = (layout.straggling(0), layout.straggling(2), layout.lead())
  tab.finger_down(css("canvas"), w.x, w.y)
  tab.finger_move(css("canvas"), lead.x, lead.y)
  tab.cancel_touch()
  expect words(tab) == "/"

  tab.finger_down(css("canvas"), w.x, w.y)
  tab.finger_down(css("canvas"), y.x, y.y, finger: 2)
  tab.finger_up(finger: 2)
  tab.finger_move(css("canvas"), lead.x, lead.y)
  tab.finger_up()
  expect words(tab) == "W/W"
}

// Names the color that's this far from a point, in units of one goose.
fn color_near(tab: BrowserTab, at: Point, across: F64, down: F64) -> Text {
  unit = measure(tab).unit()
  color = tab.color_at(css("canvas"), at.x + across * unit, at.y + down * unit)
  match (color.r, color.g, color.b) {
    (255, 250, 240) => "cream"
    (255, 209, 102) => "gold"
    (29, 43, 51) => "ink"
    (255, 169, 64) => "amber"
    (31, 122, 77) => "gain"
    (194, 55, 42) => "loss"
    (93, 107, 115) => "even"
    else => "scenery"
  }
}

// This is just inside the ring, where the letter doesn't reach.
fn badge_color(tab: BrowserTab, at: Point) -> Text { color_near(tab, at, 0.0, -0.16) }

test "each tag shows its goose's gain or loss, and each ring its energy" {
  tab = open_after(["WASP WIN", "TOP TAN", "YAP YIN"])
  layout = measure(tab)
  spell(tab, "paw pint")
  wait(300ms)

  // The west wind takes 2 from A and 1 from W, and in the lee I is even and N gains 1.
  spots = [
    layout.in_arm(:west, 0), layout.in_arm(:west, 1), layout.in_arm(:east, 0),
    layout.in_arm(:east, 1),
  ]
  expect spots.map(at => color_near(tab, at, 0.04, 0.27)) == ["loss", "loss", "even", "gain"]

  // W has 4, so its ring runs clockwise past three o'clock, and stops short of six.
  expect color_near(tab, spots[1], 0.217, 0.0) == "amber"
  expect color_near(tab, spots[1], 0.0, 0.217) == "ink"
}

// Whether any pixel of this row, from `from` to `to` across, has this color.
fn row_has(tab: BrowserTab, at: Point, from: F64, to: F64, down: F64, color: Str) -> Bool {
  List
    .filled_by(13, step => from + (to - from) * F64(step) / 12.0)
    .any(across => color_near(tab, at, across, down) == color)
}

// labels.tests reads what's written where. This sees that it reaches the canvas, and isn't covered.
test "the letters and digits show against what's behind them" {
  set_time_limit(120s)
  tab = open_game()
  tab.resize(1280, 800, pixel_ratio: 2.0)
  layout = measure(tab)
  wait(300ms)

  // In any typeface, an I has ink in its middle, and an O has it only at the sides.
  (o, i) = (layout.straggling(4), layout.straggling(5))
  expect color_near(tab, i, 0.0, 0.0) == "ink" and color_near(tab, o, 0.0, 0.0) == "cream"
  expect row_has(tab, o, 0.0, 0.14, 0.0, "ink")

  // These are the two halves of a tag, and then the numbers in two empty places.
  expect row_has(tab, o, -0.22, -0.04, 0.36, "cream") and row_has(tab, o, 0.04, 0.22, 0.36, "cream")
  expect row_has(tab, layout.lead(), -0.14, 0.14, 0.0, "loss")
  expect row_has(tab, layout.in_arm(:west, 1), -0.14, 0.14, 0.0, "gain")
}

test "the V is shown in flight, and then its geese fall out with the leader in gold" {
  set_time_limit(120s)
  tab = open_game(is_animated: true)
  layout = measure(tab)
  fly(tab, ["WASP WIN"])
  wait(1500ms)
  spots = [layout.lead(), layout.in_arm(:west, 2), layout.in_arm(:east, 1), layout.in_arm(:east, 2)]
  expect spots.map(at => badge_color(tab, at)) == ["cream", "cream", "cream", "scenery"]
  wait(2s)
  expect badge_color(tab, layout.straggling(0)) == "gold"
  expect badge_color(tab, layout.straggling(1)) == "cream"
}

test "the flock lands on a lake" {
  set_time_limit(120s)
  tab = open_after(known_way[..9])
  tab.set_frame_rate(4)
  layout = measure(tab)
  fly(tab, known_way[9..])
  tab.set_reduced_motion(false)
  wait(6s)
  for index in 0..9 { expect badge_color(tab, layout.swimming(index)) == "gold" }
  at = layout.on_lake(0.0, 0.75)
  color = tab.color_at(css("canvas"), at.x, at.y)
  expect color.b > color.g > color.r
}

test "a goose that's dropped after another tab has changed flocks gets no place" {
  set_time_limit(120s)
  (tab, other) = (open_game(), open_game())
  (p, lead) = (measure(tab).straggling(3), measure(tab).lead())
  tab.point_at(css("canvas"), p.x, p.y)
  tab.pointer_down()
  tab.point_at(css("canvas"), lead.x, lead.y)
  other.click("Flocks")
  other.click(css("#course-snowflake"))
  tab.pointer_up()
  expect words(tab) == "/"
}
