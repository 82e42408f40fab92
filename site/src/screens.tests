// A day has to be readable and playable on a small screen, without scrolling.
import test_tabs { BoundingBox, BrowserTab, css }
import ./player { energies, open_game, spell }

with test_tabs

fn is_inside(box: BoundingBox, width: Int, height: Int) -> Bool {
  box.x >= 0.0
    and box.y >= 0.0
    and box.x + box.width <= F64(width)
    and box.y + box.height <= F64(height)
}

test "POINTY and PAWS can be seen and flown on a small phone, either way up" {
  set_time_limit(120s)
  (width, height) = each((320, 568), (800, 380))
  tab = open_game()
  tab.resize(width, height)
  spell(tab, "pointy paws")
  parts = [
    "#game > header button",
    ".forecast li",
    "canvas",
    ".word",
    ".goose",
    ".remark",
    ".actions .primary",
  ]
  cut_off = parts.filter(
    part => not tab.bounding_boxes(css(part)).all(box => is_inside(box, width, height))
  )
  expect cut_off == []
  tab.click("Fly")
  expect energies(tab) == "12 11 14 5 11 12 13 14 13"
}
