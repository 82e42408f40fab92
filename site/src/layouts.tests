// Keeps the copies of each layout's media query the same as its definition in style.css.
const main_sheet: Str = embed "../style.css"
const source_files = embed "../src/"

// Each is the start of the rule that a layout's styles go in.
fn layouts() -> List<Text> {
  main_sheet.lines().filter_map(line => {
    (name, query) = line.trim().cut_text(" = ")
    "@media /* {name} */ {try query} \{"
  })
}

fn queries_in_use() -> List<Text> {
  var lines = main_sheet.lines().map(line => copy line)
  for (name, bytes) in source_files {
    if name.ends_with(".css") { lines += bytes.utf8_lossy().lines().map(line => copy line) }
  }

  lines.filter(line => line.contains("@media") and line != "@media (forced-colors: active) \{")
}

test "every media query is a named layout, just as it's defined, and every layout is used" {
  (defined, used) = (layouts(), queries_in_use())
  expect used.filter(query => not defined.has(query)) == []
  expect defined.filter(layout => not used.has(layout)) == []
}
