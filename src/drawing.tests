import ./samples { hall_at, job_of, player, repeaters, vga, wanted }
import ./search { Budget }

fn svg_of(parts: [Text]) -> Text {
  svg(Plan(job_of(parts), Budget { steps: 100_000, idle_rounds: 10 }))
}

test "the sheet numbers the cables, and lists what isn't connected" {
  sheet =
    svg_of([hall_at(18), player(), wanted("TV", "Hall"), wanted("Old", "Hall", vga), repeaters(2)])
  shown = each("1", "2", "9 m", "9 m from Booth toward Hall", "Repeater: 1 of 2", "Not connected")
  expect sheet.contains(">{shown}</text>")
  expect sheet.contains(">Player -&gt; Old (picture): nothing in the crate")
  expect not sheet.contains(">3</text>")
}

test "a cable within one place is called a patch" {
  expect svg_of([player(), wanted("TV", "Booth")]).contains(">patch</text>")
}

test "names can't add markup" {
  sheet = svg_of(["title: <b>", player(), wanted("<script> & co", "Booth")])
  expect sheet.contains(">&lt;script&gt; &amp; co</text>")
  expect not sheet.contains("<script") and not sheet.contains("<b>")
}

test "an empty job has a sheet with just a title" {
  expect svg_of([]).contains(">0 of 0 wishes connected, with 0 cables and 0 adapters</text>")
}
