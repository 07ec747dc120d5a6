// The lists that go with the drawing, as plain text.
import unicode
import ./hookup { Cable, Hookup, NodeId }
import ./job { AdapterId }
import ./plan { Plan }

pub fn summary(plan: Plan) -> Text {
  hookup = plan.hookup
  wishes = hookup.job.wishes.size
  granted = wishes - plan.shortfalls.size
  connected = "{granted.with_commas()} of {wishes.with_noun("wish", "wishes")} connected"
  cables = hookup.cables.size.with_noun("cable", "cables")
  adapters = (hookup.nodes.size - hookup.job.devices.size).with_noun("adapter", "adapters")
  "{connected}, with {cables} and {adapters}"
}

// Names the places that a cable passes on its way.
fn places_passed(hookup: Hookup, cable: Cable) -> Text {
  site = hookup.job.site
  (from, to) = (cable.from.node.spot, cable.to.node.spot)
  passed = site.route(from, to).filter(stop => stop.spot != from and stop.spot != to)
  passed.map(stop => site.describe(stop.spot)).join(", ")
}

fn cable_rows(hookup: Hookup) -> List<List<Text>> {
  var rows = List<List<Text>>()
  for index, cable in hookup.cables {
    (from, to) = (cable.from, cable.to)
    passed = places_passed(hookup, cable)
    rows.push([
      "{index + 1}",
      hookup.job.kinds[cable.kind].label(),
      cable.length_label(),
      "{hookup.label(from.node)} [{from.node.outputs[from.socket].name}]",
      "-> {hookup.label(to.node)} [{to.node.inputs[to.socket].name}]"
        + if passed.is_empty() { "" } else { ", by way of {passed}" },
    ])
  }

  rows
}

fn adapter_rows(hookup: Hookup) -> List<List<Text>> {
  var rows = List<List<Text>>()
  for id: NodeId, node in hookup.nodes {
    if node.model is :adapter(_) {
      rows.push([hookup.label(id), hookup.job.site.describe(node.spot)])
    }
  }

  rows
}

fn spare_rows(hookup: Hookup) -> List<List<Text>> {
  var rows = List<List<Text>>()
  for id: AdapterId, adapter in hookup.job.adapters {
    left = adapter.count - hookup.used(id)
    if left > 0 { rows.push(["{left} × {adapter.name}"]) }
  }

  for lot in hookup.job.lots {
    left = lot.count - hookup.taken(lot)
    if left > 0 { rows.push([hookup.job.count_cables(left, lot)]) }
  }

  rows
}

pub fn shortfall_lines(plan: Plan) -> List<Text> {
  var lines = plan.shortfalls.map(each => "{plan.hookup.job.describe(each.wish)}: {each.reason}")
  if not plan.is_settled {
    lines.push("The search didn't try every arrangement, so a higher --effort may connect more.")
  }

  lines
}

fn section(heading: Str, rows: [List<Text>], alignments: [unicode.Align] = []) -> Text {
  if rows.is_empty() { return "" }
  lines = unicode.format_table(rows, alignments).lines().map(line => "  {line}\n")
  "\n{heading}\n{lines.join("")}"
}

pub fn text(plan: Plan) -> Text {
  "{plan.hookup.job.title}: {summary(plan)}\n"
    + section("Cables", cable_rows(plan.hookup), [:right, :left, :right])
    + section("Adapters", adapter_rows(plan.hookup))
    + section("Left in the crate", spare_rows(plan.hookup))
    + section("Not connected", shortfall_lines(plan).map(line => [line]))
}
