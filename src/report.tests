import ./budget { Budget }
import ./lists_reader { rows_under }
import ./samples
import ./small_job
import ./wording

fn expected_row(hookup: Hookup, number: Int, cable: Cable) -> List<Text> {
  stops = hookup.job.site.route(cable.from.node.spot, cable.to.node.spot)
  passed = if stops.size > 2 { stops[1..stops.size - 1] } else { stops[..0] }
  way = passed.map(stop => wording.place(hookup.job, stop.spot)).join(", ")
  [
    "{number}",
    wording.kind(hookup.job, Int(cable.kind)),
    wording.length(hookup.job, cable),
    wording.out_socket(hookup, cable.from),
    "-> {wording.in_socket(hookup, cable.to)}" + if way == "" { "" } else { ", by way of {way}" },
  ]
}

fn expect_faithful_lists(plan: Plan) {
  (hookup, lists) = (plan.hookup, text(plan))
  job = hookup.job
  var cables = List<List<Text>>(), adapters = List<List<Text>>(), spares = List<List<Text>>()
  for index, cable in hookup.cables { cables.push(expected_row(hookup, index + 1, cable)) }
  for index in job.devices.size..hookup.nodes.size {
    spot = hookup.nodes[index].spot
    adapters.push([wording.title(hookup, NodeId(index)), wording.place(job, spot)])
  }

  for index, adapter in job.adapters {
    left = adapter.count - wording.taken(hookup, index)
    if left != 0 { spares.push(["{left} × {adapter.name}"]) }
  }

  for index, lot in job.lots {
    left = lot.count - wording.cables_taken(hookup, index)
    if left != 0 { spares.push([wording.cables(job, left, index)]) }
  }

  expect lists.lines()[0] == "{job.title}: {wording.summary(hookup)}"
  expect rows_under(lists, "Cables") == cables
  expect rows_under(lists, "Adapters") == adapters
  expect rows_under(lists, "Left in the crate") == spares
  expect rows_under(lists, "Not connected").map(row => row.join("")) == wording.not_connected(plan)
}

test "the lists show the hookup, row by row" (seed: u32) {
  small = small_job.with_long_runs(seed, wishes: 5)
  job = each(
    samples.random_job(seed),
    small.job(),
    small.with_stock(seed).job(),
    small.with_slack(seed).with_stock(seed).job(),
  )
  expect_faithful_lists(Plan(job, Budget { steps: 20_000, idle_rounds: 20 }))
}
