// What the sheet and the lists should say of a plan, worked out without the program's own labels.
import ./hookup { Cable, Hookup, Jack, NodeId }
import ./job { End, Job, Socket, Wish }
import ./plan { Plan }
import ./site { Metres, Spot }

pub fn metres(length: Metres) -> Text { "{F64(length)} m" }

pub fn place(job: Job, spot: Spot) -> Text {
  match spot {
    :at(id) => job.site.places[id]
    :on(run, offset) =>
      "{metres(offset)} from {job.site.places[run.first]} toward {job.site.places[run.second]}"
  }
}

pub fn title(hookup: Hookup, id: NodeId) -> Text {
  node = hookup.nodes[id]
  :adapter(model) = node.model else return hookup.job.devices[Int(id)].name
  alike = List
    .filled_by(hookup.nodes.size, index => index)
    .filter(index => hookup.nodes[index].model == node.model)
  name = hookup.job.adapters[model].name
  if alike.size == 1 { name } else { "{name} #{alike.count(index => index <= Int(id))}" }
}

pub fn out_socket(hookup: Hookup, jack: Jack) -> Text {
  "{title(hookup, jack.node)} [{hookup.nodes[jack.node].outputs[jack.socket].name}]"
}

pub fn in_socket(hookup: Hookup, jack: Jack) -> Text {
  "{title(hookup, jack.node)} [{hookup.nodes[jack.node].inputs[jack.socket].name}]"
}

pub fn kind(job: Job, index: Int) -> Text {
  "{job.kinds[index].connector}/{job.kinds[index].signal}"
}

pub fn length(job: Job, cable: Cable) -> Text {
  cut = if job.slack > 0 and cable.way > 0 { ", cut {metres(cable.way + job.slack)}" } else { "" }

  whole = cable.lot.map(lot => ", take {metres(lot.length)}") else cut
  if cable.way == 0 { "patch{whole}" } else { metres(cable.way) + whole }
}

// Returns how many cables of the kind and length at this index are out of the crate.
pub fn cables_taken(hookup: Hookup, index: Int) -> Int {
  lot = hookup.job.lots[index]
  hookup.cables.count(cable => cable.kind == lot.kind and cable.lot?.length == lot.length)
}

pub fn cables(job: Job, count: Int, index: Int) -> Text {
  "{count} × {metres(job.lots[index].length)} {kind(job, Int(job.lots[index].kind))} cable"
}

pub fn content(wish: Wish) -> Text {
  if wish.content == :both { "picture+sound" } else { wish.content.name }
}

fn end_of(job: Job, end: End, sockets: [Socket]) -> Text {
  name = job.devices[end.device].name
  if end.socket is some(socket) { "{name} [{sockets[socket].name}]" } else { name }
}

pub const warning =
  "The search didn't try every arrangement, so a higher --effort may connect more."

pub fn not_connected(plan: Plan) -> List<Text> {
  job = plan.hookup.job
  var rows = plan.shortfalls.map(each => {
    source = end_of(job, each.wish.source, job.devices[each.wish.source.device].outputs)
    output = end_of(job, each.wish.output, job.devices[each.wish.output.device].inputs)
    "{source} -> {output} ({content(each.wish)}): {each.reason}"
  })

  if not plan.is_settled { rows.push(warning) }
  rows
}

// Returns how many of the adapter at this index are out of the crate.
pub fn taken(hookup: Hookup, index: Int) -> Int {
  hookup.nodes.count(node => node.model is :adapter(id) and Int(id) == index)
}

fn counted(count: Int, one: Str, many: Str) -> Text {
  "{count} {if count == 1 { one } else { many }}"
}

pub fn summary(hookup: Hookup) -> Text {
  wishes = hookup.job.wishes
  laid = counted(hookup.cables.size, "cable", "cables")
  adapters = counted(hookup.nodes.count(node => node.model is :adapter(_)), "adapter", "adapters")
  "{wishes.count(wish => hookup.grants(wish))} of {counted(wishes.size, "wish", "wishes")} connected"
    + ", with {laid} and {adapters}"
}
