// Adapters out of the crate, and the cables between them. A Hookup that breaks one of the spec's
// rules can't exist, and the drawing and the lists take their cables from nothing else.
import ./job { AdapterId, DeviceId, Job, KindId, Lot, Socket, Wish }
import ./site { Measured, Metres, Spot, length_text }

pub type Model = device(DeviceId) | adapter(AdapterId)

// A device, or one adapter out of the crate.
pub data Node {
  model: Model,
  name: Text,
  spot: Spot,
  is_passive: Bool,
  inputs: List<Socket>,
  outputs: List<Socket>,
}

pub type NodeId = index of Hookup.nodes

// One of a node's out sockets at the start of a cable, or one of its in sockets at the end.
pub data Jack { node: NodeId, socket: Size }

// A cable and those that passive adapters join it to on its way from the source: their whole
// lengths added up, and the least of their limits.
pub data Joined { length: Metres, limit: Metres }

// `way` is the ground that it covers, and `whole` is its length from plug to plug. If it's from no
// lot, it's cut to that.
pub data Cable {
  from: Jack,
  to: Jack,
  kind: KindId,
  way: Metres,
  whole: Metres,
  lot: Lot?,
  joined: Joined,
}

// Things that stand together take a patch cable.
pub fn Cable.length_label(self) -> Text {
  way: Text = if @way == 0 { "patch" } else { length_text(@way) }
  if @lot is not none { return "{way}, take {length_text(@whole)}" }
  if @whole == @way { way } else { "{way}, cut {length_text(@whole)}" }
}

// The least that a cable for this way may measure, in centimetres.
spec fn needed(job: Job, way: Metres) -> Int {
  if way == 0 { 0 } else { way.units + job.slack.units }
}

// What it does measure, in centimetres.
spec fn whole_length(job: Job, way: Metres, lot: Lot?) -> Int {
  if lot is some(stocked) { stocked.length.units } else { needed(job, way) }
}

pub type Hookup {
  pub readonly job: Job,
  pub readonly nodes: List<Node>,
  pub readonly cables: List<Cable> = [],
}
  // A cable and the sockets at its ends are of one kind, so their connectors and signals match.
  claim every cable in @cables { has_sockets_for(@nodes, cable) }
  // Everything stands on the site, so the distances to it are real ones.
  claim every node in @nodes { @job.site.has(node.spot) }
  // Every cable's way is the distance between its ends.
  claim every cable in @cables {
    @job.site.distance(@nodes[cable.from.node].spot, @nodes[cable.to.node].spot) == cable.way
  }
  // Every cable but a patch is at least as long as its way plus the slack.
  claim every cable in @cables {
    cable.way == 0 or cable.whole.units >= cable.way.units + @job.slack.units
  }
  // One that's made to length is exactly that long, and a stocked one is as long as its lot says.
  claim every cable in @cables {
    cable.whole.units == whole_length(@job, cable.way, cable.lot)
  }
  // No cable is over its limit, alone or with those that passive adapters join it to.
  claim every cable in @cables {
    Int(cable.kind) < @job.kinds.size
      and 0 <= cable.whole <= cable.joined.length <= cable.joined.limit
      and cable.joined.limit <= @job.kinds[cable.kind].limit
  }
  claim every feed in @cables, cable in @cables {
    if leads_on(@nodes, feed, cable.from) {
      cable.joined.length.units == feed.joined.length.units + cable.whole.units
        and cable.joined.limit == min(feed.joined.limit, @job.kinds[cable.kind].limit)
    }
  }
  claim every cable in @cables {
    @nodes[cable.from.node].is_passive
      or cable.joined == Joined { length: cable.whole, limit: @job.kinds[cable.kind].limit }
  }
  // A cable of a stocked kind is one from the crate, and is long enough.
  claim every cable in @cables { is_supplied(@job, cable.kind, cable.way, cable.lot) }
  // No more cables of a kind and length are taken than the crate holds.
  claim every lot in @job.lots { @cables.count(cable => cable.lot == lot) <= lot.count }
  // No socket takes two plugs.
  claim every later in 0..@cables.size {
    every earlier in 0..later {
      @cables[earlier].from != @cables[later].from and @cables[earlier].to != @cables[later].to
    }
  }
  // No more of an adapter are used than the crate holds.
  claim every index, adapter in @job.adapters {
    @nodes.count(node => node.model is :adapter(id) and Int(id) == index) <= adapter.count
  }
  // Each device is there once, and every other node is an adapter. All have the sockets that the
  // installers listed, so the rules above can't be met by making up equipment.
  claim @job.devices.size <= @nodes.size <= 1 << 32
  claim every index, node in @nodes { is_as_listed(@job, index, node) }

spec fn has_sockets_for(nodes: [Node], cable: Cable) -> Bool {
  nodes.get(Int(cable.from.node)) is some(sender)
    and nodes.get(Int(cable.to.node)) is some(receiver)
    and sender.outputs.get(cable.from.socket) is some(output)
    and receiver.inputs.get(cable.to.socket) is some(input)
    and output.kind == cable.kind
    and input.kind == cable.kind
}

spec fn is_supplied(job: Job, kind: KindId, way: Metres, lot: Lot?) -> Bool {
  match lot {
    some(stocked) =>
      job.lots.has(stocked) and stocked.kind == kind and needed(job, way) <= stocked.length.units
    none => job.lots.all(listed => listed.kind != kind)
  }
}

// Whether the cable goes into a passive adapter, and this is that adapter's out socket.
spec fn leads_on(nodes: [Node], feed: Cable, from: Jack) -> Bool {
  feed.to.node == from.node and nodes.get(Int(from.node)) is some(node) and node.is_passive
}

// The sums that each cable carries are the real ones: in any row of cables that passive adapters
// join, the whole lengths add up to no more than the limit of each one's kind.
pub proof fn rows_are_within_limits(hookup: Hookup, row: [Cable]) {
  require every cable in row { hookup.cables.has(cable) }
  require every at in 1..row.size { leads_on(hookup.nodes, row[at - 1], row[at].from) }

  claim every cable in row {
    row.sum(each => each.whole.units) <= hookup.job.kinds[cable.kind].limit.units
  }

  if not row.is_empty() { last_has_the_sums(hookup, row) }
}

proof fn last_has_the_sums(hookup: Hookup, row: [Cable]) {
  require row.size > 0 and every cable in row { hookup.cables.has(cable) }
  require every at in 1..row.size { leads_on(hookup.nodes, row[at - 1], row[at].from) }

  claim row.sum(each => each.whole.units) <= row[row.size - 1].joined.length.units
  claim every cable in row {
    row[row.size - 1].joined.limit <= hookup.job.kinds[cable.kind].limit
  }

  if row.size > 1 { last_has_the_sums(hookup, row[..row.size - 1]) }
}

spec fn is_as_listed(job: Job, index: Int, node: Node) -> Bool {
  match node.model {
    :device(id) => Int(id) == index
      and job.devices.get(index) is some(device)
      and node.spot == :at(device.place)
      and not node.is_passive
      and node.inputs == device.inputs
      and node.outputs == device.outputs
    :adapter(id) => index >= job.devices.size
      and job.adapters.get(Int(id)) is some(adapter)
      and node.is_passive == adapter.is_passive
      and node.inputs == [adapter.input]
      and node.outputs == adapter.outputs
  }
}

pub fn node_of(device: DeviceId) -> NodeId { NodeId(Int(device)) }

pub fn Hookup.new(take job: Job) -> Hookup {
  var nodes = List<Node>()
  for id: DeviceId, device in job.devices {
    nodes.push(Node {
      model: :device(id),
      name: device.name,
      spot: :at(device.place),
      is_passive: false,
      inputs: device.inputs,
      outputs: device.outputs,
    })
  }

  Hookup { job, nodes }
}

pub type Refusal =
  | none_left
  | off_site
  | mismatch
  | no_route
  | wrong_cable
  | too_long
  | socket_taken
  | out_of_order

pub fn Hookup.taken(self, lot: Lot) -> Int { @cables.count(cable => cable.lot == lot) }

pub fn Hookup.used(self, adapter: AdapterId) -> Int {
  @nodes.count(node => node.model == :adapter(adapter))
}

pub fn Hookup.has_cable_to(self, to: Jack) -> Bool { @cables.any(cable => cable.to == to) }

// Returns a node's name, with a number if several adapters share it.
pub fn Hookup.label(self, id: NodeId) -> Text {
  if @nodes.count(node => node.model == id.model) == 1 { return id.name }
  "{id.name} #{@nodes[..Int(id)].count(node => node.model == id.model) + 1}"
}

// Takes an adapter out of the crate.
pub fn Hookup.unpack(edit self, id: AdapterId, spot: Spot) -> NodeId {
  claim fails == ((old self).used(id) >= @job.adapters[id].count or not @job.site.has(spot))

  adapter = @job.adapters[id]
  if @used(id) >= adapter.count { fail Refusal.none_left }
  if not @job.site.has(spot) { fail Refusal.off_site }
  @nodes.push(Node {
    model: :adapter(id),
    name: adapter.name,
    spot,
    is_passive: adapter.is_passive,
    inputs: [adapter.input],
    outputs: adapter.outputs,
  })

  NodeId(@nodes.size - 1)
}

// Whether every adapter has a plug in its in socket.
pub spec fn feeds_every_adapter(hookup: Hookup) -> Bool {
  every index in hookup.job.devices.size..hookup.nodes.size {
    any cable in hookup.cables { Int(cable.to.node) == index and cable.to.socket == 0 }
  }
}

// Whether we have a cable from this lot, or made to length, that would cover the way from this
// socket within the limits.
spec fn would_do(hookup: Hookup, from: Jack, kind: KindId, way: Metres, lot: Lot?) -> Bool {
  is_supplied(hookup.job, kind, way, lot)
    and (lot is none or hookup.cables.count(cable => cable.lot == lot) < (lot?.count else 0))
    and hookup.job.kinds.get(Int(kind)) is some(listed)
    and whole_length(hookup.job, way, lot) <= listed.limit.units
    and every feed in hookup.cables {
      if leads_on(hookup.nodes, feed, from) {
        feed.joined.length.units + whole_length(hookup.job, way, lot)
          <= min(feed.joined.limit, listed.limit).units
      }
    }
}

// Whether both sockets are empty, and a cable between them would fit and reach. The cable into a
// passive adapter has to be laid before the one out of it.
spec fn would_fit(hookup: Hookup, from: Jack, to: Jack, lot: Lot?) -> Bool {
  hookup.cables.all(cable => cable.from != from and cable.to != to)
    and hookup.nodes.get(Int(from.node)) is some(sender)
    and hookup.nodes.get(Int(to.node)) is some(receiver)
    and sender.outputs.get(from.socket) is some(output)
    and receiver.inputs.get(to.socket) is some(input)
    and output.kind == input.kind
    and hookup.job.site.distance(sender.spot, receiver.spot) is some(way)
    and would_do(hookup, from, output.kind, way, lot)
    and not (receiver.is_passive
      and (from.node == to.node or hookup.cables.any(cable => cable.from.node == to.node)))
}

// Returns how long a cable is from plug to plug. With no lot, it's made to length.
fn Hookup.whole_for(self, way: Measured, lot: Lot?) -> Metres {
  if lot is some(stocked) { return stocked.length }
  if way == 0 { 0 } else { way + @job.slack }
}

// Returns what a cable from this socket would come to, or none if that's over the limit.
fn Hookup.joined_from(self, from: Jack, kind: KindId, whole: Metres) -> Joined? {
  var before = Joined { length: 0, limit: kind.limit }
  if from.node.is_passive and @cables.first_where(each => each.to.node == from.node) is some(feed) {
    before = Joined { length: feed.joined.length, limit: min(feed.joined.limit, kind.limit) }
  }

  if whole > before.limit - before.length { return none }
  Joined { ..before, length: before.length + whole }
}

// Whether there's still such a cable, and it covers the way with its slack.
fn Hookup.can_supply(self, kind: KindId, way: Metres, lot: Lot?) -> Bool {
  stocked = lot else return not @job.is_stocked(kind)
  stocked.kind == kind
    and way <= @job.reach_of(stocked.length)
    and @job.lots.has(stocked)
    and @taken(stocked) < stocked.count
}

// Lays a cable from an out socket to an in socket. With no lot, it's made to length.
pub fn Hookup.connect(edit self, from: Jack, to: Jack, lot: Lot? = none) {
  require Int(from.node) < @nodes.size and from.socket < @nodes[from.node].outputs.size
  require Int(to.node) < @nodes.size and to.socket < @nodes[to.node].inputs.size

  claim succeeds == would_fit(old self, from, to, lot)
  claim if fails { @cables == old @cables }
  claim if succeeds {
    @cables.last() is some(cable)
      and @cables == old @cables + [cable]
      and (cable.from, cable.to, cable.lot) == (from, to, lot)
      and @job.site.distance(@nodes[from.node].spot, @nodes[to.node].spot) == cable.way
  }

  kind = from.node.outputs[from.socket].kind
  if to.node.inputs[to.socket].kind != kind { fail Refusal.mismatch }
  way = @job.site.distance(from.node.spot, to.node.spot) else fail Refusal.no_route
  if not @can_supply(kind, way, lot) { fail Refusal.wrong_cable }
  if way > kind.limit { fail Refusal.too_long }
  whole = @whole_for(way, lot)
  joined = @joined_from(from, kind, whole) else fail Refusal.too_long
  if @cables.any(cable => cable.from == from or cable.to == to) { fail Refusal.socket_taken }
  if to.node.is_passive
      and (from.node == to.node or @cables.any(cable => cable.from.node == to.node)) {
    fail Refusal.out_of_order
  }

  @cables.push(Cable { from, to, kind, way, whole, lot, joined })
}

// Whether at most `hops` cables lead to `jack` from the wish's source, with only adapters between
// them, and each carries what the wish asks for.
spec fn is_fed(hookup: Hookup, wish: Wish, jack: Jack, hops: Int) -> Bool {
  hops > 0 and any cable in hookup.cables {
    cable.to == jack
      and hookup.job.kinds.get(Int(cable.kind)) is some(kind)
      and (kind.carries == wish.content or kind.carries == :both)
      and hookup.nodes.get(Int(cable.from.node)) is some(sender)
      and match sender.model {
        :device(id) => id == wish.source.device
          and (wish.source.socket else cable.from.socket) == cable.from.socket
        :adapter(_) => is_fed(hookup, wish, Jack { node: cable.from.node, socket: 0 }, hops - 1)
      }
  }
}

// Follows the cables back from an in socket, and says whether they bring it what the wish asks for.
fn Hookup.traces_back(self, wish: Wish, start: Jack) -> Bool {
  claim result == is_fed(self, wish, start, @cables.size)

  var jack = start
  for hop in 0..@cables.size {
    invariant is_fed(self, wish, start, @cables.size)
      == is_fed(self, wish, jack, @cables.size - hop)

    cable = @cables.first_where(each => each.to == jack) else return false
    if not cable.kind.carries.includes(wish.content) { return false }
    match cable.from.node.model {
      :device(id) => return wish.source.allows(id, cable.from.socket)
      :adapter(_) => jack = Jack { node: cable.from.node, socket: 0 }
    }
  }

  false
}

pub fn Hookup.grants(self, wish: Wish) -> Bool {
  require Int(wish.output.device) < @job.devices.size

  claim result == any socket in 0..@job.devices[wish.output.device].inputs.size {
    (wish.output.socket else socket) == socket
      and is_fed(self, wish, Jack { node: node_of(wish.output.device), socket }, @cables.size)
  }

  device = wish.output.device
  for socket in 0..device.inputs.size {
    jack = Jack { node: node_of(device), socket }
    if wish.output.allows(device, socket) and @traces_back(wish, jack) { return true }
  }

  false
}

// Whether both sockets are empty, and a cable that we have would fit between them, reach, and bring
// the wish's output what it asks for.
pub spec fn would_grant(hookup: Hookup, wish: Wish, from: Jack, to: Jack) -> Bool {
  Int(to.node) == Int(wish.output.device)
    and (wish.output.socket else to.socket) == to.socket
    and hookup.cables.all(cable => cable.from != from and cable.to != to)
    and hookup.nodes.get(Int(from.node)) is some(sender)
    and hookup.nodes.get(Int(to.node)) is some(receiver)
    and sender.outputs.get(from.socket) is some(output)
    and receiver.inputs.get(to.socket) is some(input)
    and output.kind == input.kind
    and hookup.job.kinds.get(Int(output.kind)) is some(kind)
    and (kind.carries == wish.content or kind.carries == :both)
    and hookup.job.site.distance(sender.spot, receiver.spot) is some(way)
    and (would_do(hookup, from, output.kind, way, none)
      or hookup.job.lots.any(lot => would_do(hookup, from, output.kind, way, lot)))
    and match sender.model {
      :device(id) =>
        id == wish.source.device and (wish.source.socket else from.socket) == from.socket
      :adapter(_) => is_fed(hookup, wish, Jack { node: from.node, socket: 0 }, hookup.cables.size)
    }
}

// Whether what the wish asks for comes out of this socket.
fn Hookup.offers(self, from: Jack, wish: Wish) -> Bool {
  proved require Int(from.node) < @nodes.size and from.socket < @nodes[from.node].outputs.size

  from.node.outputs[from.socket].kind.carries.includes(wish.content) and match from.node.model {
    :device(id) => wish.source.allows(id, from.socket)
    :adapter(_) => @traces_back(wish, Jack { node: from.node, socket: 0 })
  }
}

// A cable that's yet to be laid.
data Planned { from: Jack, to: Jack, lot: Lot? }

// Returns the shortest cable that's left of those that cover the way.
fn Hookup.shortest_spare(self, kind: KindId, way: Metres) -> Lot? {
  @job.lots.filter(lot => @can_supply(kind, way, lot)).min_by(lot => lot.length.units)
}

// Returns a cable from an empty out socket to this empty in socket that would grant the wish.
fn Hookup.cable_to(self, wish: Wish, to: Jack) -> Planned? {
  require Int(to.node) < @job.devices.size and to.socket < @nodes[to.node].inputs.size

  claim if result is none {
    every from: Jack { not would_grant(self, wish, from, to) }
  }

  claim if result is some(cable) and not @has_cable_to(to) {
    cable.to == to and would_fit(self, cable.from, to, cable.lot)
  }

  kind = to.node.inputs[to.socket].kind
  for id: NodeId, node in @nodes {
    invariant every from: Jack {
      if would_grant(self, wish, from, to) { Int(from.node) >= Int(id) }
    }

    way = @job.site.distance(node.spot, to.node.spot) else continue
    lot = @shortest_spare(kind, way)
    if way > kind.limit or not @can_supply(kind, way, lot) { continue }
    for socket, output in node.outputs {
      invariant every other: Jack {
        if other.node == id and would_grant(self, wish, other, to) { other.socket >= socket }
      }

      from = Jack { node: id, socket }
      if output.kind == kind
          and @cables.all(cable => cable.from != from)
          and @offers(from, wish)
          and @joined_from(from, kind, @whole_for(way, lot)) is not none {
        return Planned { from, to, lot }
      }
    }
  }

  none
}

// Returns one more cable that would grant the wish.
fn Hookup.missing_cable(self, wish: Wish) -> Planned? {
  require Int(wish.output.device) < @job.devices.size

  claim if result is none {
    every from: Jack, to: Jack { not would_grant(self, wish, from, to) }
  }

  claim if result is some(cable) { would_fit(self, cable.from, cable.to, cable.lot) }

  node = node_of(wish.output.device)
  for socket in 0..node.inputs.size {
    // The sockets before this one are ruled out.
    invariant every from: Jack, other: Jack {
      if would_grant(self, wish, from, other) { other.socket >= socket }
    }

    to = Jack { node, socket }
    if wish.output.allows(wish.output.device, socket)
        and not @has_cable_to(to)
        and @cable_to(wish, to) is some(cable) {
      return cable
    }
  }

  none
}

fn Hookup.first_missing_cable(self) -> Planned? {
  for wish in @job.wishes {
    if not @grants(wish) and @missing_cable(wish) is some(cable) { return cable }
  }

  none
}

// Grants each wish that lacks only a cable, earliest first.
pub fn Hookup.lay_missing_cables(edit self) {
  // The exceptions are the lookups and sums inside Site.distance.
  claim never panics except [
    site.Site.between_places,
    site.Site.shortest_way,
    site.Spot.exits,
    prelude.Int.abs,
  ]
  claim identical(@job, old @job)
  claim if feeds_every_adapter(old self) { feeds_every_adapter(self) }
  claim every wish in @job.wishes {
    @grants(wish) or every from: Jack, to: Jack { not would_grant(self, wish, from, to) }
  }

  while @first_missing_cable() is some(cable) {
    @connect(cable.from, cable.to, cable.lot) catch refusal {
      panic("a cable that fits was refused: {refusal}")
    }
  }
}
