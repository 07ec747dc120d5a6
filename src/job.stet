// What the installers have, and what the artist wishes for.
import ./site { Measured, Metres, PlaceId, Site, Spot, length_text }

pub table Content | label: Str {
  picture         | "picture"
  sound           | "sound"
  both            | "picture+sound"
}

pub fn Content.includes(self, other: Content) -> Bool { self == :both or self == other }

// Returns what gets through two cables in a row.
pub fn Content.overlap(self, other: Content) -> Content? {
  if @includes(other) { other } else if other.includes(self) { self } else { none }
}

pub fn Content.plus(self, other: Content) -> Content {
  if self == other { self } else { :both }
}

pub type KindId = index of Job.kinds
pub type LotId = index of Job.lots
pub type DeviceId = index of Job.devices
pub type AdapterId = index of Job.adapters
pub type WishId = index of Job.wishes

// A kind of cable, and of the sockets that it fits.
pub data Kind { connector: Text, signal: Text, carries: Content, limit: Measured }

pub fn Kind.label(self) -> Text { "{@connector}/{@signal}" }

// The crate's cables of one kind and length, which is from plug to plug.
pub data Lot { kind: KindId, length: Measured, count: Size }

pub data Socket { name: Text, kind: KindId }
pub data Device { name: Text, place: PlaceId, inputs: List<Socket>, outputs: List<Socket> }

// A model of splitter, converter or extender, and how many of them the crate holds.
pub data Adapter {
  name: Text,
  count: Size,
  // The cables at both sides of a passive adapter count as one. It has just one out socket.
  is_passive: Bool,
  input: Socket,
  outputs: List<Socket>,
}

// Returns the first free out socket of each kind, since those of one kind are interchangeable.
pub fn Adapter.distinct_outputs(self, is_free: fn(Size) -> Bool) -> List<Size> {
  var sockets = List<Size>()
  for socket, output in @outputs {
    if sockets.all(other => @outputs[other].kind != output.kind) and is_free(socket) {
      sockets.push(socket)
    }
  }

  sockets
}

pub fn Adapter.distinct_output_pairs(self) -> List<(Size, Size)> {
  @distinct_outputs(_ => true).flat_map(first => {
    @distinct_outputs(other => other != first).map(second => (first, second))
  })
}

// One end of a wish. With no socket, any of the device's will do.
pub data End { device: DeviceId, socket: Size? }

pub fn End.allows(self, device: DeviceId, socket: Int) -> Bool {
  @device == device and (@socket is none or @socket == socket)
}

pub data Wish { source: End, output: End, content: Content }

pub data Job {
  title: Text,
  // How much longer than its way every cable but a patch has to be.
  slack: Measured,
  site: Site,
  kinds: List<Kind>,
  // In the order of the stock lines, and then shortest first.
  lots: List<Lot>,
  devices: List<Device>,
  adapters: List<Adapter>,
  wishes: List<Wish>,
}
  where devices.all(device => Int(device.place) < site.places.size),
    devices.all(device => are_listed(device.inputs, kinds) and are_listed(device.outputs, kinds)),
    adapters.all(each => Int(each.input.kind) < kinds.size and are_listed(each.outputs, kinds)),
    wishes.all(wish => Int(wish.output.device) < devices.size),
    lots.all(lot => lots.count(other => other.kind == lot.kind and other.length == lot.length) == 1)

fn are_listed(sockets: [Socket], kinds: [Kind]) -> Bool {
  sockets.all(socket => Int(socket.kind) < kinds.size)
}

pub fn Job.wish_ids(self) -> List<WishId> { List.filled_by(@wishes.size, index => WishId(index)) }

pub fn Job.spot_of(self, device: DeviceId) -> Spot { :at(device.place) }

pub fn Job.count_cables(self, count: Int, lot: Lot) -> Text {
  "{count} × {length_text(lot.length)} {lot.kind.label()} cable"
}

// The stock is the crate's cables. A job with none has all its cables made to length.
pub fn Job.has_stock(self) -> Bool { not @lots.is_empty() }

pub fn Job.without_stock(self) -> Job { Job { ..self, lots: [] } }

// A kind that isn't stocked is made to length, and never runs out.
pub fn Job.is_stocked(self, kind: KindId) -> Bool { @lots.any(lot => lot.kind == kind) }

// Returns the longest way that a cable of this length covers. One that's no longer than the slack
// can only be a patch.
pub fn Job.reach_of(self, length: Metres) -> Metres { max(length - @slack, 0) }

// Whether the crate has a passive adapter that this kind of cable leads into.
pub fn Job.can_prolong(self, kind: KindId) -> Bool {
  @adapters.any(adapter => adapter.is_passive and adapter.count > 0 and adapter.input.kind == kind)
}

// Whether a source or an adapter with several out sockets has one of this kind.
pub fn Job.can_start_leg(self, kind: KindId) -> Bool {
  @devices.any(device => device.outputs.any(output => output.kind == kind))
    or @adapters.any(adapter => {
      adapter.outputs.size > 1 and adapter.outputs.any(output => output.kind == kind)
    })
}

fn end_label(device: Str, sockets: [Socket], chosen: Size?) -> Text {
  if chosen is some(socket) { "{device} [{sockets[socket].name}]" } else { device }
}

pub fn Job.describe(self, wish: Wish) -> Text {
  source = end_label(wish.source.device.name, wish.source.device.outputs, wish.source.socket)
  output = end_label(wish.output.device.name, wish.output.device.inputs, wish.output.socket)
  "{source} -> {output} ({wish.content.label})"
}
