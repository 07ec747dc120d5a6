// Small random jobs that use every part of the job file. Lengths are counted in steps of a tape.
import random
import ./job { Job }
import ./job_file
import ./site { Metres }
import ./tape { Stretch, Tape, draw_tape }

pub data Signals { picture: Bool, sound: Bool }

const picture = Signals { picture: true, sound: false }
const sound = Signals { picture: false, sound: true }
pub const both = Signals { picture: true, sound: true }

pub fn Signals.covers(self, wanted: Signals) -> Bool { @shared_with(wanted) == wanted }

pub fn Signals.shared_with(self, other: Signals) -> Signals {
  Signals { picture: @picture and other.picture, sound: @sound and other.sound }
}

pub fn Signals.words(self) -> Str {
  if self == both { "picture+sound" } else if @picture { "picture" } else { "sound" }
}

// With no bundles, a lead is made to length.
pub data Lead { carries: Signals, limit: Size, bundles: List<Bundle> = [] }
pub data Bundle { length: Size, count: Size }

// Each socket is the index of the lead that fits it.
pub data Gear { place: Size, inputs: List<Size>, outputs: List<Size> }
pub data Part { count: Size, input: Size, outputs: List<Size>, is_passive: Bool = false }

pub data Side { gear: Size, socket: Size? }
pub data Want { from: Side, to: Side, signals: Signals }

pub fn Side.accepts(self, gear: Int, socket: Int) -> Bool {
  (@gear, @socket else socket) == (gear, socket)
}

pub data SmallJob {
  step: Metres,
  tape: Tape,
  leads: List<Lead>,
  gear: List<Gear>,
  crate: List<Part>,
  wants: List<Want>,
  slack: Size = 0,
}

// Whether a cable of this length will do for a way of so many steps.
pub fn SmallJob.is_long_enough(self, length: Int, way: Int) -> Bool {
  way == 0 or length >= way + @slack
}

// The first lead is the commonest, so that sockets often match.
fn draw_sockets(edit rng: random.Rng, most: Int) -> List<Size> {
  List.filled_by(rng.between(1, most), _ => if rng.chance(0.6) { 0 } else { rng.below(3) })
}

fn draw_signals(edit rng: random.Rng, chance_of_both: F64) -> Signals {
  if rng.chance(chance_of_both) { both } else if rng.chance(0.6) { picture } else { sound }
}

fn draw_side(edit rng: random.Rng, gear: Size, sockets: [Size]) -> Side {
  Side { gear, socket: if rng.chance(0.3) { some(rng.below(sockets.size)) } else { none } }
}

fn draw_part(edit rng: random.Rng) -> Part {
  Part {
    count: if rng.chance(0.2) { 2 * rng.below(2) } else { 1 },
    input: draw_sockets(edit rng, 1)[0],
    outputs: draw_sockets(edit rng, 3),
  }
}

fn draw_job(edit rng: random.Rng, take tape: Tape, longest_limit: Int, wishes: Int) -> SmallJob {
  leads = [0.9, 0.4, 0.2].map(chance => Lead {
    carries: draw_signals(edit rng, chance),
    limit: if rng.chance(0.05) { 0 } else { rng.between(1, longest_limit) },
  })

  gear = List.filled_by(4, _ => Gear {
    place: rng.below(tape.places),
    inputs: draw_sockets(edit rng, 2),
    outputs: draw_sockets(edit rng, if rng.chance(0.7) { 1 } else { 2 }),
  })

  crate = List.filled_by(3, _ => draw_part(edit rng))
  step = Metres.units([1, 37, 100, 750][rng.below(4)])
  var job = SmallJob { step, tape, leads, gear, crate, wants: [] }
  while job.wants.size < wishes {
    (source, output) = (rng.below(5) / 4, rng.below(4))
    want = Want {
      from: draw_side(edit rng, source, gear[source].outputs),
      to: draw_side(edit rng, output, gear[output].inputs),
      signals: draw_signals(edit rng, 0.25),
    }

    // Most wishes should be within reach, so that they compete.
    if job.is_in_reach(want) or rng.chance(0.05) { job.wants.push_unique(want) }
  }

  job
}

// Returns the leads that fit this side of a wish, and carry what it asks for.
fn SmallJob.suitable(self, want: Want, side: Side, sockets: [Size]) -> List<Size> {
  named = if side.socket is some(socket) { sockets[socket..socket + 1] } else { sockets }
  named.filter(lead => @leads[lead].carries.covers(want.signals))
}

pub fn SmallJob.first_leads(self, want: Want) -> List<Size> {
  @suitable(want, want.from, @gear[want.from.gear].outputs)
}

pub fn SmallJob.last_leads(self, want: Want) -> List<Size> {
  @suitable(want, want.to, @gear[want.to.gear].inputs)
}

pub fn SmallJob.gap(self, want: Want) -> Int? {
  @tape.gaps[@gear[want.from.gear].place][@gear[want.to.gear].place]
}

// Tries every row of adapters and cables that would carry the wish, and returns how far the longest
// reaches.
pub fn SmallJob.longest_row(self, want: Want) -> Int? {
  left = @crate.map(part => Int(part.count))
  spare = @leads.map(lead => lead.bundles.map(bundle => Int(bundle.count)))
  var known = Reaches()
  @first_leads(want)
    .filter_map(lead => @longest_row_from(want, Row { lead, left, spare }, edit known))
    .max()
}

// The next lead of a row, and what's left of each part and bundle. Behind a passive adapter,
// `joined` has the total length and the least limit of the cables that lead up to it.
data Row { lead: Size, left: List<Int>, spare: List<List<Int>>, joined: (Int, Int)? = none }

// How much farther a row reaches.
type Reaches = Map<Row, Int?>

fn SmallJob.longest_row_from(self, want: Want, row: Row, edit known: Reaches) -> Int? {
  lead = @leads[row.lead]
  if not lead.carries.covers(want.signals) { return none }
  if known.has(row) { return known[row] }
  var cables = List<(Int, Row)>()
  if lead.bundles.is_empty() {
    cables = List.filled_by(lead.limit + 1, length => (Int(length), row))
  }

  for index, bundle in lead.bundles {
    var rest = copy row
    rest.spare[row.lead][index] -= 1
    if rest.spare[row.lead][index] >= 0 { cables.push((bundle.length, rest)) }
  }

  (before, least) = row.joined else (0, Int(lead.limit))
  limit = min(least, lead.limit)
  var reaches = List<Int>()
  for (length, rest) in cables {
    if before + length > limit { continue }
    var way = length
    while not @is_long_enough(length, way) { way -= 1 }
    if @last_leads(want).has(row.lead) { reaches.push(way) }
    for index, part in @crate {
      if part.input != row.lead or row.left[index] == 0 { continue }
      var next = Row {
        ..rest,
        joined: if part.is_passive { some((before + length, limit)) } else { none },
      }

      next.left[index] -= 1
      for output in Set.of(part.outputs) {
        next.lead = output
        if @longest_row_from(want, next, edit known) is some(beyond) { reaches.push(way + beyond) }
      }
    }
  }

  known[row] = reaches.max()
  reaches.max()
}

fn SmallJob.is_in_reach(self, want: Want) -> Bool {
  @gap(want) is some(gap) and @longest_row(want) is some(reach) and gap <= reach
}

// Runs are often longer than the cables, so adapters have to stand between places.
pub fn with_long_runs(seed: u32, wishes: Int) -> SmallJob {
  var rng = random.new(seed)
  draw_job(edit rng, draw_tape(edit rng, 8), 5, wishes)
}

// Every step of the tape is a named place.
pub fn with_short_runs(seed: u32, wishes: Int) -> SmallJob {
  var rng = random.new(seed)
  draw_job(edit rng, draw_tape(edit rng, 1), 2, wishes)
}

// Asks for slack, and raises most of the limits to match, so that wishes still compete.
pub fn SmallJob.with_slack(self, seed: u32) -> SmallJob {
  var rng = random.new(seed ^ 0x51ac), job = copy self
  job.slack = rng.between(1, 2)
  for edit lead in job.leads {
    if rng.chance(0.8) { lead.limit += job.slack }
  }

  job
}

// Stocks most of the leads with a few cables, and makes some of the adapters passive.
pub fn SmallJob.with_stock(self, seed: u32) -> SmallJob {
  var rng = random.new(~seed), job = copy self
  for edit lead in job.leads {
    if rng.chance(0.25) { continue }
    lengths = List.filled_by(lead.limit + 2, length => length)
    lead.bundles = rng.sample(lengths, min(rng.between(1, 4), lengths.size))
      .map(length => { Bundle { length, count: rng.below(4) } })
  }

  job.crate.push(Part { count: rng.below(3), input: 0, outputs: [0] })
  for edit part in job.crate { part.is_passive = part.outputs.size == 1 and rng.chance(0.7) }
  job
}

// There are too many adapters for a brute force, and more chains than the search tries.
pub fn crowded(seed: u32) -> SmallJob {
  var rng = random.new(seed)
  var job = draw_job(edit rng, draw_tape(edit rng, 8), 4, rng.between(2, 8))
  for _ in 0..rng.between(2, 8) { job.crate.push(draw_part(edit rng)) }
  for edit run in job.tape.stretches { run.steps *= 2 }
  job
}

// One long run, and a crate with so many chains that a cramped catalog may leave out the longest.
pub fn with_many_chains(seed: u32) -> SmallJob {
  var rng = random.new(seed)
  run = Stretch { first: 0, second: 1, steps: rng.between(10, 60) }
  var job = draw_job(edit rng, Tape(2, [run]), 5, 2)
  for edit lead in job.leads {
    if rng.chance(0.8) { lead.carries = both }
  }

  for index, edit gear in job.gear { gear.place = index % 2 }
  job.crate = List.filled_by(9, _ => {
    Part { count: rng.between(1, 2), input: rng.below(3), outputs: [rng.below(3)] }
  })

  job
}

pub fn SmallJob.metres(self, steps: Int) -> Text { "{F64(@step * steps)} m" }

// The first two leads share a connector, and the last two a signal.
pub fn lead_name(lead: Size) -> Str { ["A/x", "A/y", "B/y"][lead] }

fn socket_lines(direction: Str, leads: [Size]) -> Text {
  List
    .filled_by(leads.size, socket => {
      "{direction} {direction}{socket}: {lead_name(leads[socket])}\n"
    })
    .join("")
}

fn Side.text(self, direction: Str) -> Text {
  if @socket is some(socket) { "D{@gear} [{direction}{socket}]" } else { "D{@gear}" }
}

pub fn SmallJob.file(self) -> Text {
  var text = ""
  if @slack > 0 { text.add("slack: {@metres(@slack)}\n") }
  for index, lead in @leads {
    text.add("cable {lead_name(index)}: {lead.carries.words()}, {@metres(lead.limit)}\n")
    bundles = lead.bundles.map(bundle => "{bundle.count} × {@metres(bundle.length)}")
    if not bundles.is_empty() { text.add("stock {lead_name(index)}: {bundles.join(", ")}\n") }
  }

  for run in @tape.stretches {
    text.add("distance P{run.first} -- P{run.second}: {@metres(run.steps)}\n")
  }

  for index, gear in @gear {
    text.add("device D{index}: P{gear.place}\n")
    text.add(socket_lines("in", gear.inputs) + socket_lines("out", gear.outputs))
  }

  for index, part in @crate {
    text.add("adapter A{index}: {part.count}{if part.is_passive { ", passive" } else { "" }}\n")
    text.add(socket_lines("in", [part.input]) + socket_lines("out", part.outputs))
  }

  for want in @wants {
    text.add("wish {want.from.text("out")} -> {want.to.text("in")}: {want.signals.words()}\n")
  }

  text
}

pub fn SmallJob.job(self) -> Job { job_file.parse(@file()) }
