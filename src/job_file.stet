// Reads a job file, in which every line is `keyword subject: value`. README.md has the format.
import unicode
import ./job { Adapter, Content, Device, DeviceId, End, Job, Kind, KindId, Lot, Socket, Wish }
import ./site { Measured, Metres, PlaceId, Run, Site, length_text }

pub data Mistake { line_number: Int, message: Text }

table Keyword | example: Str {
  title       | "title: Tidal Rooms"
  cable       | "cable HDMI/digital: picture+sound, 10 m"
  stock       | "stock HDMI/digital: 6 × 2 m, 1 × 10 m"
  slack       | "slack: 0.5 m"
  distance    | "distance Booth -- Hall: 35 m"
  device      | "device Film player: Booth"
  adapter     | "adapter HDMI splitter: 2"
  input       | "in: HDMI/digital"
  output      | "out left, right: XLR/line"
  wish        | "wish Film player -> Projector: picture"
}

fn keyword_of(word: Str) -> Keyword? {
  match word {
    "in" => :input
    "out" => :output
    else => Keyword.from_name(word)
  }
}

// `sockets` has the in and out lines that follow a device or an adapter.
data Line { number: Int, keyword: Keyword, subject: Text, value: Text, sockets: List<Line> = [] }

fn Line.mistake(self, message: Str) -> Mistake { Mistake { line_number: @number, message } }

fn Line.malformed(self) -> Mistake { @mistake("expected a line like `{@keyword.example}`") }

fn read_line(number: Int, text: Str) -> Line {
  if text.chars.any(char => char.is_unsafe_to_print()) {
    fail Mistake { line_number: number, message: "the line has a control character" }
  }

  (head, value) = text.cut(':')
  (word, subject) = head.trim().cut(' ')
  keyword = keyword_of(word) else fail Mistake {
    line_number: number,
    message: "a line begins with title, cable, stock, slack, distance, device, adapter, in, out or wish",
  }

  line = Line { number, keyword, subject: subject else "", value: (value else "").trim() }
  is_well_formed = not line.value.is_empty() and match keyword {
    :title | :slack => subject is none
    :input | :output => not line.value.has(':')
    :cable | :stock | :distance | :device | :adapter | :wish =>
      subject is not none and not line.value.has(':')
  }

  if not is_well_formed { fail line.malformed() }
  line
}

// An editor may show these as the end of a line. As spaces, they'd let a comment hide a wish.
fn is_line_break(char: Char) -> Bool {
  char is '\r' | '\u{b}' | '\u{c}' | '\u{85}' | '\u{2028}' | '\u{2029}'
}

fn read_lines(text: Str) -> List<Line> {
  var lines = List<Line>()
  for index, written in text.trim_prefix("\u{feff}").lines() {
    if unicode.trim(written).chars.any(is_line_break) {
      fail Mistake {
        line_number: index + 1,
        message: "the line has an unusual line break in it, so replace that with an ordinary one",
      }
    }

    tidy = unicode.words(written).list().join(" ")
    if tidy.is_empty() or tidy.starts_with("#") { continue }
    line = read_line(index + 1, tidy)
    if line.keyword is not (:input | :output) {
      lines.push(line)
    } else if edit lines.last() is some(owner) and owner.keyword is :device | :adapter {
      owner.sockets.push(line)
    } else {
      fail line.mistake("a socket has to follow its device or adapter")
    }
  }

  lines
}

// Names are matched whatever their case.
fn is_same_name(one: Str, other: Str) -> Bool { unicode.name_key(one) == unicode.name_key(other) }

// Trims two parts of the line, neither of which may be empty.
fn Line.trimmed(self, first: Str, second: Str) -> (Text, Text) {
  if first.is_blank() or second.is_blank() { fail @malformed() }
  (first.trim(), second.trim())
}

// Splits a part of the line in two, neither of which is empty.
fn Line.pair(self, text: Str, separator: Str) -> (Text, Text) {
  (first, some(second)) = text.cut_text(separator) else fail @malformed()
  @trimmed(first, second)
}

// Whether the slash between these is in a fraction, as in `1/4 inch jack/line`. The last never is.
fn is_fraction(before: Str, after: Str) -> Bool {
  numerator = before.cut_last(' ').1 else before
  not numerator.is_empty()
    and numerator.bytes.all(byte => byte.is_digit())
    and after.has('/')
    and after[0].is_digit()
}

// The connector ends at the first slash that isn't in a fraction.
fn Line.connector_and_signal(self, kind: Str) -> (Text, Text) {
  for at, byte in kind.bytes {
    if byte != '/' { continue }
    (before, after) = (kind[..at], kind[at + 1..])
    if not is_fraction(before, after) { return @trimmed(before, after) }
  }

  fail @malformed()
}

fn Line.length(self, text: Str) -> Measured {
  if text.strip_suffix("m") is some(number)
      and Metres.read(number.trim()) is some(metres)
      and Measured.of(metres) is some(length) {
    return length
  }

  fail @mistake("`{text}` isn't a length from 0 m to 1000000 m, such as `12.5 m` or `0.75 m`")
}

fn Line.count(self, text: Str) -> Size {
  digits = text.trim().parse_digits(10) else fail @malformed()
  Size.of(digits) else fail @malformed()
}

fn Line.content(self, text: Str) -> Content {
  Content.all.first_where(content => is_same_name(content.label, text.replace(" ", "")))
    else fail @mistake("`{text}` isn't picture, sound or picture+sound")
}

fn find_kind(kinds: [Kind], connector: Str, signal: Str) -> Size? {
  kinds.find_where(
    kind => is_same_name(kind.connector, connector) and is_same_name(kind.signal, signal)
  )
}

fn read_kinds(lines: [Line]) -> List<Kind> {
  var kinds = List<Kind>()
  for line in lines.filter(each => each.keyword == :cable) {
    (connector, signal) = line.connector_and_signal(line.subject)
    (content, limit) = line.pair(line.value, ",")
    if find_kind(kinds, connector, signal) is not none {
      fail line.mistake("the cable `{line.subject}` is listed twice")
    }

    kind = Kind { connector, signal, carries: line.content(content), limit: line.length(limit) }
    if kinds.any(other => is_same_name(other.label(), kind.label())) {
      fail line.mistake(
        "two kinds of cable would both print as `{kind.label()}`, so name them apart"
      )
    }

    kinds.push(kind)
  }

  kinds
}

// Reads `6 × 2 m` or `6 x 2 m`.
fn Line.lot(self, kind: KindId, text: Str) -> Lot {
  (count, length) = @pair(text, if text.contains("×") { "×" } else { "x" })
  Lot { kind, count: @count(count), length: @length(length) }
}

fn read_lots(lines: [Line], kinds: [Kind]) -> List<Lot> {
  var lots = List<Lot>()
  for line in lines.filter(each => each.keyword == :stock) {
    (connector, signal) = line.connector_and_signal(line.subject)
    index = find_kind(kinds, connector, signal)
      else fail line.mistake("no cable line gives a length limit for `{line.subject}`")
    kind = KindId(index)
    if lots.any(lot => lot.kind == kind) {
      fail line.mistake("the stock of `{line.subject}` is listed twice")
    }

    listed = line.value.split(',').list().map(text => line.lot(kind, text))
    for lot in listed.sorted_by(each => each.length.units) {
      if lots.last() is some(before) and before.kind == kind and before.length == lot.length {
        fail line.mistake("the length `{length_text(lot.length)}` is listed twice")
      }

      lots.push(lot)
    }
  }

  lots
}

// A place exists as soon as a line names it.
fn place_named(edit places: List<Text>, name: Str) -> PlaceId {
  if places.find_where(place => is_same_name(place, name)) is some(index) { return PlaceId(index) }
  places.push(name)
  PlaceId(places.size - 1)
}

fn read_runs(lines: [Line], edit places: List<Text>) -> List<Run> {
  var runs = List<Run>()
  for line in lines.filter(each => each.keyword == :distance) {
    (from, to) = line.pair(line.subject, "--")
    first = place_named(edit places, from)
    second = place_named(edit places, to)
    if first == second {
      fail line.mistake("a distance is between two different places")
    }

    if runs.any(run => run.joins(first, second)) {
      fail line.mistake("the distance from `{from}` to `{to}` is listed twice")
    }

    runs.push(Run { first, second, length: line.length(line.value) })
  }

  runs
}

// A socket with no name is called after its connector.
fn read_sockets(owner: Line, direction: Keyword, kinds: [Kind]) -> List<Socket> {
  var sockets = List<Socket>()
  for line in owner.sockets.filter(each => each.keyword == direction) {
    (connector, signal) = line.connector_and_signal(line.value)
    kind = find_kind(kinds, connector, signal)
      else fail line.mistake("no cable line gives a length limit for `{line.value}`")
    names = if line.subject.is_empty() { [connector[..]] } else { line.subject.split(',').list() }
    for written in names {
      name = written.trim()
      if name.is_empty() { fail line.malformed() }
      if sockets.any(socket => is_same_name(socket.name, name)) {
        fail line.mistake("`{owner.subject}` has two sockets called `{name}`, so name them apart")
      }

      sockets.push(Socket { name, kind: KindId(kind) })
    }
  }

  sockets
}

fn read_devices(lines: [Line], kinds: [Kind], edit places: List<Text>) -> List<Device> {
  var devices = List<Device>()
  for line in lines.filter(each => each.keyword == :device) {
    name = line.subject
    if name.has('[') or name.contains("->") {
      fail line.mistake("a device's name can't have `[` or `->` in it")
    }

    if devices.any(device => is_same_name(device.name, name)) {
      fail line.mistake("the device `{name}` is listed twice")
    }

    devices.push(Device {
      name,
      place: place_named(edit places, line.value),
      inputs: read_sockets(line, :input, kinds),
      outputs: read_sockets(line, :output, kinds),
    })
  }

  devices
}

// A device or a model of adapter, and how many of it there may be in the drawing.
data Equipment { name: Text, count: Size }

// Several of one model are told apart by number, as in `Splitter #2`.
fn Equipment.may_be_called(self, label: Str) -> Bool {
  if is_same_name(@name, label) { return true }
  number = label.cut_last('#').1?.to_int() else return false
  @count > 1 and 1 <= number <= @count and is_same_name("{@name} #{number}", label)
}

fn Equipment.clashes_with(self, other: Equipment) -> Bool {
  @may_be_called(other.name) or other.may_be_called(@name)
}

fn read_adapters(lines: [Line], kinds: [Kind], devices: [Device]) -> List<Adapter> {
  var adapters = List<Adapter>()
  var listed = devices.map(device => Equipment { name: device.name, count: 1 })
  for line in lines.filter(each => each.keyword == :adapter) {
    name = line.subject
    if adapters.any(adapter => is_same_name(adapter.name, name)) {
      fail line.mistake("the adapter `{name}` is listed twice")
    }

    (number, remark) = line.value.cut(',')
    count = line.count(number)
    if remark is some(word) and not is_same_name(word.trim(), "passive") { fail line.malformed() }
    is_passive = remark is not none
    model = Equipment { name, count }
    if listed.first_where(other => other.clashes_with(model)) is some(other) {
      fail line.mistake(
        "`{name}` would have the same name in the drawing as `{other.name}`, so name them apart"
      )
    }

    listed.push(model)
    [input] = read_sockets(line, :input, kinds)
      else fail line.mistake("an adapter has exactly one in socket")
    outputs = read_sockets(line, :output, kinds)
    if outputs.is_empty() { fail line.mistake("an adapter needs an out socket") }
    if is_passive and outputs.size > 1 {
      fail line.mistake("a passive adapter can't have more than one out socket")
    }

    adapters.push(Adapter { name, count, is_passive, input, outputs })
  }

  adapters
}

// Reads `Device` or `Device [socket]`.
fn Line.end(self, text: Str, direction: Keyword, devices: [Device]) -> End {
  (written, bracketed) = text.cut('[')
  name = written.trim()
  index = devices.find_where(device => is_same_name(device.name, name))
    else fail @mistake("there's no device called `{name}`")
  sockets = if direction == :input { devices[index].inputs } else { devices[index].outputs }
  lacking = "`{name}` has no {direction.name} socket"
  if sockets.is_empty() { fail @mistake(lacking) }

  rest = bracketed else return End { device: DeviceId(index), socket: none }
  wanted = (rest.strip_suffix("]") else fail @malformed()).trim()
  socket = sockets.find_where(each => is_same_name(each.name, wanted))
    else fail @mistake("{lacking} called `{wanted}`")
  End { device: DeviceId(index), socket }
}

fn read_wishes(lines: [Line], devices: [Device]) -> List<Wish> {
  var wishes = List<Wish>()
  for line in lines.filter(each => each.keyword == :wish) {
    (source, output) = line.pair(line.subject, "->")
    wish = Wish {
      source: line.end(source, :output, devices),
      output: line.end(output, :input, devices),
      content: line.content(line.value),
    }

    if wishes.has(wish) { fail line.mistake("this wish is listed twice") }
    wishes.push(wish)
  }

  wishes
}

fn read_title(lines: [Line]) -> Text {
  match lines.filter(each => each.keyword == :title) {
    [] => "Signal hookup"
    [line] => line.value
    [_, second, ..] => fail second.mistake("there's already a title")
  }
}

fn read_slack(lines: [Line]) -> Measured {
  match lines.filter(each => each.keyword == :slack) {
    [] => 0
    [line] => line.length(line.value)
    [_, second, ..] => fail second.mistake("the slack is listed twice")
  }
}

pub fn parse(text: Str) -> Job {
  lines = read_lines(text)
  title = read_title(lines)
  slack = read_slack(lines)
  kinds = read_kinds(lines)
  lots = read_lots(lines, kinds)
  var places = List<Text>()
  runs = read_runs(lines, edit places)
  devices = read_devices(lines, kinds, edit places)
  adapters = read_adapters(lines, kinds, devices)
  wishes = read_wishes(lines, devices)
  Job { title, slack, site: Site(places, runs), kinds, lots, devices, adapters, wishes }
}
