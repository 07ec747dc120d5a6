import random

const sample = """
  # A wish may come before its devices.
  wish player [B] -> Projector #2: picture
  title: Tides: part two
  cable HDMI/digital: picture+sound, 7.5 m
  distance Booth -- Hall: 12m
  device Player: Booth
    out A, B: HDMI/digital
  device Projector   #2: hall
    in: hdmi / Digital

  adapter Repeater: 3
    in: HDMI/digital
    out: HDMI/digital
  """

test "reads every kind of line, whatever the case and spacing of names" {
  job = parse(sample)
  expect job.title == "Tides: part two"
  expect job.kinds == [Kind { connector: "HDMI", signal: "digital", carries: :both, limit: 7.5 }]
  expect job.site.places == ["Booth", "Hall"]
  expect job.site.distance(job.spot_of(DeviceId(0)), job.spot_of(DeviceId(1))) == 12
  expect job.devices[0].outputs.map(socket => socket.name) == ["A", "B"]
  expect job.adapters[0].count == 3 and job.adapters[0].input.name == "HDMI"
  expect job.wishes.map(wish => job.describe(wish)) == ["Player [B] -> Projector #2 (picture)"]
}

test "reads a file that was saved on Windows" {
  expect parse("\u{feff}" + sample.replace("\n", "\r\n")).wishes.size == 1
}

// Returns what's said of lines that are added to the sample, numbering them from 1.
fn complaint(added: Str) -> Text {
  _ = parse("{sample}\n{added}") catch mistake {
    return "{mistake.line_number - sample.lines().size}: {mistake.message}"
  }

  "accepted"
}

test "a malformed line is shown an example" {
  expect complaint("plug X: 1").starts_with("1: a line begins with title, cable")
  expect complaint("device Screen") == "1: expected a line like `device Film player: Booth`"
  expect complaint("device Screen 16:9: Hall").starts_with("1: expected a line like `device")
  expect complaint("cable VGA: picture, 5 m").starts_with("1: expected a line like `cable")
  expect complaint("out A,,B: HDMI/digital").starts_with("1: expected a line like `out")
  expect complaint("wish Player [A -> Projector #2: sound").starts_with("1: expected a line like")
  expect complaint("device Bell\u{7}: Hall") == "1: the line has a control character"
  expect complaint("cable A/b: smell, 1 m") == "1: `smell` isn't picture, sound or picture+sound"
}

test "numbers are checked where they come in" {
  length = each("-1 m", "12", "12 ft", "12 mm", "0.001 m", "1000000.01 m", "99999999999999999999 m")
  expect complaint("distance A -- B: {length}").starts_with("1: `{length}` isn't a length")
  count = each("-1", "1.5", "two", "99999999999999999999")
  expect complaint("adapter X: {count}") == "1: expected a line like `adapter HDMI splitter: 2`"
}

test "nothing is listed twice" {
  expect complaint("title: Again") == "1: there's already a title"
  expect complaint("cable hdmi/digital: sound, 1 m")
    == "1: the cable `hdmi/digital` is listed twice"
  expect complaint("distance Hall -- Booth: 3 m").ends_with("`Hall` to `Booth` is listed twice")
  expect complaint("device PLAYER: Hall") == "1: the device `PLAYER` is listed twice"
  expect complaint("adapter Repeater: 1") == "1: the adapter `Repeater` is listed twice"
  expect complaint("out: HDMI/digital").starts_with("1: `Repeater` has two sockets called `HDMI`")
  expect complaint("wish Player [b] -> Projector #2: picture") == "1: this wish is listed twice"
}

test "what a line refers to has to exist" {
  expect complaint("out: VGA/analog") == "1: no cable line gives a length limit for `VGA/analog`"
  expect complaint("wish Radio -> Player: sound") == "1: there's no device called `Radio`"
  expect complaint("wish Projector #2 -> Player: sound") == "1: `Projector #2` has no output socket"
  expect complaint("wish Player [C] -> Projector #2: sound")
    == "1: `Player` has no output socket called `C`"
}

test "impossible equipment is refused" {
  expect complaint("distance Hall -- hall: 1 m") == "1: a distance is between two different places"
  expect complaint("adapter X: 1\nout: HDMI/digital") == "1: an adapter has exactly one in socket"
  expect complaint("adapter X: 1\nin: HDMI/digital") == "1: an adapter needs an out socket"
  expect complaint("device A [1]: Hall") == "1: a device's name can't have `[` or `->` in it"
  expect complaint("distance A -- B: 1 m\nin: HDMI/digital")
    == "2: a socket has to follow its device or adapter"
}

const scraps = ["a", "Zoë", "3,5", ",", "1/4\"", " #2", " m", "[", "]", "--", "->", "+", " in"]

// Draws a name that's full of the file's own punctuation, apart from what would end that name.
fn draw_name(edit rng: random.Rng, first_word: Str, enders: [Str] = []) -> Text {
  allowed = scraps.filter(scrap => not enders.any(ender => scrap.contains(ender)))
  first_word + List.filled_by(rng.below(4), _ => allowed[rng.below(allowed.size)]).join("")
}

fn names_of(sockets: [Socket]) -> List<Text> { sockets.map(socket => socket.name) }

test "a job has just the equipment that was written, whatever is in its names" (seed: u32) {
  var rng = random.new(seed)
  (connector, signal) = (draw_name(edit rng, "Plug", ["/"]), draw_name(edit rng, "signal"))
  places = ["Booth", "Hall"].map(word => draw_name(edit rng, word, ["--"]))
  devices = ["Player", "Screen"].map(word => draw_name(edit rng, word, ["[", "->"]))
  sockets = ["left", "right"].map(word => draw_name(edit rng, word, [",", "->"]))
  adapter = draw_name(edit rng, "Box")
  kind = "{connector}/{signal}"
  job = parse("""
    cable {kind}: sound, 5 m
    distance {places[0]} -- {places[1]}: 7 m
    device {devices[0]}: {places[0]}
    out {sockets[0]}, {sockets[1]}: {kind}
    device {devices[1]}: {places[1]}
    in: {kind}
    adapter {adapter}: 3
    in: {kind}
    out: {kind}
    wish {devices[0]} [{sockets[1]}] -> {devices[1]} [{connector}]: sound
    """)

  expect job.kinds == [Kind { connector, signal, carries: :sound, limit: 5 }]
  expect job.site.places == places
  expect job.devices.map(each => (each.name, names_of(each.inputs), names_of(each.outputs)))
    == [(devices[0], [], sockets), (devices[1], [connector], [])]
  expect job.adapters.map(each => (each.name, each.input.name, names_of(each.outputs)))
    == [(adapter, connector, [connector])]
  expect job.wishes.map(wish => (wish.source.socket, wish.output.socket)) == [(1, 0)]
}

// Returns every text of at most this many characters.
fn every_text(alphabet: Str, longest: Int) -> List<Text> {
  shorter: List<Text> = if longest > 1 { every_text(alphabet, longest - 1) } else { [""] }
  [Text("")] + alphabet.char_list().flat_map(char => shorter.map(rest => "{char}{rest}"))
}

// README.md's rule, word for word. Returns none if there's no connector or no signal.
fn due_connector_and_signal(kind: Str) -> (Text, Text)? {
  positions = List.filled_by(kind.size, at => at)
  slashes = positions.filter(at => kind[at] == '/')
  end = try slashes.first_where(slash => {
    follows_number = positions[..slash].any(start => {
      kind.bytes[start..slash].all(byte => byte.is_digit())
        and (start == 0 or kind[start - 1] == ' ')
    })

    slash == slashes.last() or not (follows_number and kind[slash + 1].is_digit())
  })

  (connector, signal) = (kind[..end].trim(), kind[end + 1..].trim())
  if connector.is_empty() or signal.is_empty() { none } else { (connector, signal) }
}

test "wherever its slashes are, a kind has one connector in cables, sockets and wishes" {
  for kind in every_text(each("1a /", "09/ ", "5.é/"), 7) {
    if kind.contains("  ") { continue }
    cable = "cable {kind}: sound, 5 m"
    (connector, signal) = due_connector_and_signal(kind) else {
      expect parse(cable) fails Mistake { line_number: 1, .. }
      continue
    }

    job = parse("""
      {cable}
      device Deck: Booth
      in: {kind}
      out: {kind}
      out main: {kind}
      adapter Box: 1
      in: {kind}
      out: {kind}
      wish Deck [{connector}] -> Deck [{connector}]: sound
      """)

    (deck, box) = (job.devices[0], job.adapters[0])
    expect job.kinds == [Kind { connector, signal, carries: :sound, limit: 5 }]
    expect names_of(deck.inputs + deck.outputs) == [connector, connector, "main"]
    expect names_of([box.input] + box.outputs) == [connector, connector]
    expect job.wishes.map(wish => (wish.source.socket, wish.output.socket)) == [(0, 0)]
  }
}

test "a line that ends in an unusual way isn't allowed to swallow the next" {
  refusal = "1: the line has an unusual line break in it, so replace that with an ordinary one"
  expect complaint("# The finale\u{2028}wish Player -> Projector #2: sound") == refusal
  expect complaint(sample.replace("\n", "\r")) == refusal
}

test "however a line is ended, the job is refused or the next line is read" {
  ending = each("\n", "\r\n", "\r\r\n", "\r", "\u{b}", "\u{c}", "\u{85}", "\u{2028}", "\u{2029}")
  lines = sample.lines()
  at = each(1..lines.size)
  job = parse(lines[..at].join("\n") + ending + lines[at..].join("\n")) catch _ {
    expect not ending.ends_with("\n")
    return
  }

  usual = parse(sample)
  expect (job.title, job.kinds, job.devices, job.adapters, job.wishes)
    == (usual.title, usual.kinds, usual.devices, usual.adapters, usual.wishes)
}

test "two boxes can't go by one name in the drawing" {
  sockets = "in: HDMI/digital\nout: HDMI/digital"
  expect complaint("adapter player: 1\n{sockets}")
    == "1: `player` would have the same name in the drawing as `Player`, so name them apart"
  expect complaint("adapter Repeater #3: 1\n{sockets}")
    == "1: `Repeater #3` would have the same name in the drawing as `Repeater`, so name them apart"
  expect complaint("adapter Projector: 2\n{sockets}").starts_with("1: `Projector` would have the")
  expect complaint("adapter Projector: 1\n{sockets}") == "accepted"
  expect complaint("adapter Repeater #4: 1\n{sockets}") == "accepted"
}

test "two kinds of cable can't print alike" {
  first = "cable Cat 6/10G/PoE: picture, 50 m"
  expect complaint("{first}\ncable Cat 6 / 10G/PoE: picture, 50 m")
    == "2: two kinds of cable would both print as `Cat 6/10G/PoE`, so name them apart"
  expect complaint("cable CAT 6 /10g/poe: sound, 5 m\n{first}").starts_with("2: two kinds of cable")
  expect complaint("{first}\ncable Cat 6 / 10G / PoE: picture, 50 m") == "accepted"
}

test "an adapter may be passive, if it has one out socket" {
  sockets = "in: HDMI/digital\nout: HDMI/digital"
  job = parse("{sample}\nadapter Coupler: {each("4, passive", "4 ,Passive")}\n{sockets}")
  expect job.adapters.map(each => (each.count, each.is_passive)) == [(3, false), (4, true)]
  expect complaint("adapter Y: 0, passive\n{sockets}\nout B: HDMI/digital")
    == "1: a passive adapter can't have more than one out socket"
  for value in ["passive", "1,", "1, active", "1 passive", "1, passive, passive"] {
    expect complaint("adapter X: {value}\n{sockets}").starts_with("1: expected a line like")
  }
}

test "reads stock lines in their order, and each one's lengths shortest first" {
  job = parse("""
    stock vga / Analog: 1 × 5 m
    {sample}
    stock HDMI/digital: 1 × 15 m, 6x2m,0 x 5 m , 3×0.5 m
    cable VGA/analog: picture, 15 m
    cable XLR/line: sound, 80 m
    """)

  expect job.lots.map(lot => "{lot.count} {job.kinds[lot.kind].connector} {F64(lot.length)}")
    == ["1 VGA 5", "3 HDMI 0.5", "6 HDMI 2", "0 HDMI 5", "1 HDMI 15"]
  expect [0, 1, 2].map(kind => job.is_stocked(KindId(kind))) == [true, true, false]
}

test "a stock line is refused if its kind isn't listed, or it says something twice" {
  expect complaint("stock VGA/analog: 1 × 2 m")
    == "1: no cable line gives a length limit for `VGA/analog`"
  expect complaint("stock HDMI/digital: 0 × 2 m\nstock hdmi/digital: 1 × 5 m")
    == "2: the stock of `hdmi/digital` is listed twice"
  expect complaint("stock HDMI/digital: 1 × 2 m, 1 × 5 m, 0 × 2.00 m")
    == "1: the length `2 m` is listed twice"
}

test "a malformed stock line is refused" {
  value = each("", "2 m", "× 2 m", "1 ×", "-1 × 2 m", "1.5 × 2 m", "1 × 2 m,", "1 x 1 × 2 m")
  expect complaint("stock HDMI/digital: {value}").starts_with("1: expected a line like `stock")
  expect complaint("stock HDMI/digital: 1 × 2").starts_with("1: `2` isn't a length")
}

test "the slack is written like any other length, and is 0 m with no line" {
  expect parse(sample).slack == 0
  (written, slack) = each(("0.5 m", Metres(0.5)), ("1.25m", Metres(1.25)), ("0 m", Metres(0)))
  expect parse("slack: {written}\n{sample}").slack == slack
  expect parse("{sample}\nslack : {written}").slack == slack
}

test "a slack line is refused if it's the second, or isn't a length" {
  expect complaint("slack: 0 m\nslack: {each("0 m", "1 m")}") == "2: the slack is listed twice"
  expect complaint(each("slack", "slack:", "slack HDMI/digital: 1 m"))
    == "1: expected a line like `slack: 0.5 m`"
  for length in ["10%", "0.5", "-1 m", "50 cm", "0.001 m", "1000000.01 m"] {
    expect complaint("slack: {length}").starts_with("1: `{length}` isn't a length")
  }
}
