// Short ways to write a job file in a test.
import random
import ./job { Job }
import ./job_file

const cables = """
  cable HDMI/digital: picture+sound, 10 m
  cable RJ45/HDBaseT: picture+sound, 70 m
  cable VGA/analog: picture, 15 m
  cable XLR/line: sound, 100 m
  """

// Out sockets of one kind are called A, B and so on. Any other is called after its connector.
pub fn adapter(name: Str, count: Int, input: Str, outputs: [Str]) -> Text {
  var text = "adapter {name}: {count}\nin: {input}"
  for index, output in outputs {
    letter = if outputs.count(other => other == output) > 1 {
      " {Char(u8('A' + index))}"
    } else {
      ""
    }

    text.add("\nout{letter}: {output}")
  }

  text
}

// Unlike the parts below, these two have cable lines of their own.
pub const hdmi_and_vga = "cable HDMI/digital: picture+sound, 10 m\ncable VGA/analog: picture, 15 m"

pub const screen_in_the_hall = """
  cable HDMI/digital: picture+sound, 15 m
  distance Booth -- Hall: 8.5 m
  device Player: Booth
    out: HDMI/digital
  device Screen: Hall
    in: HDMI/digital
  wish Player -> Screen: picture
  """

pub const pavilion: Str = embed "../examples/pavilion.txt"

pub const hdmi = "HDMI/digital"
pub const vga = "VGA/analog"
pub const xlr = "XLR/line"

pub fn splitters(count: Int, ways: Size = 2) -> Text {
  adapter("Splitter 1x{ways}", count, hdmi, List.filled_by(ways, _ => hdmi))
}

pub fn repeaters(count: Int) -> Text { adapter("Repeater", count, hdmi, [hdmi]) }

pub fn couplers(count: Int) -> Text { "adapter Coupler: {count}, passive\nin: {hdmi}\nout: {hdmi}" }

pub fn converters(count: Int) -> Text { adapter("Converter", count, hdmi, [vga]) }

pub fn extractors(count: Int) -> Text { adapter("Extractor", count, hdmi, [hdmi, xlr]) }

pub fn extenders(count: Int) -> Text {
  sender = adapter("Sender", count, hdmi, ["RJ45/HDBaseT"])
  receiver = adapter("Receiver", count, "RJ45/HDBaseT", [hdmi])
  "{sender}\n{receiver}"
}

pub fn player(name: Str = "Player", place: Str = "Booth") -> Text {
  "device {name}: {place}\nout: {hdmi}"
}

// An output and a wish for it, which is for sound if it has an XLR socket.
pub fn wanted(name: Str, place: Str, kind: Str = hdmi, source: Str = "Player") -> Text {
  content = if kind == xlr { "sound" } else { "picture" }
  "device {name}: {place}\nin: {kind}\nwish {source} -> {name}: {content}"
}

pub fn hall_at(metres: Int) -> Text { "distance Booth -- Hall: {metres} m" }

pub fn file_of(parts: [Text]) -> Text { "{cables}\n{parts.join("\n")}\n" }

pub fn job_of(parts: [Text]) -> Job { job_file.parse(file_of(parts)) }

// Lengths that make long labels, and that a busy job may run out of.
pub const stock = """
  stock HDMI/digital: 4 × 0.75 m, 3 × 4.25 m, 6 × 9.99 m
  stock XLR/line: 2 × 12.25 m, 2 × 99.99 m
  adapter Coupler: 2, passive
  in: HDMI/digital
  out: HDMI/digital
  """

// A busy job, in which some outputs take several cables and some wishes can't be granted.
pub fn random_job(seed: u32, more_lines: Str = "") -> Job {
  var rng = random.new(seed)
  places = ["Booth", "Hall", "Apse"]
  var parts: List<Text> = [
    hall_at(rng.below(40)),
    "distance Hall -- Apse: {rng.below(20)} m",
    "distance Apse -- Booth: {rng.below(60)} m",
    splitters(rng.below(3)),
    splitters(rng.below(3), ways: 4),
    repeaters(rng.below(3)),
    converters(rng.below(3)),
    extractors(rng.below(3)),
    extenders(rng.below(3)),
  ]

  for index in 0..5 {
    parts.push(
      "device D{index}: {places[rng.below(3)]}\nin: {hdmi}\nin: {vga}\nin: {xlr}\nout: {hdmi}"
    )
  }

  for _ in 0..rng.below(10) {
    content = ["picture", "sound", "picture+sound"][rng.below(3)]
    parts.push_unique("wish D{rng.below(3)} -> D{rng.below(5)}: {content}")
  }

  job_of(parts + [Text(more_lines)])
}
