// These tests run the real main on a simulated machine.
import server/scenarios { CommandResult, run_command }
import ./samples {
  adapter, converters, extenders, file_of, hall_at, hdmi, player, repeaters, splitters, vga, wanted,
}
import ./sheet_reader { Sheet, read_sheet }
import ./wording

pub fn one_screen() -> Text {
  file_of([
    hall_at(6),
    "distance Hall -- Apse: 22.5 m",
    player(),
    wanted("Screen", "Apse"),
    repeaters(3),
    splitters(1),
  ])
}

const small_report = """
  Signal hookup: 1 of 1 wish connected, with 3 cables and 2 adapters

  Cables
    1  HDMI/digital   10 m  Player [HDMI]       -> Repeater #1 [HDMI], by way of Hall
    2  HDMI/digital    9 m  Repeater #1 [HDMI]  -> Repeater #2 [HDMI]
    3  HDMI/digital  9.5 m  Repeater #2 [HDMI]  -> Screen [HDMI]

  Adapters
    Repeater #1  4 m from Hall toward Apse
    Repeater #2  13 m from Hall toward Apse

  Left in the crate
    1 × Repeater
    1 × Splitter 1x2

  """

fn with_tool(scene: fn()) {
  scenarios.run(main, autostart: false, files: [("job", one_screen())], scene)
}

fn refusal(message: Str) -> CommandResult {
  CommandResult { exit_code: 2, stderr: "hookup: {message}\n" }
}

test "saves or prints the drawing, and lists the cables and adapters" with scenarios {
  with_tool(() => {
    expect run_command("job -o a.svg") == CommandResult { stdout: small_report }
    sheet = scenarios.read_file("a.svg") else panic("the drawing wasn't saved")
    expect sheet.starts_with("<svg ")
    expect run_command("job") == CommandResult { stdout: sheet, stderr: small_report }
  })
}

test "a wish that's left over is listed, and the exit code is 1" with scenarios {
  with_tool(() => {
    ran = run_command("- -o a.svg", input: one_screen() + wanted("Old", "Hall", vga))
    expect ran.exit_code == 1
    expect ran.stdout.starts_with("Signal hookup: 1 of 2 wishes connected")
    expect ran.stdout.contains("\nNot connected\n  Player -> Old (picture): nothing in the crate")
  })
}

test "a job that can't be read exits with 2" with scenarios {
  with_tool(() => {
    expect run_command("x") == refusal("\"x\": no such file or folder")
    expect run_command("-", input: "\nwish A -> B: sound")
      == refusal("line 2: there's no device called `A`")
    scenarios.write_file("latin", [u8(0xe9)])
    expect run_command("latin") == refusal("the job isn't UTF-8 text")
    expect run_command("job --effort 0").exit_code == 2
  })
}

test "the drawing never overwrites the job" with scenarios {
  with_tool(() => {
    expect run_command("job -o ./job") == refusal("the drawing would overwrite the job")
    expect scenarios.read_file("job") == one_screen()
  })
}

test "nor does it when the job comes in on standard input" with scenarios {
  with_tool(() => {
    expect run_command("- -o job", input: one_screen())
      == refusal("the drawing would overwrite the job")
    expect scenarios.read_file("job") == one_screen()
  })
}

test "a job with no wishes is refused, and the old drawing stays" with scenarios {
  job = each("", one_screen().cut_text("wish ").0)
  with_tool(() => {
    scenarios.write_file("a.svg", "the old drawing")
    expect run_command("- -o a.svg", input: job) == refusal("the job has no wishes")
    expect run_command("-", input: job) == refusal("the job has no wishes")
    expect scenarios.read_file("a.svg") == "the old drawing"
  })
}

test "a drawing that can't be saved exits with 3" with scenarios {
  with_tool(() => { expect run_command("job -o nowhere/a.svg").exit_code == 3 })
}

const hdmi_and_vga = "cable HDMI/digital: picture+sound, 10 m\ncable VGA/analog: picture, 15 m"

fn screen_on_the_way(hall_to_apse: Str) -> List<Text> {
  [
    hdmi_and_vga,
    hall_at(22),
    "distance Hall -- Apse: {hall_to_apse}",
    player(),
    wanted("Projector", "Apse", vga),
    wanted("Screen", "Hall"),
    adapter("Splitter", 2, hdmi, [hdmi, hdmi]),
    converters(1),
  ]
}

// `lead_in` is the adapters that get the picture as far as the splitter.
fn two_projectors(cables: Str, distance: Str, lead_in: Str) -> List<Text> {
  [
    cables,
    "distance {distance}",
    player(),
    wanted("Left", "Hall", vga),
    wanted("Right", "Hall", vga),
    adapter("Splitter", 1, hdmi, [hdmi, hdmi]),
    lead_in,
    converters(2),
  ]
}

fn run_job(parts: [Text]) -> CommandResult { run_command("- -o a.svg", input: parts.join("\n")) }

fn saved_sheet() -> Sheet {
  read_sheet(scenarios.read_file("a.svg") else panic("the drawing wasn't saved"))
}

fn expect_lists(parts: [Text], exit_code: u8, lists: Str) {
  with_tool(() => {
    expect run_job(parts) == CommandResult { exit_code, stdout: lists }
  })
}

test "a crate that's enough isn't called short" with scenarios {
  parts = each(
    screen_on_the_way("17 m"),
    two_projectors(hdmi_and_vga, "Booth -- Hall: 36 m", repeaters(1)),
  )

  with_tool(() => {
    ran = run_job(parts)
    expect ran.stdout.starts_with("Signal hookup: 2 of 2 wishes connected") and ran.exit_code == 0
  })
}

// With the Booth at 0 m, the splitters fit at 25 m and 45 m, and the converters at 35 m and 65 m.
test "nor is one that's enough for five wishes, if each splitter feeds three" with scenarios {
  parts: List<Text> = [
    hdmi_and_vga,
    hall_at(15),
    "distance Hall -- Nave: 32 m\ndistance Nave -- Apse: 4 m\ndistance Apse -- Yard: 29 m",
    player(),
    wanted("Nave screen", "Nave"),
    wanted("Apse screen", "Apse"),
    wanted("Hall screen", "Hall"),
    wanted("Nave projector", "Nave", vga),
    wanted("Yard projector", "Yard", vga),
    repeaters(4),
    splitters(2, ways: 3),
    converters(2),
  ]

  with_tool(() => {
    ran = run_job(parts)
    expect ran.stdout.starts_with("Signal hookup: 5 of 5 wishes connected") and ran.exit_code == 0
  })
}

test "a splitter on the way to one output also feeds another" with scenarios {
  expect_lists(screen_on_the_way("23 m"), 0, """
    Signal hookup: 2 of 2 wishes connected, with 5 cables and 3 adapters

    Cables
      1  HDMI/digital  10 m  Player [HDMI]    -> Splitter #1 [HDMI]
      2  HDMI/digital  10 m  Splitter #1 [A]  -> Splitter #2 [HDMI]
      3  HDMI/digital  10 m  Splitter #2 [A]  -> Converter [HDMI], by way of Hall
      4  VGA/analog    15 m  Converter [VGA]  -> Projector [VGA]
      5  HDMI/digital   2 m  Splitter #2 [B]  -> Screen [HDMI]

    Adapters
      Splitter #1  10 m from Booth toward Hall
      Splitter #2  20 m from Booth toward Hall
      Converter    8 m from Hall toward Apse

    """)
}

test "a splitter stands at the only spot that reaches" with scenarios {
  expect_lists(two_projectors(hdmi_and_vga, "Booth -- Hall: 45 m", repeaters(1)), 0, """
    Signal hookup: 2 of 2 wishes connected, with 6 cables and 4 adapters

    Cables
      1  HDMI/digital  10 m  Player [HDMI]       -> Repeater [HDMI]
      2  HDMI/digital  10 m  Repeater [HDMI]     -> Splitter [HDMI]
      3  HDMI/digital  10 m  Splitter [A]        -> Converter #1 [HDMI]
      4  VGA/analog    15 m  Converter #1 [VGA]  -> Left [VGA]
      5  HDMI/digital  10 m  Splitter [B]        -> Converter #2 [HDMI]
      6  VGA/analog    15 m  Converter #2 [VGA]  -> Right [VGA]

    Adapters
      Repeater      10 m from Booth toward Hall
      Splitter      20 m from Booth toward Hall
      Converter #1  30 m from Booth toward Hall
      Converter #2  30 m from Booth toward Hall

    """)
}

test "no spot reaches a centimetre farther" with scenarios {
  expect_lists(two_projectors(hdmi_and_vga, "Booth -- Hall: 45.01 m", repeaters(1)), 1, """
    Signal hookup: 0 of 2 wishes connected, with 0 cables and 0 adapters

    Left in the crate
      1 × Splitter
      1 × Repeater
      2 × Converter

    Not connected
      Player -> Left (picture): it's 45.01 m away, and the longest chain reaches 45 m
      Player -> Right (picture): it's 45.01 m away, and the longest chain reaches 45 m

    """)
}

test "a splitter's spot is found to the centimetre, from either end of a run" with scenarios {
  cables = hdmi_and_vga.replace("10 m", "7.5 m").replace("15 m", "12.25 m")
  expect_lists(two_projectors(cables, "Hall -- Booth: 34.75 m", repeaters(1)), 0, """
    Signal hookup: 2 of 2 wishes connected, with 6 cables and 4 adapters

    Cables
      1  HDMI/digital    7.5 m  Player [HDMI]       -> Repeater [HDMI]
      2  HDMI/digital    7.5 m  Repeater [HDMI]     -> Splitter [HDMI]
      3  HDMI/digital    7.5 m  Splitter [A]        -> Converter #1 [HDMI]
      4  VGA/analog    12.25 m  Converter #1 [VGA]  -> Left [VGA]
      5  HDMI/digital    7.5 m  Splitter [B]        -> Converter #2 [HDMI]
      6  VGA/analog    12.25 m  Converter #2 [VGA]  -> Right [VGA]

    Adapters
      Repeater      27.25 m from Hall toward Booth
      Splitter      19.75 m from Hall toward Booth
      Converter #1  12.25 m from Hall toward Booth
      Converter #2  12.25 m from Hall toward Booth

    """)
}

test "a splitter stands along a run, beyond an extender" with scenarios {
  cables = "{hdmi_and_vga}\ncable RJ45/HDBaseT: picture+sound, 70 m"
  expect_lists(two_projectors(cables, "Booth -- Hall: 115 m", extenders(1)), 0, """
    Signal hookup: 2 of 2 wishes connected, with 7 cables and 5 adapters

    Cables
      1  HDMI/digital  10 m  Player [HDMI]       -> Sender [HDMI]
      2  RJ45/HDBaseT  70 m  Sender [RJ45]       -> Receiver [RJ45]
      3  HDMI/digital  10 m  Receiver [HDMI]     -> Splitter [HDMI]
      4  HDMI/digital  10 m  Splitter [A]        -> Converter #1 [HDMI]
      5  VGA/analog    15 m  Converter #1 [VGA]  -> Left [VGA]
      6  HDMI/digital  10 m  Splitter [B]        -> Converter #2 [HDMI]
      7  VGA/analog    15 m  Converter #2 [VGA]  -> Right [VGA]

    Adapters
      Sender        10 m from Booth toward Hall
      Receiver      80 m from Booth toward Hall
      Splitter      90 m from Booth toward Hall
      Converter #1  100 m from Booth toward Hall
      Converter #2  100 m from Booth toward Hall

    """)
}

test "an extractor stands along a run, as a splitter does" with scenarios {
  parts: List<Text> = [
    hdmi_and_vga,
    "cable RCA/line: sound, 5 m",
    hall_at(24),
    "distance Hall -- Apse: 21 m",
    player(),
    wanted("Projector", "Apse", vga),
    "device Speaker: Hall\nin: RCA/line\nwish Player -> Speaker: sound",
    repeaters(1),
    adapter("Extractor", 1, hdmi, [hdmi, "RCA/line"]),
    converters(1),
  ]

  expect_lists(parts, 0, """
    Signal hookup: 2 of 2 wishes connected, with 5 cables and 3 adapters

    Cables
      1  HDMI/digital  10 m  Player [HDMI]     -> Repeater [HDMI]
      2  HDMI/digital  10 m  Repeater [HDMI]   -> Extractor [HDMI]
      3  HDMI/digital  10 m  Extractor [HDMI]  -> Converter [HDMI], by way of Hall
      4  VGA/analog    15 m  Converter [VGA]   -> Projector [VGA]
      5  RCA/line       4 m  Extractor [RCA]   -> Speaker [RCA]

    Adapters
      Repeater   10 m from Booth toward Hall
      Extractor  20 m from Booth toward Hall
      Converter  6 m from Hall toward Apse

    """)
}

test "a socket whose connector has a comma in its name takes one plug" with scenarios {
  jack = "3,5 mm jack/line"
  parts: List<Text> = [
    "cable {jack}: sound, 10 m",
    "device Player: Booth\nout: {jack}",
    "device Left: Booth\nin aux: {jack}\nwish Player -> Left: sound",
    "device Right: Booth\nin aux: {jack}\nwish Player -> Right: sound",
  ]

  expect_lists(parts, 1, """
    Signal hookup: 1 of 2 wishes connected, with 1 cable and 0 adapters

    Cables
      1  3,5 mm jack/line  patch  Player [3,5 mm jack]  -> Left [aux]

    Not connected
      Player -> Right (sound): other wishes take the sockets that it needs, and no splitter in the crate gets around that

    """)
}

const jacks = "cable 1/4 inch jack/line: sound, 10 m\ncable 1/8 inch jack/line: sound, 5 m"

test "a socket is called after its whole connector, fraction and all" with scenarios {
  parts: List<Text> = [
    jacks,
    hall_at(15),
    "device Player: Booth\nout: 1/8 inch jack/line",
    "device Speaker: Hall\nin: 1/4 inch jack/line",
    "adapter Preamp: 1\nin: 1/8 inch jack/line\nout: 1/4 inch jack/line",
    "wish Player -> Speaker: sound",
  ]

  expect_lists(parts, 0, """
    Signal hookup: 1 of 1 wish connected, with 2 cables and 1 adapter

    Cables
      1  1/8 inch jack/line   5 m  Player [1/8 inch jack]  -> Preamp [1/8 inch jack]
      2  1/4 inch jack/line  10 m  Preamp [1/4 inch jack]  -> Speaker [1/4 inch jack]

    Adapters
      Preamp  5 m from Booth toward Hall

    """)
}

fn two_sizes_of_jack(wanted_socket: Str) -> List<Text> {
  [
    jacks,
    hall_at(4),
    "device Player: Booth\nout: 1/8 inch jack/line\nout main: 1/4 inch jack/line",
    "device Speaker: Hall\nin: 1/8 inch jack/line\nin: 1/4 inch jack/line",
    "wish Player -> Speaker [{wanted_socket}]: sound",
  ]
}

test "two sizes of jack are told apart in the lists, on the sheet and in wishes" with scenarios {
  with_tool(() => {
    expect run_job(two_sizes_of_jack("1/4 inch jack")) == CommandResult {
      stdout: """
        Signal hookup: 1 of 1 wish connected, with 1 cable and 0 adapters

        Cables
          1  1/4 inch jack/line  4 m  Player [main]  -> Speaker [1/4 inch jack]

        """,
    }

    expect saved_sheet().lines.map(line => [line.from, line.to])
      == [["Player [main]", "Speaker [1/4 inch jack]"]]
    expect run_job(two_sizes_of_jack("1"))
      == refusal("line 10: `Speaker` has no input socket called `1`")
  })
}

test "a slash that isn't in a fraction ends the connector" with scenarios {
  parts: List<Text> = [
    "cable RCA/S/PDIF: sound, 10 m",
    "cable RJ45/100BASE-T/PoE: sound, 100 m",
    "cable Cat 6/10G: sound, 55 m",
    hall_at(165),
    "device Player: Booth\nout: RCA/S/PDIF",
    "device Speaker: Hall\nin: Cat 6/10G",
    "adapter Encoder: 1\nin: RCA/S/PDIF\nout: RJ45/100BASE-T/PoE",
    "adapter Bridge: 1\nin: RJ45/100BASE-T/PoE\nout: Cat 6/10G",
    "wish Player [RCA] -> Speaker [Cat 6]: sound",
  ]

  expect_lists(parts, 0, """
    Signal hookup: 1 of 1 wish connected, with 3 cables and 2 adapters

    Cables
      1  RCA/S/PDIF           10 m  Player [RCA]    -> Encoder [RCA]
      2  RJ45/100BASE-T/PoE  100 m  Encoder [RJ45]  -> Bridge [RJ45]
      3  Cat 6/10G            55 m  Bridge [Cat 6]  -> Speaker [Cat 6]

    Adapters
      Encoder  10 m from Booth toward Hall
      Bridge   110 m from Booth toward Hall

    """)
}

test "a connector may end in a fraction, however the next slash is spaced" with scenarios {
  parts: List<Text> = [
    "cable Jack 1/4 / line: sound, 10 m\ncable Jack 1/4/speaker: sound, 30 m",
    hall_at(8),
    "device Player: Booth\nout: Jack 1/4/line",
    "device Monitor: Hall\nin: Jack 1/4/ line",
    "device Horn: Hall\nin: Jack 1/4 /speaker",
    "wish Player [Jack 1/4] -> Monitor: sound\nwish Player -> Horn [jack 1/4]: sound",
  ]

  expect_lists(parts, 1, """
    Signal hookup: 1 of 2 wishes connected, with 1 cable and 0 adapters

    Cables
      1  Jack 1/4/line  8 m  Player [Jack 1/4]  -> Monitor [Jack 1/4]

    Not connected
      Player -> Horn [Jack 1/4] (sound): nothing in the crate takes sound from Jack 1/4/line to Jack 1/4/speaker

    """)
}

test "two unnamed sockets of one size of jack are refused" with scenarios {
  parts: List<Text> = [
    "cable 1/4 inch jack/line: sound, 10 m\ncable 1/4 inch jack/speaker: sound, 30 m",
    "device Player: Booth\nout: 1/4 inch jack/line",
    "device Speaker: Booth\nin: 1/4 inch jack/line\nin: 1/4 inch jack/speaker",
    "wish Player -> Speaker: sound",
  ]

  with_tool(() => {
    expect run_job(parts)
      == refusal("line 7: `Speaker` has two sockets called `1/4 inch jack`, so name them apart")
  })
}

// A player and a screen that are this far apart, with 4 each of some models of repeater.
fn beyond_repeaters(metres: Int, models: Str) -> List<Text> {
  ["cable {hdmi}: picture+sound, 10 m", hall_at(metres), player(), wanted("Screen", "Hall")]
    + models.char_list().map(model => adapter("Repeater {model}", 4, hdmi, [hdmi]))
}

test "a reach is stated as a fact if the search tried everything" with scenarios {
  expect_lists(beyond_repeaters(400, "AB"), 1, """
    Signal hookup: 0 of 1 wish connected, with 0 cables and 0 adapters

    Left in the crate
      4 × Repeater A
      4 × Repeater B

    Not connected
      Player -> Screen (picture): it's 400 m away, and the longest chain reaches 90 m

    """)
}

test "under the warning, it's the reach of the longest chain that was found" with scenarios {
  expect_lists(beyond_repeaters(400, "ABCDEFGHI"), 1, """
    Signal hookup: 0 of 1 wish connected, with 0 cables and 0 adapters

    Left in the crate
      4 × Repeater A
      4 × Repeater B
      4 × Repeater C
      4 × Repeater D
      4 × Repeater E
      4 × Repeater F
      4 × Repeater G
      4 × Repeater H
      4 × Repeater I

    Not connected
      Player -> Screen (picture): it's 400 m away, and the longest chain that was found reaches 370 m
      The search didn't try every arrangement, so a higher --effort may connect more.

    """)
}

test "under the warning, neither the crate nor its splitters are blamed" with scenarios {
  (splitter, reason) = each(
    (
      adapter("VGA splitter", 0, vga, [vga, vga]),
      "the hookup that was found is short of 1 × VGA splitter",
    ),
    ("", "other wishes take the sockets that it needs, and no way around that was found"),
  )

  parts = beyond_repeaters(400, "ABCDEFGHI") + [
    "cable {vga}: picture, 15 m\ndevice Titles: Booth\nout: {vga}",
    wanted("Left", "Booth", vga, source: "Titles"),
    wanted("Right", "Booth", vga, source: "Titles"),
    splitter,
  ]

  notes: List<Text> = [
    "Player -> Screen (picture): it's 400 m away, and the longest chain that was found reaches 370 m",
    "Titles -> Right (picture): {reason}",
    wording.warning,
  ]

  with_tool(() => {
    ran = run_job(parts)
    expect ran.exit_code == 1 and ran.stdout.starts_with("Signal hookup: 1 of 3 wishes connected")
    expect ran.stdout.cut_text("\nNot connected\n").1 == "  {notes.join("\n  ")}\n"
    expect saved_sheet().note("Not connected") == notes
  })
}

test "a chain that the search missed isn't denied, in the lists or on the sheet" with scenarios {
  (sdi, hdbaset) = ("BNC/SDI", "RJ45/HDBaseT")
  var parts: List<Text> = [
    "cable {hdmi}: picture, 10 m\ncable {hdbaset}: picture, 70 m\ncable {sdi}: picture, 100 m",
    hall_at(1000),
    player(),
    wanted("Screen", "Hall"),
  ]

  // Some of these reach 1,000 m.
  crate = [
    (4, sdi, hdbaset),
    (2, hdbaset, hdbaset),
    (4, hdbaset, hdbaset),
    (2, hdmi, sdi),
    (4, hdmi, hdbaset),
    (3, sdi, hdmi),
    (4, sdi, hdbaset),
    (2, hdbaset, sdi),
  ]

  for model, (count, input, output) in crate {
    parts.push(adapter("Model {model}", count, input, [output]))
  }

  notes: List<Text> = [
    "Player -> Screen (picture): it's 1000 m away, and the longest chain that was found reaches 850 m",
    wording.warning,
  ]

  with_tool(() => {
    ran = run_job(parts)
    expect ran.exit_code == 1
    expect ran.stdout.cut_text("\nNot connected\n").1 == "  {notes[0]}\n  {notes[1]}\n"
    expect saved_sheet().note("Not connected") == notes
  })
}

test "cables that a passive adapter joins share the least of their limits" with scenarios {
  job = """
    cable HDMI/digital: picture+sound, 10 m
    cable DVI/digital: picture, 5 m
    distance Booth -- Hall: 15 m
    distance Booth -- Foyer: 15.01 m
    device Titles: Booth
      out: HDMI/digital
    device Film: Booth
      out: HDMI/digital
    device Monitor: Foyer
      in: DVI/digital
    device Projector: Hall
      in: DVI/digital
    adapter Repeater: 1
      in: HDMI/digital
      out: HDMI/digital
    adapter DVI plug: 1, passive
      in: HDMI/digital
      out: DVI/digital
    wish Titles -> Monitor: picture
    wish Film -> Projector: picture
    """

  expect_lists([job], 1, """
    Signal hookup: 1 of 2 wishes connected, with 3 cables and 2 adapters

    Cables
      1  HDMI/digital   10 m  Film [HDMI]      -> Repeater [HDMI]
      2  HDMI/digital    5 m  Repeater [HDMI]  -> DVI plug [HDMI]
      3  DVI/digital   patch  DVI plug [DVI]   -> Projector [DVI]

    Adapters
      Repeater  10 m from Booth toward Hall
      DVI plug  Hall

    Not connected
      Titles -> Monitor (picture): it's 15.01 m away, and the longest chain reaches 15 m

    """)
}

test "a passive splitter is refused" with scenarios {
  splitter = "adapter Splitter: 1, passive\nin: {hdmi}\nout A, B: {hdmi}"
  with_tool(() => {
    expect run_job([splitter, hdmi_and_vga, hall_at(8), player(), wanted("Left", "Hall")])
      == refusal("line 1: a passive adapter can't have more than one out socket")
  })
}

test "each stocked cable is one from the crate, and one that's over the limit is never taken"
    with scenarios {
  job = """
    cable HDMI/digital: picture+sound, 10 m
    cable XLR/balanced: sound, 80 m
    stock HDMI/digital: 1 × 15 m, 2 × 10 m, 3 x 1.5 m, 0 × 9 m
    distance Booth -- Hall: 8.5 m
    distance Booth -- Foyer: 12 m
    device Player: Booth
      out main, preview, spare: HDMI/digital
      out: XLR/balanced
    device Screen: Hall
      in: HDMI/digital
    device Monitor: Booth
      in: HDMI/digital
    device Speaker: Hall
      in: XLR/balanced
    device Foyer screen: Foyer
      in: HDMI/digital
    wish Player [main] -> Screen: picture
    wish Player [preview] -> Monitor: picture
    wish Player -> Speaker: sound
    wish Player [spare] -> Foyer screen: picture
    """

  expect_lists([job], 1, """
    Signal hookup: 3 of 4 wishes connected, with 3 cables and 0 adapters

    Cables
      1  HDMI/digital   8.5 m, take 10 m  Player [main]     -> Screen [HDMI]
      2  HDMI/digital  patch, take 1.5 m  Player [preview]  -> Monitor [HDMI]
      3  XLR/balanced              8.5 m  Player [XLR]      -> Speaker [XLR]

    Left in the crate
      2 × 1.5 m HDMI/digital cable
      1 × 10 m HDMI/digital cable
      1 × 15 m HDMI/digital cable

    Not connected
      Player [spare] -> Foyer screen (picture): it's 12 m away, and the longest chain reaches 10 m

    """)
}

test "a wish takes another chain to leave the long cable for a later one" with scenarios {
  job = """
    cable HDMI/digital: picture+sound, 10 m
    cable RJ45/HDBaseT: picture+sound, 70 m
    stock HDMI/digital: 1 × 1 m, 1 × 10 m
    stock RJ45/HDBaseT: 2 × 20 m
    distance Booth -- Truss: 8 m
    distance Booth -- Foyer: 9 m
    device Film: Booth
      out: HDMI/digital
    device Titles: Booth
      out: HDMI/digital
    device Projector: Truss
      in: HDMI/digital
      in: RJ45/HDBaseT
    device Screen: Foyer
      in: HDMI/digital
    adapter Sender: 2
      in: HDMI/digital
      out: RJ45/HDBaseT
    wish Film -> Projector: picture
    wish Titles -> Screen: picture
    """

  expect_lists([job], 0, """
    Signal hookup: 2 of 2 wishes connected, with 3 cables and 1 adapter

    Cables
      1  HDMI/digital  patch, take 1 m  Film [HDMI]    -> Sender [HDMI]
      2  RJ45/HDBaseT   8 m, take 20 m  Sender [RJ45]  -> Projector [RJ45]
      3  HDMI/digital   9 m, take 10 m  Titles [HDMI]  -> Screen [HDMI]

    Adapters
      Sender  Booth

    Left in the crate
      1 × Sender
      1 × 20 m RJ45/HDBaseT cable

    """)
}

test "a splitter moves to where the stocked cables reach" with scenarios {
  job = """
    cable HDMI/digital: picture+sound, 10 m
    stock HDMI/digital: 3 × 4 m
    distance Booth -- Hall: 8 m
    device Player: Booth
      out: HDMI/digital
    device Left: Hall
      in: HDMI/digital
    device Right: Hall
      in: HDMI/digital
    adapter Splitter: 1
      in: HDMI/digital
      out A, B: HDMI/digital
    wish Player -> Left: picture
    wish Player -> Right: picture
    """

  expect_lists([job], 0, """
    Signal hookup: 2 of 2 wishes connected, with 3 cables and 1 adapter

    Cables
      1  HDMI/digital  4 m, take 4 m  Player [HDMI]  -> Splitter [HDMI]
      2  HDMI/digital  4 m, take 4 m  Splitter [A]   -> Left [HDMI]
      3  HDMI/digital  4 m, take 4 m  Splitter [B]   -> Right [HDMI]

    Adapters
      Splitter  4 m from Booth toward Hall

    """)
}

test "a coupler joins two cables, up to the limit" with scenarios {
  job = """
    cable HDMI/digital: picture+sound, 10 m
    stock HDMI/digital: 6 × 5 m
    distance Booth -- Hall: 10 m
    distance Booth -- Foyer: 12 m
    device Film: Booth
      out: HDMI/digital
    device Titles: Booth
      out: HDMI/digital
    device Projector: Hall
      in: HDMI/digital
    device Screen: Foyer
      in: HDMI/digital
    adapter Coupler: 3, passive
      in: HDMI/digital
      out: HDMI/digital
    wish Film -> Projector: picture
    wish Titles -> Screen: picture
    """

  expect_lists([job], 1, """
    Signal hookup: 1 of 2 wishes connected, with 2 cables and 1 adapter

    Cables
      1  HDMI/digital  5 m, take 5 m  Film [HDMI]     -> Coupler [HDMI]
      2  HDMI/digital  5 m, take 5 m  Coupler [HDMI]  -> Projector [HDMI]

    Adapters
      Coupler  5 m from Booth toward Hall

    Left in the crate
      2 × Coupler
      4 × 5 m HDMI/digital cable

    Not connected
      Titles -> Screen (picture): it's 12 m away, and the longest chain reaches 10 m

    """)
}

test "whole lengths count against the limit of joined cables" with scenarios {
  job = """
    cable HDMI/digital: picture+sound, 10 m
    stock HDMI/digital: 2 × 6 m
    distance Booth -- Hall: 8 m
    device Player: Booth
      out: HDMI/digital
    device Screen: Hall
      in: HDMI/digital
    adapter Coupler: 1, passive
      in: HDMI/digital
      out: HDMI/digital
    wish Player -> Screen: picture
    """

  expect_lists([job], 1, """
    Signal hookup: 0 of 1 wish connected, with 0 cables and 0 adapters

    Left in the crate
      1 × Coupler
      2 × 6 m HDMI/digital cable

    Not connected
      Player -> Screen (picture): it's 8 m away, and the longest chain reaches 6 m

    """)
}

test "the crate may be short of cables" with scenarios {
  job = """
    cable HDMI/digital: picture+sound, 10 m
    stock HDMI/digital: 1 × 10 m
    distance Booth -- Hall: 8 m
    device Player: Booth
      out: HDMI/digital
    device Left: Hall
      in: HDMI/digital
    device Right: Hall
      in: HDMI/digital
    adapter Splitter: 1
      in: HDMI/digital
      out A, B: HDMI/digital
    wish Player -> Left: picture
    wish Player -> Right: picture
    """

  expect_lists([job], 1, """
    Signal hookup: 1 of 2 wishes connected, with 1 cable and 0 adapters

    Cables
      1  HDMI/digital  8 m, take 10 m  Player [HDMI]  -> Left [HDMI]

    Left in the crate
      1 × Splitter

    Not connected
      Player -> Right (picture): the crate is short of 2 × 10 m HDMI/digital cable

    """)
}

test "a length with a count of 0 is named if it would reach" with scenarios {
  expect_lists(["stock {hdmi}: 1 x 5 m, 0 x 10 m", screen_in_the_hall], 1, """
    Signal hookup: 0 of 1 wish connected, with 0 cables and 0 adapters

    Left in the crate
      1 × 5 m HDMI/digital cable

    Not connected
      Player -> Screen (picture): the crate is short of 1 × 10 m HDMI/digital cable

    """)
}

test "missing cables are named if they'd do, and otherwise a reach goes by those we have"
    with scenarios {
  parts: List<Text> = [
    hdmi_and_vga,
    "stock {hdmi}: 1 × 10 m, 0 × 15 m\nstock {vga}: 0 × 5 m",
    hall_at(20),
    "distance Booth -- Garden: 25 m",
    player("Film"),
    player("Titles"),
    "device Slides: Booth\nout: {vga}",
    repeaters(1),
    wanted("Projector", "Hall", source: "Film"),
    wanted("Screen", "Garden", source: "Titles"),
    wanted("Monitor", "Booth", vga, source: "Slides"),
  ]

  expect_lists(parts, 1, """
    Signal hookup: 0 of 3 wishes connected, with 0 cables and 0 adapters

    Left in the crate
      1 × Repeater
      1 × 10 m HDMI/digital cable

    Not connected
      Film -> Projector (picture): the crate is short of 1 × 10 m HDMI/digital cable
      Titles -> Screen (picture): it's 25 m away, and the longest chain reaches 10 m
      Slides -> Monitor (picture): the crate is short of 1 × 5 m VGA/analog cable

    """)
}

const screen_in_the_hall = """
  cable HDMI/digital: picture+sound, 15 m
  distance Booth -- Hall: 8.5 m
  device Player: Booth
    out: HDMI/digital
  device Screen: Hall
    in: HDMI/digital
  wish Player -> Screen: picture
  """

test "a cable that's made to length is cut to its way plus the slack" with scenarios {
  expect_lists(["slack: 0.5 m", screen_in_the_hall], 0, """
    Signal hookup: 1 of 1 wish connected, with 1 cable and 0 adapters

    Cables
      1  HDMI/digital  8.5 m, cut 9 m  Player [HDMI]  -> Screen [HDMI]

    """)
}

test "slack is added once however many places a cable passes, and never to a patch" with scenarios {
  job = """
    cable HDMI/digital: picture+sound, 15 m
    cable RJ45/HDBaseT: picture+sound, 70 m
    distance Booth -- Door: 20 m
    distance Door -- Hall: 18 m
    device Player: Booth
      out: HDMI/digital
    device Screen: Hall
      in: HDMI/digital
    adapter Sender: 1
      in: HDMI/digital
      out: RJ45/HDBaseT
    adapter Receiver: 1
      in: RJ45/HDBaseT
      out: HDMI/digital
    wish Player -> Screen: picture
    slack: 1.25 m
    """

  expect_lists([job], 0, """
    Signal hookup: 1 of 1 wish connected, with 3 cables and 2 adapters

    Cables
      1  HDMI/digital              patch  Player [HDMI]    -> Sender [HDMI]
      2  RJ45/HDBaseT  38 m, cut 39.25 m  Sender [RJ45]    -> Receiver [RJ45], by way of Door
      3  HDMI/digital              patch  Receiver [HDMI]  -> Screen [HDMI]

    Adapters
      Sender    Booth
      Receiver  Hall

    """)
}

test "a stocked cable is at least its way plus the slack" with scenarios {
  job = """
    slack: 0.5 m
    cable HDMI/digital: picture+sound, 15 m
    stock HDMI/digital: 2 × 5 m, 1 × 7.5 m, 1 × 10 m
    distance Booth -- Hall: 5 m
    distance Booth -- Foyer: 4.5 m
    device Film: Booth
      out: HDMI/digital
    device Titles: Booth
      out: HDMI/digital
    device Screen: Hall
      in: HDMI/digital
    device Monitor: Foyer
      in: HDMI/digital
    wish Film -> Screen: picture
    wish Titles -> Monitor: picture
    """

  expect_lists([job], 0, """
    Signal hookup: 2 of 2 wishes connected, with 2 cables and 0 adapters

    Cables
      1  HDMI/digital  5 m, take 7.5 m  Film [HDMI]    -> Screen [HDMI]
      2  HDMI/digital  4.5 m, take 5 m  Titles [HDMI]  -> Monitor [HDMI]

    Left in the crate
      1 × 5 m HDMI/digital cable
      1 × 10 m HDMI/digital cable

    """)
}

test "a stocked patch may be shorter than the slack" with scenarios {
  job = """
    slack: 1 m
    cable HDMI/digital: picture+sound, 15 m
    cable VGA/analog: picture, 30 m
    stock HDMI/digital: 1 × 0.5 m, 1 × 2 m
    distance Booth -- Hall: 20 m
    device Player: Booth
      out: HDMI/digital
    device Projector: Hall
      in: VGA/analog
    adapter Converter: 1
      in: HDMI/digital
      out: VGA/analog
    wish Player -> Projector: picture
    """

  expect_lists([job], 0, """
    Signal hookup: 1 of 1 wish connected, with 2 cables and 1 adapter

    Cables
      1  HDMI/digital  patch, take 0.5 m  Player [HDMI]    -> Converter [HDMI]
      2  VGA/analog       20 m, cut 21 m  Converter [VGA]  -> Projector [VGA]

    Adapters
      Converter  Booth

    Left in the crate
      1 × 2 m HDMI/digital cable

    """)
}

test "slack covers no ground" with scenarios {
  job = """
    slack: 0.5 m
    stock HDMI/digital: 1 × 5 m
    cable HDMI/digital: picture+sound, 15 m
    distance Booth -- Hall: 5 m
    device Player: Booth
      out: HDMI/digital
    device Screen: Hall
      in: HDMI/digital
    wish Player -> Screen: picture
    """

  expect_lists([job], 1, """
    Signal hookup: 0 of 1 wish connected, with 0 cables and 0 adapters

    Left in the crate
      1 × 5 m HDMI/digital cable

    Not connected
      Player -> Screen (picture): it's 5 m away, and the longest chain reaches 4.5 m

    """)
}

test "a slack of 0 m is the same as none" with scenarios {
  expect_lists(["slack: 0 m", screen_in_the_hall], 0, """
    Signal hookup: 1 of 1 wish connected, with 1 cable and 0 adapters

    Cables
      1  HDMI/digital  8.5 m  Player [HDMI]  -> Screen [HDMI]

    """)
}

test "a second slack line is refused, and so is one that isn't a length" with scenarios {
  with_tool(() => {
    expect run_job(["slack: 0.5 m", screen_in_the_hall, "slack: 1 m"])
      == refusal("line 9: the slack is listed twice")
    expect run_job([screen_in_the_hall, "slack: 10%"])
      == refusal("line 8: `10%` isn't a length from 0 m to 1000000 m, such as `12.5 m` or `0.75 m`")
  })
}

test "a repeater passes one named place if the next brings a converter to another" with scenarios {
  job = """
    cable HDMI/digital: picture+sound, 15 m
    cable VGA/analog: picture, 20 m
    distance Booth -- Door: 8 m
    distance Door -- Foyer: 3 m
    distance Foyer -- Hall: 14 m
    distance Hall -- Apse: 14 m
    device Player: Booth
      out: HDMI/digital
    device Projector: Apse
      in: VGA/analog
    adapter Repeater: 1
      in: HDMI/digital
      out: HDMI/digital
    adapter Converter: 1
      in: HDMI/digital
      out: VGA/analog
    wish Player -> Projector: picture
    """

  expect_lists([job], 0, """
    Signal hookup: 1 of 1 wish connected, with 3 cables and 2 adapters

    Cables
      1  HDMI/digital  11 m  Player [HDMI]    -> Repeater [HDMI], by way of Door
      2  HDMI/digital  14 m  Repeater [HDMI]  -> Converter [HDMI]
      3  VGA/analog    14 m  Converter [VGA]  -> Projector [VGA]

    Adapters
      Repeater   Foyer
      Converter  Hall

    """)
}

test "five adapters all stand at named places, with their slack" with scenarios {
  job = """
    slack: 1 m
    cable HDMI/digital: picture+sound, 15 m
    cable VGA/analog: picture, 18 m
    distance Booth -- Door: 10 m
    distance Door -- Desk: 10 m
    distance Desk -- Foyer: 2 m
    distance Foyer -- Stairs: 13 m
    distance Stairs -- Gallery: 14 m
    distance Gallery -- Hall: 13 m
    distance Hall -- Apse: 14 m
    device Player: Booth
      out: HDMI/digital
    device Projector: Apse
      in: VGA/analog
    adapter Repeater: 4
      in: HDMI/digital
      out: HDMI/digital
    adapter Converter: 1
      in: HDMI/digital
      out: VGA/analog
    wish Player -> Projector: picture
    """

  expect_lists([job], 0, """
    Signal hookup: 1 of 1 wish connected, with 6 cables and 5 adapters

    Cables
      1  HDMI/digital  10 m, cut 11 m  Player [HDMI]       -> Repeater #1 [HDMI]
      2  HDMI/digital  12 m, cut 13 m  Repeater #1 [HDMI]  -> Repeater #2 [HDMI], by way of Desk
      3  HDMI/digital  13 m, cut 14 m  Repeater #2 [HDMI]  -> Repeater #3 [HDMI]
      4  HDMI/digital  14 m, cut 15 m  Repeater #3 [HDMI]  -> Repeater #4 [HDMI]
      5  HDMI/digital  13 m, cut 14 m  Repeater #4 [HDMI]  -> Converter [HDMI]
      6  VGA/analog    14 m, cut 15 m  Converter [VGA]     -> Projector [VGA]

    Adapters
      Repeater #1  Door
      Repeater #2  Foyer
      Repeater #3  Stairs
      Repeater #4  Gallery
      Converter    Hall

    """)
}
