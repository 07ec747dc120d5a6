// Why a wish isn't connected, with and without the warning.
import server/scenarios
import ../main { expect_lists, run_job, saved_sheet, with_tool }
import ../samples {
  adapter, hall_at, hdmi, hdmi_and_vga, player, repeaters, screen_in_the_hall, vga, wanted,
}
import ../wording

test "a second source finds its output's socket taken" with scenarios {
  job = """
    title: Night Shift: room 2
    cable HDMI/digital: picture+sound, 10 m
    distance Booth -- Hall: 6 m
    device Film: Booth
      out: HDMI/digital
    device Titles: Hall
      out: HDMI/digital
    device Screen: Hall
      in: HDMI/digital
    wish Film -> Screen: picture
    wish Titles -> Screen: picture
    """

  expect_lists([job], 1, """
    Night Shift: room 2: 1 of 2 wishes connected, with 1 cable and 0 adapters

    Cables
      1  HDMI/digital  6 m  Film [HDMI]  -> Screen [HDMI]

    Not connected
      Titles -> Screen (picture): every suitable in socket of Screen is taken

    """)
}

test "a socket that can't carry the content is named, and so is a missing distance" with scenarios {
  job = """
    cable HDMI/digital: picture+sound, 10 m
    cable VGA/analog: picture, 15 m
    distance Booth -- Hall: 6 m
    device Film: Booth
      out: HDMI/digital
    device Slides: Booth
      out: VGA/analog
    device Screen: Hall
      in: HDMI/digital
    device Projector: Hall
      in: VGA/analog
    device Monitor: Shed
      in: HDMI/digital
    wish Slides -> Screen: sound
    wish Film -> Projector: picture+sound
    wish Film -> Monitor: picture
    """

  expect_lists([job], 1, """
    Signal hookup: 0 of 3 wishes connected, with 0 cables and 0 adapters

    Not connected
      Slides -> Screen (sound): Slides has no suitable out socket for sound
      Film -> Projector (picture+sound): Projector has no suitable in socket for picture+sound
      Film -> Monitor (picture): no listed distances lead from Booth to Shed

    """)
}

test "the crate may be short of cables" with scenarios {
  job = """
    cable HDMI/digital: picture+sound, 10 m
    stock HDMI/digital: 1 × 10 m
    distance Booth -- Hall: 8 m
    device Player: Booth
      out: HDMI/digital
    device Left: Hall
      in: HDMI/digital
    device Right: Hall
      in: HDMI/digital
    adapter Splitter: 1
      in: HDMI/digital
      out A, B: HDMI/digital
    wish Player -> Left: picture
    wish Player -> Right: picture
    """

  expect_lists([job], 1, """
    Signal hookup: 1 of 2 wishes connected, with 1 cable and 0 adapters

    Cables
      1  HDMI/digital  8 m, take 10 m  Player [HDMI]  -> Left [HDMI]

    Left in the crate
      1 × Splitter

    Not connected
      Player -> Right (picture): the crate is short of 2 × 10 m HDMI/digital cable

    """)
}

test "a length with a count of 0 is named if it would reach" with scenarios {
  expect_lists(["stock {hdmi}: 1 x 5 m, 0 x 10 m", screen_in_the_hall], 1, """
    Signal hookup: 0 of 1 wish connected, with 0 cables and 0 adapters

    Left in the crate
      1 × 5 m HDMI/digital cable

    Not connected
      Player -> Screen (picture): the crate is short of 1 × 10 m HDMI/digital cable

    """)
}

test "missing cables are named if they'd do, and otherwise a reach goes by those we have"
    with scenarios {
  parts: List<Text> = [
    hdmi_and_vga,
    "stock {hdmi}: 1 × 10 m, 0 × 15 m\nstock {vga}: 0 × 5 m",
    hall_at(20),
    "distance Booth -- Garden: 25 m",
    player("Film"),
    player("Titles"),
    "device Slides: Booth\nout: {vga}",
    repeaters(1),
    wanted("Projector", "Hall", source: "Film"),
    wanted("Screen", "Garden", source: "Titles"),
    wanted("Monitor", "Booth", vga, source: "Slides"),
  ]

  expect_lists(parts, 1, """
    Signal hookup: 0 of 3 wishes connected, with 0 cables and 0 adapters

    Left in the crate
      1 × Repeater
      1 × 10 m HDMI/digital cable

    Not connected
      Film -> Projector (picture): the crate is short of 1 × 10 m HDMI/digital cable
      Titles -> Screen (picture): it's 25 m away, and the longest chain reaches 10 m
      Slides -> Monitor (picture): the crate is short of 1 × 5 m VGA/analog cable

    """)
}

// A player and a screen that are this far apart, with 4 each of some models of repeater.
fn beyond_repeaters(metres: Int, models: Str) -> List<Text> {
  ["cable {hdmi}: picture+sound, 10 m", hall_at(metres), player(), wanted("Screen", "Hall")]
    + models.char_list().map(model => adapter("Repeater {model}", 4, hdmi, [hdmi]))
}

test "a reach is stated as a fact if the search tried everything" with scenarios {
  expect_lists(beyond_repeaters(400, "AB"), 1, """
    Signal hookup: 0 of 1 wish connected, with 0 cables and 0 adapters

    Left in the crate
      4 × Repeater A
      4 × Repeater B

    Not connected
      Player -> Screen (picture): it's 400 m away, and the longest chain reaches 90 m

    """)
}

test "under the warning, it's the reach of the longest chain that was found" with scenarios {
  expect_lists(beyond_repeaters(400, "ABCDEFGHI"), 1, """
    Signal hookup: 0 of 1 wish connected, with 0 cables and 0 adapters

    Left in the crate
      4 × Repeater A
      4 × Repeater B
      4 × Repeater C
      4 × Repeater D
      4 × Repeater E
      4 × Repeater F
      4 × Repeater G
      4 × Repeater H
      4 × Repeater I

    Not connected
      Player -> Screen (picture): it's 400 m away, and the longest chain that was found reaches 370 m
      The search didn't try every arrangement, so a higher --effort may connect more.

    """)
}

test "under the warning, neither the crate nor its splitters are blamed" with scenarios {
  (splitter, reason) = each(
    (
      adapter("VGA splitter", 0, vga, [vga, vga]),
      "the hookup that was found is short of 1 × VGA splitter",
    ),
    ("", "other wishes take the sockets that it needs, and no way around that was found"),
  )

  parts = beyond_repeaters(400, "ABCDEFGHI") + [
    "cable {vga}: picture, 15 m\ndevice Titles: Booth\nout: {vga}",
    wanted("Left", "Booth", vga, source: "Titles"),
    wanted("Right", "Booth", vga, source: "Titles"),
    splitter,
  ]

  notes: List<Text> = [
    "Player -> Screen (picture): it's 400 m away, and the longest chain that was found reaches 370 m",
    "Titles -> Right (picture): {reason}",
    wording.warning,
  ]

  with_tool(() => {
    ran = run_job(parts)
    expect ran.exit_code == 1 and ran.stdout.starts_with("Signal hookup: 1 of 3 wishes connected")
    expect ran.stdout.cut_text("\nNot connected\n").1 == "  {notes.join("\n  ")}\n"
    expect saved_sheet().note("Not connected") == notes
  })
}

test "the warning hedges every reason, and the rest of the lists are as usual" with scenarios {
  parts = beyond_repeaters(400, "ABCDEFGHI") + [
    "cable {vga}: picture, 15 m\ndevice Titles: Booth\nout: {vga}",
    wanted("Left", "Booth", vga, source: "Titles"),
    wanted("Right", "Booth", vga, source: "Titles"),
  ]

  expect_lists(parts, 1, """
    Signal hookup: 1 of 3 wishes connected, with 1 cable and 0 adapters

    Cables
      1  VGA/analog  patch  Titles [VGA]  -> Left [VGA]

    Left in the crate
      4 × Repeater A
      4 × Repeater B
      4 × Repeater C
      4 × Repeater D
      4 × Repeater E
      4 × Repeater F
      4 × Repeater G
      4 × Repeater H
      4 × Repeater I

    Not connected
      Player -> Screen (picture): it's 400 m away, and the longest chain that was found reaches 370 m
      Titles -> Right (picture): other wishes take the sockets that it needs, and no way around that was found
      The search didn't try every arrangement, so a higher --effort may connect more.

    """)
}

test "a chain that the search missed isn't denied, in the lists or on the sheet" with scenarios {
  (sdi, hdbaset) = ("BNC/SDI", "RJ45/HDBaseT")
  var parts: List<Text> = [
    "cable {hdmi}: picture, 10 m\ncable {hdbaset}: picture, 70 m\ncable {sdi}: picture, 100 m",
    hall_at(1000),
    player(),
    wanted("Screen", "Hall"),
  ]

  // Some of these reach 1,000 m.
  crate = [
    (4, sdi, hdbaset),
    (2, hdbaset, hdbaset),
    (4, hdbaset, hdbaset),
    (2, hdmi, sdi),
    (4, hdmi, hdbaset),
    (3, sdi, hdmi),
    (4, sdi, hdbaset),
    (2, hdbaset, sdi),
  ]

  for model, (count, input, output) in crate {
    parts.push(adapter("Model {model}", count, input, [output]))
  }

  notes: List<Text> = [
    "Player -> Screen (picture): it's 1000 m away, and the longest chain that was found reaches 850 m",
    wording.warning,
  ]

  with_tool(() => {
    ran = run_job(parts)
    expect ran.exit_code == 1
    expect ran.stdout.cut_text("\nNot connected\n").1 == "  {notes[0]}\n  {notes[1]}\n"
    expect saved_sheet().note("Not connected") == notes
  })
}
