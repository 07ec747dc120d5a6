// Where splitters stand, and what they feed.
import server/scenarios
import ../main { expect_lists, run_job, with_tool }
import ../samples {
  adapter, converters, extenders, hall_at, hdmi, hdmi_and_vga, player, repeaters, splitters, vga,
  wanted,
}

fn screen_on_the_way(hall_to_apse: Str) -> List<Text> {
  [
    hdmi_and_vga,
    hall_at(22),
    "distance Hall -- Apse: {hall_to_apse}",
    player(),
    wanted("Projector", "Apse", vga),
    wanted("Screen", "Hall"),
    adapter("Splitter", 2, hdmi, [hdmi, hdmi]),
    converters(1),
  ]
}

// `lead_in` is the adapters that get the picture as far as the splitter.
fn two_projectors(cables: Str, distance: Str, lead_in: Str) -> List<Text> {
  [
    cables,
    "distance {distance}",
    player(),
    wanted("Left", "Hall", vga),
    wanted("Right", "Hall", vga),
    adapter("Splitter", 1, hdmi, [hdmi, hdmi]),
    lead_in,
    converters(2),
  ]
}

test "a crate that's enough isn't called short" with scenarios {
  parts = each(
    screen_on_the_way("17 m"),
    two_projectors(hdmi_and_vga, "Booth -- Hall: 36 m", repeaters(1)),
  )

  with_tool(() => {
    ran = run_job(parts)
    expect ran.stdout.starts_with("Signal hookup: 2 of 2 wishes connected") and ran.exit_code == 0
  })
}

// With the Booth at 0 m, the splitters fit at 25 m and 45 m, and the converters at 35 m and 65 m.
test "a crate that's enough for five wishes, if each splitter feeds three, isn't called short"
    with scenarios {
  parts: List<Text> = [
    hdmi_and_vga,
    hall_at(15),
    "distance Hall -- Nave: 32 m\ndistance Nave -- Apse: 4 m\ndistance Apse -- Yard: 29 m",
    player(),
    wanted("Nave screen", "Nave"),
    wanted("Apse screen", "Apse"),
    wanted("Hall screen", "Hall"),
    wanted("Nave projector", "Nave", vga),
    wanted("Yard projector", "Yard", vga),
    repeaters(4),
    splitters(2, ways: 3),
    converters(2),
  ]

  with_tool(() => {
    ran = run_job(parts)
    expect ran.stdout.starts_with("Signal hookup: 5 of 5 wishes connected") and ran.exit_code == 0
  })
}

test "a splitter on the way to one output also feeds another" with scenarios {
  expect_lists(screen_on_the_way("23 m"), 0, """
    Signal hookup: 2 of 2 wishes connected, with 5 cables and 3 adapters

    Cables
      1  HDMI/digital  10 m  Player [HDMI]    -> Splitter #1 [HDMI]
      2  HDMI/digital  10 m  Splitter #1 [A]  -> Splitter #2 [HDMI]
      3  HDMI/digital  10 m  Splitter #2 [A]  -> Converter [HDMI], by way of Hall
      4  VGA/analog    15 m  Converter [VGA]  -> Projector [VGA]
      5  HDMI/digital   2 m  Splitter #2 [B]  -> Screen [HDMI]

    Adapters
      Splitter #1  10 m from Booth toward Hall
      Splitter #2  20 m from Booth toward Hall
      Converter    8 m from Hall toward Apse

    """)
}

test "a splitter stands at the only spot that reaches" with scenarios {
  expect_lists(two_projectors(hdmi_and_vga, "Booth -- Hall: 45 m", repeaters(1)), 0, """
    Signal hookup: 2 of 2 wishes connected, with 6 cables and 4 adapters

    Cables
      1  HDMI/digital  10 m  Player [HDMI]       -> Repeater [HDMI]
      2  HDMI/digital  10 m  Repeater [HDMI]     -> Splitter [HDMI]
      3  HDMI/digital  10 m  Splitter [A]        -> Converter #1 [HDMI]
      4  VGA/analog    15 m  Converter #1 [VGA]  -> Left [VGA]
      5  HDMI/digital  10 m  Splitter [B]        -> Converter #2 [HDMI]
      6  VGA/analog    15 m  Converter #2 [VGA]  -> Right [VGA]

    Adapters
      Repeater      10 m from Booth toward Hall
      Splitter      20 m from Booth toward Hall
      Converter #1  30 m from Booth toward Hall
      Converter #2  30 m from Booth toward Hall

    """)
}

test "no spot for a splitter reaches a centimetre beyond the longest chain" with scenarios {
  expect_lists(two_projectors(hdmi_and_vga, "Booth -- Hall: 45.01 m", repeaters(1)), 1, """
    Signal hookup: 0 of 2 wishes connected, with 0 cables and 0 adapters

    Left in the crate
      1 × Splitter
      1 × Repeater
      2 × Converter

    Not connected
      Player -> Left (picture): it's 45.01 m away, and the longest chain reaches 45 m
      Player -> Right (picture): it's 45.01 m away, and the longest chain reaches 45 m

    """)
}

test "a splitter's spot is found to the centimetre, from either end of a run" with scenarios {
  cables = hdmi_and_vga.replace("10 m", "7.5 m").replace("15 m", "12.25 m")
  expect_lists(two_projectors(cables, "Hall -- Booth: 34.75 m", repeaters(1)), 0, """
    Signal hookup: 2 of 2 wishes connected, with 6 cables and 4 adapters

    Cables
      1  HDMI/digital    7.5 m  Player [HDMI]       -> Repeater [HDMI]
      2  HDMI/digital    7.5 m  Repeater [HDMI]     -> Splitter [HDMI]
      3  HDMI/digital    7.5 m  Splitter [A]        -> Converter #1 [HDMI]
      4  VGA/analog    12.25 m  Converter #1 [VGA]  -> Left [VGA]
      5  HDMI/digital    7.5 m  Splitter [B]        -> Converter #2 [HDMI]
      6  VGA/analog    12.25 m  Converter #2 [VGA]  -> Right [VGA]

    Adapters
      Repeater      27.25 m from Hall toward Booth
      Splitter      19.75 m from Hall toward Booth
      Converter #1  12.25 m from Hall toward Booth
      Converter #2  12.25 m from Hall toward Booth

    """)
}

test "a splitter stands along a run, beyond an extender" with scenarios {
  cables = "{hdmi_and_vga}\ncable RJ45/HDBaseT: picture+sound, 70 m"
  expect_lists(two_projectors(cables, "Booth -- Hall: 115 m", extenders(1)), 0, """
    Signal hookup: 2 of 2 wishes connected, with 7 cables and 5 adapters

    Cables
      1  HDMI/digital  10 m  Player [HDMI]       -> Sender [HDMI]
      2  RJ45/HDBaseT  70 m  Sender [RJ45]       -> Receiver [RJ45]
      3  HDMI/digital  10 m  Receiver [HDMI]     -> Splitter [HDMI]
      4  HDMI/digital  10 m  Splitter [A]        -> Converter #1 [HDMI]
      5  VGA/analog    15 m  Converter #1 [VGA]  -> Left [VGA]
      6  HDMI/digital  10 m  Splitter [B]        -> Converter #2 [HDMI]
      7  VGA/analog    15 m  Converter #2 [VGA]  -> Right [VGA]

    Adapters
      Sender        10 m from Booth toward Hall
      Receiver      80 m from Booth toward Hall
      Splitter      90 m from Booth toward Hall
      Converter #1  100 m from Booth toward Hall
      Converter #2  100 m from Booth toward Hall

    """)
}

test "an extractor stands along a run, as a splitter does" with scenarios {
  parts: List<Text> = [
    hdmi_and_vga,
    "cable RCA/line: sound, 5 m",
    hall_at(24),
    "distance Hall -- Apse: 21 m",
    player(),
    wanted("Projector", "Apse", vga),
    "device Speaker: Hall\nin: RCA/line\nwish Player -> Speaker: sound",
    repeaters(1),
    adapter("Extractor", 1, hdmi, [hdmi, "RCA/line"]),
    converters(1),
  ]

  expect_lists(parts, 0, """
    Signal hookup: 2 of 2 wishes connected, with 5 cables and 3 adapters

    Cables
      1  HDMI/digital  10 m  Player [HDMI]     -> Repeater [HDMI]
      2  HDMI/digital  10 m  Repeater [HDMI]   -> Extractor [HDMI]
      3  HDMI/digital  10 m  Extractor [HDMI]  -> Converter [HDMI], by way of Hall
      4  VGA/analog    15 m  Converter [VGA]   -> Projector [VGA]
      5  RCA/line       4 m  Extractor [RCA]   -> Speaker [RCA]

    Adapters
      Repeater   10 m from Booth toward Hall
      Extractor  20 m from Booth toward Hall
      Converter  6 m from Hall toward Apse

    """)
}
