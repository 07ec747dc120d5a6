// How sockets, connectors and devices are named.
import server/scenarios { CommandResult }
import ../main { expect_lists, refusal, run_job, saved_sheet, with_tool }
import ../samples { hall_at }

test "a socket whose connector has a comma in its name takes one plug" with scenarios {
  jack = "3,5 mm jack/line"
  parts: List<Text> = [
    "cable {jack}: sound, 10 m",
    "device Player: Booth\nout: {jack}",
    "device Left: Booth\nin aux: {jack}\nwish Player -> Left: sound",
    "device Right: Booth\nin aux: {jack}\nwish Player -> Right: sound",
  ]

  expect_lists(parts, 1, """
    Signal hookup: 1 of 2 wishes connected, with 1 cable and 0 adapters

    Cables
      1  3,5 mm jack/line  patch  Player [3,5 mm jack]  -> Left [aux]

    Not connected
      Player -> Right (sound): other wishes take the sockets that it needs, and no splitter in the crate gets around that

    """)
}

const jacks = "cable 1/4 inch jack/line: sound, 10 m\ncable 1/8 inch jack/line: sound, 5 m"

test "a socket is called after its whole connector, fraction and all" with scenarios {
  parts: List<Text> = [
    jacks,
    hall_at(15),
    "device Player: Booth\nout: 1/8 inch jack/line",
    "device Speaker: Hall\nin: 1/4 inch jack/line",
    "adapter Preamp: 1\nin: 1/8 inch jack/line\nout: 1/4 inch jack/line",
    "wish Player -> Speaker: sound",
  ]

  expect_lists(parts, 0, """
    Signal hookup: 1 of 1 wish connected, with 2 cables and 1 adapter

    Cables
      1  1/8 inch jack/line   5 m  Player [1/8 inch jack]  -> Preamp [1/8 inch jack]
      2  1/4 inch jack/line  10 m  Preamp [1/4 inch jack]  -> Speaker [1/4 inch jack]

    Adapters
      Preamp  5 m from Booth toward Hall

    """)
}

fn two_sizes_of_jack(wanted_socket: Str) -> List<Text> {
  [
    jacks,
    hall_at(4),
    "device Player: Booth\nout: 1/8 inch jack/line\nout main: 1/4 inch jack/line",
    "device Speaker: Hall\nin: 1/8 inch jack/line\nin: 1/4 inch jack/line",
    "wish Player -> Speaker [{wanted_socket}]: sound",
  ]
}

test "two sizes of jack are told apart in the lists, on the sheet and in wishes" with scenarios {
  with_tool(() => {
    expect run_job(two_sizes_of_jack("1/4 inch jack")) == CommandResult {
      stdout: """
        Signal hookup: 1 of 1 wish connected, with 1 cable and 0 adapters

        Cables
          1  1/4 inch jack/line  4 m  Player [main]  -> Speaker [1/4 inch jack]

        """,
    }

    expect saved_sheet().lines.map(line => [line.from, line.to])
      == [["Player [main]", "Speaker [1/4 inch jack]"]]
    expect run_job(two_sizes_of_jack("1"))
      == refusal("line 10: `Speaker` has no input socket called `1`")
  })
}

test "a slash that isn't in a fraction ends the connector" with scenarios {
  parts: List<Text> = [
    "cable RCA/S/PDIF: sound, 10 m",
    "cable RJ45/100BASE-T/PoE: sound, 100 m",
    "cable Cat 6/10G: sound, 55 m",
    hall_at(165),
    "device Player: Booth\nout: RCA/S/PDIF",
    "device Speaker: Hall\nin: Cat 6/10G",
    "adapter Encoder: 1\nin: RCA/S/PDIF\nout: RJ45/100BASE-T/PoE",
    "adapter Bridge: 1\nin: RJ45/100BASE-T/PoE\nout: Cat 6/10G",
    "wish Player [RCA] -> Speaker [Cat 6]: sound",
  ]

  expect_lists(parts, 0, """
    Signal hookup: 1 of 1 wish connected, with 3 cables and 2 adapters

    Cables
      1  RCA/S/PDIF           10 m  Player [RCA]    -> Encoder [RCA]
      2  RJ45/100BASE-T/PoE  100 m  Encoder [RJ45]  -> Bridge [RJ45]
      3  Cat 6/10G            55 m  Bridge [Cat 6]  -> Speaker [Cat 6]

    Adapters
      Encoder  10 m from Booth toward Hall
      Bridge   110 m from Booth toward Hall

    """)
}

test "a connector may end in a fraction, however the next slash is spaced" with scenarios {
  parts: List<Text> = [
    "cable Jack 1/4 / line: sound, 10 m\ncable Jack 1/4/speaker: sound, 30 m",
    hall_at(8),
    "device Player: Booth\nout: Jack 1/4/line",
    "device Monitor: Hall\nin: Jack 1/4/ line",
    "device Horn: Hall\nin: Jack 1/4 /speaker",
    "wish Player [Jack 1/4] -> Monitor: sound\nwish Player -> Horn [jack 1/4]: sound",
  ]

  expect_lists(parts, 1, """
    Signal hookup: 1 of 2 wishes connected, with 1 cable and 0 adapters

    Cables
      1  Jack 1/4/line  8 m  Player [Jack 1/4]  -> Monitor [Jack 1/4]

    Not connected
      Player -> Horn [Jack 1/4] (sound): nothing in the crate takes sound from Jack 1/4/line to Jack 1/4/speaker

    """)
}

test "two unnamed sockets of one size of jack are refused" with scenarios {
  parts: List<Text> = [
    "cable 1/4 inch jack/line: sound, 10 m\ncable 1/4 inch jack/speaker: sound, 30 m",
    "device Player: Booth\nout: 1/4 inch jack/line",
    "device Speaker: Booth\nin: 1/4 inch jack/line\nin: 1/4 inch jack/speaker",
    "wish Player -> Speaker: sound",
  ]

  with_tool(() => {
    expect run_job(parts)
      == refusal("line 7: `Speaker` has two sockets called `1/4 inch jack`, so name them apart")
  })
}

test "names match in any case and spacing, in a file with CR LF whose wishes come first"
    with scenarios {
  job = """
    # The wishes may come first.
    wish film -> big   SCREEN: picture
    wish FILM -> Big screen: sound
    wish Film -> Monitor: picture
    cable HDMI/digital: picture+sound, 10 m
    distance Booth -- Hall: 14 m
    distance booth -- Door: 4 m
    distance HALL -- door: 5.5 m
    device Film: Booth
      out: hdmi/Digital
    device Big screen: hall
      in: HDMI/digital
    device Monitor: Booth
      in: HDMI/digital
    """

  expect_lists([job.replace("\n", "\r\n") + "\r\n"], 1, """
    Signal hookup: 2 of 3 wishes connected, with 1 cable and 0 adapters

    Cables
      1  HDMI/digital  9.5 m  Film [hdmi]  -> Big screen [HDMI], by way of Door

    Not connected
      Film -> Monitor (picture): other wishes take the sockets that it needs, and no splitter in the crate gets around that

    """)
}
