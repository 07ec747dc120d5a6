// Slack, which makes a cable longer than its way.
import server/scenarios
import ../main { expect_lists, refusal, run_job, with_tool }
import ../samples { screen_in_the_hall }

test "a cable that's made to length is cut to its way plus the slack" with scenarios {
  expect_lists(["slack: 0.5 m", screen_in_the_hall], 0, """
    Signal hookup: 1 of 1 wish connected, with 1 cable and 0 adapters

    Cables
      1  HDMI/digital  8.5 m, cut 9 m  Player [HDMI]  -> Screen [HDMI]

    """)
}

test "slack is added once however many places a cable passes, and never to a patch" with scenarios {
  job = """
    cable HDMI/digital: picture+sound, 15 m
    cable RJ45/HDBaseT: picture+sound, 70 m
    distance Booth -- Door: 20 m
    distance Door -- Hall: 18 m
    device Player: Booth
      out: HDMI/digital
    device Screen: Hall
      in: HDMI/digital
    adapter Sender: 1
      in: HDMI/digital
      out: RJ45/HDBaseT
    adapter Receiver: 1
      in: RJ45/HDBaseT
      out: HDMI/digital
    wish Player -> Screen: picture
    slack: 1.25 m
    """

  expect_lists([job], 0, """
    Signal hookup: 1 of 1 wish connected, with 3 cables and 2 adapters

    Cables
      1  HDMI/digital              patch  Player [HDMI]    -> Sender [HDMI]
      2  RJ45/HDBaseT  38 m, cut 39.25 m  Sender [RJ45]    -> Receiver [RJ45], by way of Door
      3  HDMI/digital              patch  Receiver [HDMI]  -> Screen [HDMI]

    Adapters
      Sender    Booth
      Receiver  Hall

    """)
}

test "a stocked cable is at least its way plus the slack" with scenarios {
  job = """
    slack: 0.5 m
    cable HDMI/digital: picture+sound, 15 m
    stock HDMI/digital: 2 × 5 m, 1 × 7.5 m, 1 × 10 m
    distance Booth -- Hall: 5 m
    distance Booth -- Foyer: 4.5 m
    device Film: Booth
      out: HDMI/digital
    device Titles: Booth
      out: HDMI/digital
    device Screen: Hall
      in: HDMI/digital
    device Monitor: Foyer
      in: HDMI/digital
    wish Film -> Screen: picture
    wish Titles -> Monitor: picture
    """

  expect_lists([job], 0, """
    Signal hookup: 2 of 2 wishes connected, with 2 cables and 0 adapters

    Cables
      1  HDMI/digital  5 m, take 7.5 m  Film [HDMI]    -> Screen [HDMI]
      2  HDMI/digital  4.5 m, take 5 m  Titles [HDMI]  -> Monitor [HDMI]

    Left in the crate
      1 × 5 m HDMI/digital cable
      1 × 10 m HDMI/digital cable

    """)
}

test "a stocked patch may be shorter than the slack" with scenarios {
  job = """
    slack: 1 m
    cable HDMI/digital: picture+sound, 15 m
    cable VGA/analog: picture, 30 m
    stock HDMI/digital: 1 × 0.5 m, 1 × 2 m
    distance Booth -- Hall: 20 m
    device Player: Booth
      out: HDMI/digital
    device Projector: Hall
      in: VGA/analog
    adapter Converter: 1
      in: HDMI/digital
      out: VGA/analog
    wish Player -> Projector: picture
    """

  expect_lists([job], 0, """
    Signal hookup: 1 of 1 wish connected, with 2 cables and 1 adapter

    Cables
      1  HDMI/digital  patch, take 0.5 m  Player [HDMI]    -> Converter [HDMI]
      2  VGA/analog       20 m, cut 21 m  Converter [VGA]  -> Projector [VGA]

    Adapters
      Converter  Booth

    Left in the crate
      1 × 2 m HDMI/digital cable

    """)
}

test "slack covers no ground" with scenarios {
  job = """
    slack: 0.5 m
    stock HDMI/digital: 1 × 5 m
    cable HDMI/digital: picture+sound, 15 m
    distance Booth -- Hall: 5 m
    device Player: Booth
      out: HDMI/digital
    device Screen: Hall
      in: HDMI/digital
    wish Player -> Screen: picture
    """

  expect_lists([job], 1, """
    Signal hookup: 0 of 1 wish connected, with 0 cables and 0 adapters

    Left in the crate
      1 × 5 m HDMI/digital cable

    Not connected
      Player -> Screen (picture): it's 5 m away, and the longest chain reaches 4.5 m

    """)
}

test "a slack of 0 m is the same as none" with scenarios {
  expect_lists(["slack: 0 m", screen_in_the_hall], 0, """
    Signal hookup: 1 of 1 wish connected, with 1 cable and 0 adapters

    Cables
      1  HDMI/digital  8.5 m  Player [HDMI]  -> Screen [HDMI]

    """)
}

test "a second slack line is refused, and so is one that isn't a length" with scenarios {
  with_tool(() => {
    expect run_job(["slack: 0.5 m", screen_in_the_hall, "slack: 1 m"])
      == refusal("line 9: the slack is listed twice")
    expect run_job([screen_in_the_hall, "slack: 10%"])
      == refusal("line 8: `10%` isn't a length from 0 m to 1000000 m, such as `12.5 m` or `0.75 m`")
  })
}
