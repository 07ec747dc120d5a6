// Passive adapters, which join cables so that they share a limit.
import server/scenarios
import ../main { expect_lists, refusal, run_job, with_tool }
import ../samples { hall_at, hdmi, hdmi_and_vga, player, wanted }

test "cables that a passive adapter joins share the least of their limits" with scenarios {
  job = """
    cable HDMI/digital: picture+sound, 10 m
    cable DVI/digital: picture, 5 m
    distance Booth -- Hall: 15 m
    distance Booth -- Foyer: 15.01 m
    device Titles: Booth
      out: HDMI/digital
    device Film: Booth
      out: HDMI/digital
    device Monitor: Foyer
      in: DVI/digital
    device Projector: Hall
      in: DVI/digital
    adapter Repeater: 1
      in: HDMI/digital
      out: HDMI/digital
    adapter DVI plug: 1, passive
      in: HDMI/digital
      out: DVI/digital
    wish Titles -> Monitor: picture
    wish Film -> Projector: picture
    """

  expect_lists([job], 1, """
    Signal hookup: 1 of 2 wishes connected, with 3 cables and 2 adapters

    Cables
      1  HDMI/digital   10 m  Film [HDMI]      -> Repeater [HDMI]
      2  HDMI/digital    5 m  Repeater [HDMI]  -> DVI plug [HDMI]
      3  DVI/digital   patch  DVI plug [DVI]   -> Projector [DVI]

    Adapters
      Repeater  10 m from Booth toward Hall
      DVI plug  Hall

    Not connected
      Titles -> Monitor (picture): it's 15.01 m away, and the longest chain reaches 15 m

    """)
}

test "a coupler joins two cables, up to the limit" with scenarios {
  job = """
    cable HDMI/digital: picture+sound, 10 m
    stock HDMI/digital: 6 × 5 m
    distance Booth -- Hall: 10 m
    distance Booth -- Foyer: 12 m
    device Film: Booth
      out: HDMI/digital
    device Titles: Booth
      out: HDMI/digital
    device Projector: Hall
      in: HDMI/digital
    device Screen: Foyer
      in: HDMI/digital
    adapter Coupler: 3, passive
      in: HDMI/digital
      out: HDMI/digital
    wish Film -> Projector: picture
    wish Titles -> Screen: picture
    """

  expect_lists([job], 1, """
    Signal hookup: 1 of 2 wishes connected, with 2 cables and 1 adapter

    Cables
      1  HDMI/digital  5 m, take 5 m  Film [HDMI]     -> Coupler [HDMI]
      2  HDMI/digital  5 m, take 5 m  Coupler [HDMI]  -> Projector [HDMI]

    Adapters
      Coupler  5 m from Booth toward Hall

    Left in the crate
      2 × Coupler
      4 × 5 m HDMI/digital cable

    Not connected
      Titles -> Screen (picture): it's 12 m away, and the longest chain reaches 10 m

    """)
}

test "whole lengths count against the limit of joined cables" with scenarios {
  job = """
    cable HDMI/digital: picture+sound, 10 m
    stock HDMI/digital: 2 × 6 m
    distance Booth -- Hall: 8 m
    device Player: Booth
      out: HDMI/digital
    device Screen: Hall
      in: HDMI/digital
    adapter Coupler: 1, passive
      in: HDMI/digital
      out: HDMI/digital
    wish Player -> Screen: picture
    """

  expect_lists([job], 1, """
    Signal hookup: 0 of 1 wish connected, with 0 cables and 0 adapters

    Left in the crate
      1 × Coupler
      2 × 6 m HDMI/digital cable

    Not connected
      Player -> Screen (picture): it's 8 m away, and the longest chain reaches 6 m

    """)
}

test "a passive splitter is refused" with scenarios {
  splitter = "adapter Splitter: 1, passive\nin: {hdmi}\nout A, B: {hdmi}"
  with_tool(() => {
    expect run_job([splitter, hdmi_and_vga, hall_at(8), player(), wanted("Left", "Hall")])
      == refusal("line 1: a passive adapter can't have more than one out socket")
  })
}
