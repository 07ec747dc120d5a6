// Cables that come from the crate, and aren't made to length.
import server/scenarios
import ../main { expect_lists }

test "each stocked cable is one from the crate, and one that's over the limit is never taken"
    with scenarios {
  job = """
    cable HDMI/digital: picture+sound, 10 m
    cable XLR/balanced: sound, 80 m
    stock HDMI/digital: 1 × 15 m, 2 × 10 m, 3 x 1.5 m, 0 × 9 m
    distance Booth -- Hall: 8.5 m
    distance Booth -- Foyer: 12 m
    device Player: Booth
      out main, preview, spare: HDMI/digital
      out: XLR/balanced
    device Screen: Hall
      in: HDMI/digital
    device Monitor: Booth
      in: HDMI/digital
    device Speaker: Hall
      in: XLR/balanced
    device Foyer screen: Foyer
      in: HDMI/digital
    wish Player [main] -> Screen: picture
    wish Player [preview] -> Monitor: picture
    wish Player -> Speaker: sound
    wish Player [spare] -> Foyer screen: picture
    """

  expect_lists([job], 1, """
    Signal hookup: 3 of 4 wishes connected, with 3 cables and 0 adapters

    Cables
      1  HDMI/digital   8.5 m, take 10 m  Player [main]     -> Screen [HDMI]
      2  HDMI/digital  patch, take 1.5 m  Player [preview]  -> Monitor [HDMI]
      3  XLR/balanced              8.5 m  Player [XLR]      -> Speaker [XLR]

    Left in the crate
      2 × 1.5 m HDMI/digital cable
      1 × 10 m HDMI/digital cable
      1 × 15 m HDMI/digital cable

    Not connected
      Player [spare] -> Foyer screen (picture): it's 12 m away, and the longest chain reaches 10 m

    """)
}

test "a wish takes another chain to leave the long cable for a later one" with scenarios {
  job = """
    cable HDMI/digital: picture+sound, 10 m
    cable RJ45/HDBaseT: picture+sound, 70 m
    stock HDMI/digital: 1 × 1 m, 1 × 10 m
    stock RJ45/HDBaseT: 2 × 20 m
    distance Booth -- Truss: 8 m
    distance Booth -- Foyer: 9 m
    device Film: Booth
      out: HDMI/digital
    device Titles: Booth
      out: HDMI/digital
    device Projector: Truss
      in: HDMI/digital
      in: RJ45/HDBaseT
    device Screen: Foyer
      in: HDMI/digital
    adapter Sender: 2
      in: HDMI/digital
      out: RJ45/HDBaseT
    wish Film -> Projector: picture
    wish Titles -> Screen: picture
    """

  expect_lists([job], 0, """
    Signal hookup: 2 of 2 wishes connected, with 3 cables and 1 adapter

    Cables
      1  HDMI/digital  patch, take 1 m  Film [HDMI]    -> Sender [HDMI]
      2  RJ45/HDBaseT   8 m, take 20 m  Sender [RJ45]  -> Projector [RJ45]
      3  HDMI/digital   9 m, take 10 m  Titles [HDMI]  -> Screen [HDMI]

    Adapters
      Sender  Booth

    Left in the crate
      1 × Sender
      1 × 20 m RJ45/HDBaseT cable

    """)
}

test "a splitter moves to where the stocked cables reach" with scenarios {
  job = """
    cable HDMI/digital: picture+sound, 10 m
    stock HDMI/digital: 3 × 4 m
    distance Booth -- Hall: 8 m
    device Player: Booth
      out: HDMI/digital
    device Left: Hall
      in: HDMI/digital
    device Right: Hall
      in: HDMI/digital
    adapter Splitter: 1
      in: HDMI/digital
      out A, B: HDMI/digital
    wish Player -> Left: picture
    wish Player -> Right: picture
    """

  expect_lists([job], 0, """
    Signal hookup: 2 of 2 wishes connected, with 3 cables and 1 adapter

    Cables
      1  HDMI/digital  4 m, take 4 m  Player [HDMI]  -> Splitter [HDMI]
      2  HDMI/digital  4 m, take 4 m  Splitter [A]   -> Left [HDMI]
      3  HDMI/digital  4 m, take 4 m  Splitter [B]   -> Right [HDMI]

    Adapters
      Splitter  4 m from Booth toward Hall

    """)
}
