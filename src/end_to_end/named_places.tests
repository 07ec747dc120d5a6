// Adapters stand at named places where they can.
import server/scenarios
import ../main { expect_lists }

test "a repeater passes one named place if the next brings a converter to another" with scenarios {
  job = """
    cable HDMI/digital: picture+sound, 15 m
    cable VGA/analog: picture, 20 m
    distance Booth -- Door: 8 m
    distance Door -- Foyer: 3 m
    distance Foyer -- Hall: 14 m
    distance Hall -- Apse: 14 m
    device Player: Booth
      out: HDMI/digital
    device Projector: Apse
      in: VGA/analog
    adapter Repeater: 1
      in: HDMI/digital
      out: HDMI/digital
    adapter Converter: 1
      in: HDMI/digital
      out: VGA/analog
    wish Player -> Projector: picture
    """

  expect_lists([job], 0, """
    Signal hookup: 1 of 1 wish connected, with 3 cables and 2 adapters

    Cables
      1  HDMI/digital  11 m  Player [HDMI]    -> Repeater [HDMI], by way of Door
      2  HDMI/digital  14 m  Repeater [HDMI]  -> Converter [HDMI]
      3  VGA/analog    14 m  Converter [VGA]  -> Projector [VGA]

    Adapters
      Repeater   Foyer
      Converter  Hall

    """)
}

test "five adapters all stand at named places, with their slack" with scenarios {
  job = """
    slack: 1 m
    cable HDMI/digital: picture+sound, 15 m
    cable VGA/analog: picture, 18 m
    distance Booth -- Door: 10 m
    distance Door -- Desk: 10 m
    distance Desk -- Foyer: 2 m
    distance Foyer -- Stairs: 13 m
    distance Stairs -- Gallery: 14 m
    distance Gallery -- Hall: 13 m
    distance Hall -- Apse: 14 m
    device Player: Booth
      out: HDMI/digital
    device Projector: Apse
      in: VGA/analog
    adapter Repeater: 4
      in: HDMI/digital
      out: HDMI/digital
    adapter Converter: 1
      in: HDMI/digital
      out: VGA/analog
    wish Player -> Projector: picture
    """

  expect_lists([job], 0, """
    Signal hookup: 1 of 1 wish connected, with 6 cables and 5 adapters

    Cables
      1  HDMI/digital  10 m, cut 11 m  Player [HDMI]       -> Repeater #1 [HDMI]
      2  HDMI/digital  12 m, cut 13 m  Repeater #1 [HDMI]  -> Repeater #2 [HDMI], by way of Desk
      3  HDMI/digital  13 m, cut 14 m  Repeater #2 [HDMI]  -> Repeater #3 [HDMI]
      4  HDMI/digital  14 m, cut 15 m  Repeater #3 [HDMI]  -> Repeater #4 [HDMI]
      5  HDMI/digital  13 m, cut 14 m  Repeater #4 [HDMI]  -> Converter [HDMI]
      6  VGA/analog    14 m, cut 15 m  Converter [VGA]     -> Projector [VGA]

    Adapters
      Repeater #1  Door
      Repeater #2  Foyer
      Repeater #3  Stairs
      Repeater #4  Gallery
      Converter    Hall

    """)
}

test "two legs trade stocked cables so that one's repeater stands at the door" with scenarios {
  job = """
    cable HDMI/digital: picture+sound, 10 m
    stock HDMI/digital: 1 × 2 m, 2 × 7 m, 1 × 10 m
    distance Booth -- Door: 6 m
    distance Door -- Hall: 6 m
    distance Booth -- Yard: 12 m
    device Film: Booth
      out: HDMI/digital
    device Titles: Booth
      out: HDMI/digital
    device Screen: Hall
      in: HDMI/digital
    device Sign: Yard
      in: HDMI/digital
    adapter Repeater: 2
      in: HDMI/digital
      out: HDMI/digital
    wish Film -> Screen: picture
    wish Titles -> Sign: picture
    """

  expect_lists([job], 0, """
    Signal hookup: 2 of 2 wishes connected, with 4 cables and 2 adapters

    Cables
      1  HDMI/digital    6 m, take 7 m  Film [HDMI]         -> Repeater #1 [HDMI]
      2  HDMI/digital    6 m, take 7 m  Repeater #1 [HDMI]  -> Screen [HDMI]
      3  HDMI/digital  10 m, take 10 m  Titles [HDMI]       -> Repeater #2 [HDMI]
      4  HDMI/digital    2 m, take 2 m  Repeater #2 [HDMI]  -> Sign [HDMI]

    Adapters
      Repeater #1  Door
      Repeater #2  10 m from Booth toward Yard

    """)
}
