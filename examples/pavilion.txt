title: Tidal Rooms

# Each kind of cable: connector/signal, what it carries, and its length limit.
cable HDMI/digital: picture+sound, 10 m
cable RJ45/HDBaseT: picture+sound, 70 m
cable VGA/analog: picture, 15 m
cable RCA/line: sound, 5 m
cable XLR/balanced: sound, 80 m

# Distances as the cable runs.
distance Booth -- Hall truss: 38 m
distance Hall truss -- North wall: 7 m
distance Hall truss -- South wall: 8.5 m
distance Hall truss -- Alcove: 19 m
distance Booth -- Foyer: 17 m
distance Booth -- Garden: 55 m

device Film player: Booth
  out: HDMI/digital
device Title loop: Booth
  out: HDMI/digital
device Tide recording: Booth
  out left, right: RCA/line

device North projector: North wall
  in: HDMI/digital
  in: VGA/analog
device South projector: South wall
  in: HDMI/digital
device Old projector: Alcove
  in: VGA/analog
device Garden projector: Garden
  in: HDMI/digital
device Foyer monitor: Foyer
  in: HDMI/digital
device North speaker: North wall
  in film, tide: XLR/balanced
device South speaker: South wall
  in: XLR/balanced
device Garden speaker: Garden
  in: XLR/balanced

# The crate.
adapter HDMI splitter: 1
  in: HDMI/digital
  out 1, 2, 3, 4: HDMI/digital
adapter HDBaseT sender: 1
  in: HDMI/digital
  out: RJ45/HDBaseT
adapter HDBaseT receiver: 1
  in: RJ45/HDBaseT
  out: HDMI/digital
adapter HDMI repeater: 2
  in: HDMI/digital
  out: HDMI/digital
adapter HDMI to VGA: 1
  in: HDMI/digital
  out: VGA/analog
adapter Audio extractor: 1
  in: HDMI/digital
  out: HDMI/digital
  out: RCA/line
adapter DI box: 3
  in: RCA/line
  out: XLR/balanced
adapter XLR splitter: 2
  in: XLR/balanced
  out A, B: XLR/balanced

# The artist's wishes, most important first.
wish Film player -> North projector: picture
wish Film player -> South projector: picture
wish Film player -> Old projector: picture
wish Film player -> North speaker: sound
wish Film player -> South speaker: sound
wish Title loop -> Foyer monitor: picture+sound
wish Tide recording [left] -> North speaker [tide]: sound
wish Tide recording [right] -> Garden speaker: sound
wish Film player -> Garden projector: picture
