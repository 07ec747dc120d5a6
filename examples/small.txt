title: Two screens

# A kind of cable has a connector and a signal, what it carries, and a length limit.
cable HDMI/digital: picture+sound, 10 m
cable VGA/analog: picture, 15 m

# Distances between places are measured as the cable would lie.
distance Booth -- Hall: 8.5 m

# Each device has a place and some sockets.
device Player: Booth
  out: HDMI/digital
device Left screen: Hall
  in: HDMI/digital
device Right screen: Hall
  in: HDMI/digital
device Old projector: Hall
  in: VGA/analog

# Each adapter has a count in the crate, one in socket and some out sockets.
adapter Splitter: 2
  in: HDMI/digital
  out A, B: HDMI/digital

# The most important wish comes first. Each is for picture, sound or picture+sound.
wish Player -> Left screen: picture+sound
wish Player -> Right screen: picture
wish Player -> Old projector: picture
