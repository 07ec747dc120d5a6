import random
import unicode
import ./job_file
import ./site { PlaceId, Run }

const sample = """
  cable HDMI/digital: picture+sound, 10 m
  cable DVI/digital: picture, 5 m
  cable DVI/analog: picture, 5 m
  distance Booth -- Hall: 10 m
  distance Hall -- Apse: 0.01 m
  device Player: Booth
    out A, B: HDMI/digital
  device Near: Hall
    in A, B: HDMI/digital
    in digital: DVI/digital
    in analog: DVI/analog
  device Far: Apse
    in: HDMI/digital
  device Lost: Shed
    in: HDMI/digital
  adapter HDMI to DVI: 1
    in: HDMI/digital
    out: DVI/digital
  wish Player -> Near: picture
  wish Player -> Near: sound
  wish Player [B] -> Near: picture
  wish Player -> Near [B]: picture
  """

const player = NodeId(0)
const near = NodeId(1)
const far = NodeId(2)
const lost = NodeId(3)
const hall = Spot.at(PlaceId(1))

fn bare() -> Hookup { Hookup(job_file.parse(sample)) }

fn jack(node: NodeId, socket: Size = 0) -> Jack { Jack { node, socket } }

fn Hookup.granted(self) -> List<Bool> { @job.wishes.map(wish => @grants(wish)) }

test "both the connector and the signal have to match" {
  var hookup = bare()
  converter = hookup.unpack(AdapterId(0), hall)
  expect hookup.connect(jack(player), jack(near, 2)) fails :mismatch
  expect hookup.connect(jack(converter), jack(near, 3)) fails :mismatch
  hookup.connect(jack(converter), jack(near, 2))
}

test "a cable may be as long as its limit, and not a centimetre more" {
  var hookup = bare()
  expect hookup.connect(jack(player), jack(far)) fails :too_long
  expect hookup.connect(jack(player), jack(lost)) fails :no_route
  hookup.connect(jack(player), jack(near))
  expect hookup.cables.map(cable => cable.way) == [10]
}

test "neither end of a cable can share its socket" {
  var hookup = bare()
  hookup.connect(jack(player), jack(near))
  expect hookup.connect(jack(player), jack(near, 1)) fails :socket_taken
  expect hookup.connect(jack(player, 1), jack(near)) fails :socket_taken
  hookup.connect(jack(player, 1), jack(near, 1))
}

test "the crate runs out" {
  var hookup = bare()
  _ = hookup.unpack(AdapterId(0), hall)
  expect hookup.unpack(AdapterId(0), hall) fails :none_left
}

test "an adapter stands at a listed place, or strictly inside a listed run" {
  listed = Run { first: PlaceId(0), second: PlaceId(1), length: 10 }
  spot = each(
    Spot.at(PlaceId(4)),
    :on(listed, -1),
    :on(listed, 0),
    :on(listed, 10),
    :on(Run { ..listed, length: 9 }, 5),
    :on(Run { ..listed, second: PlaceId(3) }, 5),
  )

  var hookup = bare()
  expect hookup.unpack(AdapterId(0), spot) fails :off_site
  _ = hookup.unpack(AdapterId(0), :on(listed, each(0.01, 9.99)))
}

test "a wish needs unbroken cables that carry its content, between the sockets that it names" {
  var hookup = bare()
  converter = hookup.unpack(AdapterId(0), hall)
  hookup.connect(jack(converter), jack(near, 2))
  expect hookup.granted() == [false, false, false, false]
  hookup.connect(jack(player), jack(converter))
  expect hookup.granted() == [true, false, false, false]
  hookup.connect(jack(player, 1), jack(near, 1))
  expect hookup.granted() == [true, true, true, true]
}

test "no two boxes have one label, however many come out of the crate" (seed: u32) {
  var rng = random.new(seed), text = "cable A/b: sound, 1 m\ndevice Player: Hall\n"
  names = ["Box", "box", "Box #1", "BOX #2", "Box #3", "Box #1 #2", "Box #02", "Amp", "Amp #2"]
  for name in rng.sample(names, 3) {
    line = if rng.chance(0.3) { "device {name}: Hall" } else { "adapter {name}: {rng.below(4)}" }
    text.add("{line}\nin: A/b\nout: A/b\n")
  }

  job = job_file.parse(text) catch _ { return }
  var hookup = Hookup(job)
  for id: AdapterId, adapter in job.adapters {
    for _ in 0..rng.between(0, adapter.count) { _ = hookup.unpack(id, :at(PlaceId(0))) }
  }

  labels = List.filled_by(hookup.nodes.size, id => unicode.lower(hookup.label(NodeId(id))))
  expect Set.of(labels).keys() == labels
}

test "cables that a passive adapter joins are within the least of their limits together" {
  var hookup = Hookup(job_file.parse(sample.replace("DVI: 1", "DVI: 2, passive")))
  run = Run { first: PlaceId(0), second: PlaceId(1), length: 10 }
  plug = hookup.unpack(AdapterId(0), :on(run, 6))
  hookup.connect(jack(player), jack(plug))
  expect hookup.connect(jack(plug), jack(near, 2)) fails :too_long

  // The other way round, the cable out of it would have been judged alone.
  other = hookup.unpack(AdapterId(0), :on(run, 6))
  hookup.connect(jack(other), jack(near, 2))
  expect hookup.connect(jack(player, 1), jack(other)) fails :out_of_order
}

test "a stocked cable is one that's left, that reaches, and whose whole length is within the limit" {
  stock = "stock HDMI/digital: 1 × 9.99 m, 1 × 10 m, 1 × 10.01 m\nstock DVI/digital: 1 × 10 m"
  var hookup = Hookup(job_file.parse("{sample}\n{stock}"))
  [short, fitting, long, dvi] = hookup.job.lots else panic("four lengths are listed")
  for lot in [none, some(short), some(dvi), some(Lot { ..fitting, count: 2 })] {
    expect hookup.connect(jack(player), jack(near), lot) fails :wrong_cable
  }

  expect hookup.connect(jack(player), jack(near), long) fails :too_long
  hookup.connect(jack(player), jack(near), fitting)
  expect hookup.connect(jack(player, 1), jack(near, 1), fitting) fails :wrong_cable
}

test "a last cable is the shortest that's left, and isn't laid if none is" {
  job = sample.replace("Hall: 10 m", "Hall: 3 m").replace("Near [B]", "Far")
  var hookup = Hookup(job_file.parse("{job}\nstock HDMI/digital: 1 × 2 m, 1 × 9 m, 1 × 3 m"))
  hookup.lay_missing_cables()
  expect hookup.cables.map(cable => cable.length_label()) == ["3 m, take 3 m", "3 m, take 9 m"]
  hookup = Hookup(job_file.parse("{job}\nstock HDMI/digital: 1 × 2 m, 1 × 11 m"))
  hookup.lay_missing_cables()
  expect hookup.cables == []
}

fn Hookup.length_labels(self) -> List<Text> { @cables.map(cable => cable.length_label()) }

test "slack counts against the limit" {
  job = sample.replace("Hall: 10 m", "Hall: 9.5 m")
  var hookup = Hookup(job_file.parse("{job}\nslack: 0.5 m"))
  expect hookup.connect(jack(player), jack(far)) fails :too_long
  hookup.connect(jack(player), jack(near))
  expect hookup.length_labels() == ["9.5 m, cut 10 m"]
}

test "each joined cable has its own slack, unless it's a patch" {
  job = sample.replace("DVI: 1", "DVI: 2, passive").replace("Hall: 10 m", "Hall: 4 m")
  var hookup = Hookup(job_file.parse("{job}\nslack: 1 m"))
  run = Run { first: PlaceId(0), second: PlaceId(1), length: 4 }
  (midway, at_end) = (hookup.unpack(AdapterId(0), :on(run, 2)), hookup.unpack(AdapterId(0), hall))
  hookup.connect(jack(player), jack(midway))
  expect hookup.connect(jack(midway), jack(near, 2)) fails :too_long
  hookup.connect(jack(player, 1), jack(at_end))
  hookup.connect(jack(at_end), jack(near, 2))
  expect hookup.length_labels() == ["2 m, cut 3 m", "4 m, cut 5 m", "patch"]
}

test "a stocked cable has to have the slack to spare, even if it's a last one" {
  job = sample.replace("Hall: 10 m", "Hall: 3 m")
  stock = "stock HDMI/digital: 1 × 3.49 m, 1 × 3.5 m"
  var hookup = Hookup(job_file.parse("{job}\n{stock}\nslack: 0.5 m"))
  expect hookup.connect(jack(player), jack(near), hookup.job.lots[0]) fails :wrong_cable
  hookup.lay_missing_cables()
  expect hookup.length_labels() == ["3 m, take 3.5 m"]
}
