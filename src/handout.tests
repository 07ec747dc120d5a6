import ./placing { Need }
import ./samples { job_of }

test "a joined cable is swapped for a shorter one, and so is one that can then take its place" {
  job = job_of(["stock HDMI/digital: 1 × 1 m, 1 × 3 m, 1 × 5 m"])
  cables: List<Need> = [
    Need { way: 2, lot: LotId(2) },
    Need { way: 1, lot: LotId(1), is_joined: true },
  ]

  var legs: List<Placed> = [Placed { links: [], spots: [], cables }]
  spares = hand_out(job, edit legs)
  expect legs[0].cables.map(cable => cable.lot) == [LotId(1), LotId(0)]
    and spares.items == [0, 0, 1]
}
