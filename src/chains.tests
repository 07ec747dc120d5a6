import ./samples {
  converters, couplers, extenders, extractors, hall_at, job_of, repeaters, splitters,
}

const hdmi = KindId(0)
const vga = KindId(2)
const xlr = KindId(3)

// The catalog only has chains that could start at one of the job's sockets.
fn job_with(parts: [Text]) -> Job { job_of(parts + [samples.player()]) }

// Names the adapters of each chain from HDMI that suits the distance and the content.
fn choices(job: Job, end: KindId, distance: Metres, content: Content = :picture) -> List<Text> {
  catalog = Catalog(job, 100)
  catalog.between(hdmi, end)
    .filter(chain => catalog.chains[chain].suits(distance, content))
    .map(chain => catalog.links(chain).map(link => link.adapter.name).join(", "))
}

test "offers each way to cover a distance that wastes no adapter" {
  job = job_with([hall_at(200), repeaters(2), extenders(1)])
  expect choices(job, hdmi, 10) == [""]
  expect choices(job, hdmi, 10.01) == ["Repeater", "Sender, Receiver"]
  expect choices(job, hdmi, 30) == ["Repeater, Repeater", "Sender, Receiver"]
  expect choices(job, hdmi, 90) == ["Sender, Receiver"]
  expect choices(job, hdmi, 110) == ["Repeater, Repeater, Sender, Receiver"]
  expect choices(job, hdmi, 110.01) == []
}

test "a chain carries only what all of its cables carry" {
  job = job_with([hall_at(5), converters(1), extractors(1)])
  expect choices(job, vga, 5) == ["Converter"]
  expect choices(job, vga, 5, :sound) == []
  expect choices(job, xlr, 5, :sound) == ["Extractor"]
  expect choices(job, xlr, 5, :both) == []
}

test "an adapter that the crate has none of isn't offered" {
  expect choices(job_with([hall_at(5), converters(0)]), vga, 5) == []
}

test "a catalog that leaves chains out says so, and keeps the longest" {
  job = job_with([hall_at(900)] + List.filled_by(9, index => splitters(4, ways: index + 2)))
  catalog = Catalog(job, 100)
  expect not catalog.is_complete
  expect catalog.chains.filter_map(chain => chain.reach).max() == 370
}

test "a coupler takes cables that are made to length no farther" {
  job = job_with([hall_at(200), couplers(50), repeaters(1)])
  expect choices(job, hdmi, 20) == ["Repeater"] and choices(job, hdmi, 20.01) == []
}

test "a chain that's a waste by itself is kept if a passive adapter needs it" {
  plug = "adapter Plug: 1, passive\nin: HDMI/digital\nout: DVI/digital"
  job = job_with([hall_at(8), "cable DVI/digital: picture, 5 m", plug, repeaters(1)])
  expect choices(job, KindId(4), 5) == ["Plug"]
  expect choices(job, KindId(4), 8) == ["Repeater, Plug"]
}

test "couplers are spread among the repeaters, even if there are too many chains to keep" {
  stock = "stock HDMI/digital: 6 × 1 m, 6 × 2 m, 40 × 5 m, 1 × 10 m"
  catalog = Catalog(job_with([hall_at(200), stock, repeaters(8), couplers(8)]), 20)
  expect not catalog.is_complete
  expect catalog.chains
      .filter_map(chain => if chain.end == hdmi { chain.reach } else { none })
      .max()
    == 90
}

test "each cable of a chain loses the slack from its reach" {
  job = job_with(["slack: 0.5 m", hall_at(200), couplers(2), repeaters(1)])
  expect choices(job, hdmi, 9.5) == [""] and choices(job, hdmi, 9.51) == ["Repeater"]
  expect choices(job, hdmi, 19) == ["Repeater"] and choices(job, hdmi, 19.01) == []
}

test "a catalog that runs out of steps says so, and still has chains that cover the site" {
  lengths = [0.5, 1, 2, 3, 5, 10].map(length => "100 × {length} m").join(", ")
  job = job_with([
    "stock HDMI/digital: {lengths}\nstock VGA/analog: {lengths}\ncable DVI/digital: picture, 2 m",
    "adapter Plug: 100, passive\nin: HDMI/digital\nout: DVI/digital",
    hall_at(each(100, 295, 300)),
    couplers(100),
    repeaters(100),
    converters(100),
  ])

  catalog = Catalog(job, 200, steps: 3_000_000)
  expect not catalog.is_complete
  for end in [hdmi, vga, KindId(4)] {
    expect catalog.between(hdmi, end)
      .any(id => catalog.chains[id].reach is some(reach) and reach >= job.site.span())
  }
}

test "a catalog with no steps at all has no adapter in it, and says so" {
  catalog = Catalog(job_with([hall_at(200), repeaters(2)]), 200, steps: 0)
  expect catalog.chains.all(chain => chain.uses.is_empty()) and not catalog.is_complete
}
