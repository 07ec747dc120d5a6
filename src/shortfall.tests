import ./plan { Plan }
import ./samples { extenders, hall_at, job_of, player, repeaters, splitters, vga, wanted }
import ./search { Budget }

fn reasons(parts: [Text]) -> List<Text> {
  plan = Plan(job_of(parts), Budget { steps: 1_000_000, idle_rounds: 10 })
  plan.shortfalls.map(shortfall => shortfall.reason)
}

test "a socket that can't carry the content" {
  expect reasons([player(), "device Old: Booth\nin: {vga}", "wish Player -> Old: sound"])
    == ["Old has no suitable in socket for sound"]
  expect reasons(["device Radio: Booth\nout: XLR/line", wanted("TV", "Booth", source: "Radio")])
    == ["Radio has no suitable out socket for picture"]
}

test "a missing distance" {
  expect reasons([player(), wanted("TV", "Hal")]) == ["no listed distances lead from Booth to Hal"]
}

test "a missing converter" {
  expect reasons([player(), wanted("Old", "Booth", vga)])
    == ["nothing in the crate takes picture from HDMI/digital to VGA/analog"]
}

test "an output that's too far" {
  expect reasons([hall_at(31), player(), wanted("TV", "Hall"), repeaters(2)])
    == ["it's 31 m away, and the longest chain reaches 30 m"]
}

test "two sources for one socket" {
  expect reasons([player(), player("Loop"), wanted("TV", "Booth"), "wish Loop -> TV: picture"])
    == ["every suitable in socket of TV is taken"]
}

test "a crate with no splitter" {
  expect reasons([player(), wanted("A", "Booth"), wanted("B", "Booth")])[0]
    .starts_with("other wishes")
}

test "a shortage names only what has run out" {
  expect reasons([
    hall_at(80),
    "distance Booth -- Apse: 80 m",
    player(),
    wanted("A", "Hall"),
    wanted("B", "Apse"),
    extenders(1),
    splitters(1),
  ]) == ["the crate is short of 1 × Sender and 1 × Receiver"]
}
