import random
import ./samples

// The last HDMI length is over the limit.
fn draw_job(edit rng: random.Rng) -> Job {
  hdmi = [1, 2, 5, 11].map(length => "{rng.below(3)} × {length} m").join(", ")
  samples.job_of(["stock HDMI/digital: {hdmi}", "stock VGA/analog: {rng.below(3)} × 3 m"])
}

fn draw_picks(edit rng: random.Rng, most: Int) -> List<Pick> {
  List.filled_by(rng.between(0, most), _ => {
    Pick { lot: LotId([0, 1, 2, 4][rng.below(4)]), is_joined: rng.chance(0.3) }
  })
}

// Tries every way to give each pick a cable of its own.
fn can_serve(job: Job, counts: [Int], picks: [Pick]) -> Bool {
  pick = picks.first() else return true
  for index, lot in job.lots {
    suits = if pick.is_joined {
      lot.length == pick.lot.length
    } else {
      lot.length >= pick.lot.length
    }

    if counts[index] == 0 or lot.kind != pick.lot.kind or not suits or lot.length > 10 { continue }
    var rest = copy counts
    rest[index] -= 1
    if can_serve(job, rest, picks[1..]) { return true }
  }

  false
}

fn counts_of(job: Job) -> List<Int> { job.lots.map(lot => Int(lot.count)) }

test "a pick is free just when every pick could still be given a cable" (seed: u32) {
  var rng = random.new(seed)
  job = draw_job(edit rng)
  var shelf = Shelf(job), held = List<Pick>()
  for pick in draw_picks(edit rng, 8) {
    lengths = lengths_of(job, job.lots[pick.lot].kind) else panic("both kinds have a usable length")
    is_free = shelf.longest_free(lengths) is some(longest)
      and Int(pick.lot) <= longest
      and (not pick.is_joined or shelf.can_join(pick.lot))
    expect is_free == can_serve(job, counts_of(job), held + [pick])
    if is_free {
      shelf.reserve(pick)
      held.push(pick)
    }
  }
}

test "what's lacking would do, and one cable less wouldn't" (seed: u32) {
  var rng = random.new(seed)
  (job, picks) = (draw_job(edit rng), draw_picks(edit rng, 6))
  var shelf = Shelf(job), counts = counts_of(job), lacking = List<Int>()
  for pick in picks { shelf.reserve(pick) }
  shelf.each_lack(job, (lot, count) => {
    counts[Int(lot)] += count
    lacking.push(Int(lot))
  })

  expect can_serve(job, counts, picks)
  for lot in lacking {
    var fewer = copy counts
    fewer[lot] -= 1
    expect not can_serve(job, fewer, picks)
  }
}

test "picks that need no more than others can be had in their place" (seed: u32) {
  var rng = random.new(seed)
  job = draw_job(edit rng)
  for _ in 0..20 {
    [picks, others, rest] = [2, 3, 2].map(most => draw_picks(edit rng, most)) else panic("three")
    if needs_no_more(job, picks, others) and can_serve(job, counts_of(job), others + rest) {
      expect can_serve(job, counts_of(job), picks + rest)
    }
  }
}
