// Counts the stocked cables that a draft needs. Which ones it gets is only settled at the end, so
// an early leg never holds the one cable that a later leg can't do without.
import ./job { Job, KindId, LotId }

// A need for one cable. A longer one will do too, unless passive adapters join it to others.
pub data Pick { lot: LotId, is_joined: Bool }

// The lots of one kind that are within its limit, which are neighbours in the job's list.
pub data Lengths { first: Int, last: Int }

pub fn lengths_of(job: Job, kind: KindId) -> Lengths? {
  Lengths {
    first: try job.lots.find_where(lot => lot.kind == kind),
    last: try job.lots.find_last_where(lot => lot.kind == kind and lot.length <= kind.limit),
  }
}

// A lot's count, less all the picks of it, and less the joined ones. The first may be below 0, if
// longer cables make up for that.
data Left { after_all: Int, after_joined: Int }

pub type Shelf {
  left: SideTable<LotId, Left>,
  // Whether to go on as if more cables of the listed lengths could be had.
  pub can_order: Bool = false,
}

pub fn Shelf.new(job: Job) -> Shelf {
  Shelf {
    left: SideTable.filled_by(job.lots, lot => Left {
      after_all: lot.count,
      after_joined: lot.count,
    }),
  }
}

fn Shelf.add(edit self, pick: Pick, count: Int) {
  @left[pick.lot].after_all += count
  if pick.is_joined { @left[pick.lot].after_joined += count }
}

pub fn Shelf.reserve(edit self, pick: Pick) { @add(pick, -1) }

pub fn Shelf.release(edit self, pick: Pick) { @add(pick, 1) }

// Returns the index of the longest lot that could be picked. So could any shorter one, unjoined.
pub fn Shelf.longest_free(self, lengths: Lengths) -> Int? {
  if @can_order { return lengths.last }
  var longest: Int? = none, owed = 0
  for lot in lengths.first..=lengths.last {
    spare = @left.items[lot].after_all - owed
    if spare > 0 { longest = lot }
    owed = max(-spare, 0)
  }

  longest
}

// Whether a lot that's free could also be picked for a joined cable.
pub fn Shelf.can_join(self, lot: LotId) -> Bool { @can_order or @left[lot].after_joined > 0 }

// Visits the fewest cables that the crate would have to gain for all the picks, longest first.
pub fn Shelf.each_lack(self, job: Job, visit: fn(LotId, Int)) {
  var longer: i128 = 0
  for index, lot in reverse job.lots {
    if job.lots.get(index + 1)?.kind != lot.kind { longer = 0 }
    if lot.length > lot.kind.limit { continue }
    left = @left.items[index]
    longer += left.after_all
    lack = max(Int(max(-longer, 0)), -left.after_joined)
    longer += lack
    if lack > 0 { visit(LotId(index), lack) }
  }
}

pub fn Shelf.lack_count(self, job: Job) -> Int {
  var total = 0
  @each_lack(job, (_, count) => { total += count })
  total
}

pub fn Shelf.lack_count_with(self, job: Job, picks: [Pick]) -> Int {
  var after = copy self
  for pick in picks { after.reserve(pick) }
  after.lack_count(job)
}

// Whether the first picks could always be had in place of the second.
pub fn needs_no_more(job: Job, picks: [Pick], others: [Pick]) -> Bool {
  picks.all(pick => {
    count_from(job, picks, pick.lot) <= count_from(job, others, pick.lot)
      and (not pick.is_joined
        or picks.count(each => each == pick) <= others.count(each => each == pick))
  })
}

// Counts the picks of this lot, and of longer ones of its kind.
fn count_from(job: Job, picks: [Pick], lot: LotId) -> Int {
  picks.count(pick => pick.lot >= lot and pick.lot.kind == lot.kind)
}
