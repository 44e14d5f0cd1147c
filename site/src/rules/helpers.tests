import ../sample
import ./building { Spot }
import ./job { Job, Pasted }
import ./lists { Lists, read_lists }
import ./review { reconcile }
import ./tally { Tally }

// Drop 1 has floors 1 and 2, and drops 2 to 5 have floors 1 to 4.
pub fn small_job(order: Str, log: Str) -> Pasted {
  Pasted { name: "Mill", plan: "1-2: Acme 1-3, Bolt 4-5\n3-4: Cove 2-5", order, log }
}

pub fn small_lists(order: Str, log: Str) -> Lists { read_lists(Job(small_job(order, log))) }

pub const quay_house = "Floors 1-4: Acme 1-6, Stairs 7, Bolt 8-12\nDrops 1-4: columns 1-12"

pub fn lists_of(plan: Str, order: Str, log: Str) -> Lists {
  read_lists(Job(Pasted { plan, order, log }))
}

// Counts two lists, with no adjustments.
pub fn tally_of(plan: Str, order: Str, log: Str = "") -> Tally {
  job = Job(Pasted { plan, order, log })
  reconcile(read_lists(job), job.adjustments).tally
}

pub fn marlowe_tally(order: Str, log: Str = "") -> Tally {
  tally_of(sample.marlowe_house.plan, order, log: log)
}

// Writes each spot as its column and then its floor, so 24 is column 2, floor 4.
pub fn codes(spots: [Spot]) -> List<Int> {
  spots.map(spot => spot.column * 10 + spot.floor).sorted()
}
