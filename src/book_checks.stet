// Judges a book's entries against a job as it now stands.
import ./book { Book }
import ./job { Job }
import ./lifts { Lift, Overload, can_carry, check_measured, is_from }
import ./pane { Pane, Weighing }
import ./units { Kg, PositiveWeight }

pub table Progress | words: Str {
  weighed          | "weighed"
  too_heavy        | "too heavy"
  to_weigh         | "to weigh"
}

spec fn is_too_heavy(job: Job, pane: Pane, kept: Weighing) -> Bool {
  not can_carry(job, pane, kept.weight, max(pane.rigging, kept.tare))
    or kept.tare + kept.weight >= job.cell_range + 0.2
}

pub spec fn progress_in(book: Book, job: Job, pane: Pane) -> Progress {
  weighing = book.weighing_of(pane, job.cell_range) else return :to_weigh
  if is_too_heavy(job, pane, weighing) { :too_heavy } else { :weighed }
}

pub spec fn has_too_heavy(book: Book, job: Job, panes: [Pane]) -> Bool {
  any pane in panes { progress_in(book, job, pane) == :too_heavy }
}

// A tare and a weight are each rounded up, so their sum can be this far over a range that the gross
// load was within.
const rounding_allowance: Kg = 0.1

// Returns why the pane's entry is too heavy, or none if it isn't or doesn't count.
pub fn overload_of(job: Job, pane: Pane, book: Book) -> Overload? {
  claim (result is not none) == (progress_in(book, job, pane) == :too_heavy)

  weighing = try book.weighing_of(pane, job.cell_range)
  _ = check_measured(job, pane, weighing) catch overload { return overload }

  // The library only compared the gross load with the range that the job had then.
  load = weighing.tare + weighing.weight
  if load <= job.cell_range + rounding_allowance { return none }
  Overload { pane: pane.name, basis: :measured, load, limit: :cell_range(job.cell_range) }
}

// `panes` are in lift order, which decides which of several overloads the crew hears of.
pub fn first_overload(job: Job, panes: [Pane], book: Book) -> Overload? {
  claim (result is not none) == has_too_heavy(book, job, panes)

  for pane in panes {
    if overload_of(job, pane, book) is some(overload) { return overload }
  }

  none
}

// Whether the book has the weighing that this lift was worked out from.
pub fn is_kept_in(book: Book, lift: Lift, range: PositiveWeight) -> Bool {
  claim result == (book.weighing_of(lift.pane, range) is some(weighing) and is_from(lift, weighing))

  weighing = book.weighing_of(lift.pane, range) else return false
  lift.weight == weighing.weight and lift.rigging == max(lift.pane.rigging, weighing.tare)
}
