// Turns a job into lifts that have been ordered, weighed, saved and checked against the chart.
import ./book { Book }
import ./book_checks { first_overload, has_too_heavy, progress_in }
import ./book_file { save_weighing }
import ./crew { Crew }
import ./ending { AboveRange, Trouble, end_with_heavy_pane, end_with_trouble }
import ./job { Job }
import ./lifts {
  Lift, Overload, can_carry, check_measured, check_on_paper, is_from, is_within_chart,
  passes_on_paper,
}
import ./load_cell { LoadCell, Session }
import ./order { holds_up_no_free_pane, keeps_access, sequence }
import ./pane { Pane, Weighing }
import ./watch { Watch }
import ./weighing { weigh }

spec fn keeps_margin(lift: Lift, weighing: Weighing) -> Bool {
  0 <= lift.margin() <= lift.capacity - (weighing.tare + weighing.weight)
}

// `kept` is what the book held as the run began.
pub fn plan_lifts(
  job: Job,
  session: Session,
  book_path: Path? = none,
  kept: Book = Book.empty(),
  late: [Text] = [],
) -> List<Lift> {
  claim if succeeds { result.map(lift => lift.pane) == sequence(job.panes, late) }
  claim if succeeds { is_permutation(result.map(lift => lift.pane), job.panes) }
  claim if succeeds { keeps_access(result.map(lift => lift.pane)) }
  claim if succeeds { holds_up_no_free_pane(result.map(lift => lift.pane), late) }

  // No pane that has been set is in the way of a later lift.
  claim if succeeds {
    every later in 0..result.size {
      every first in 0..later {
        not result[first].pane.blocks.has(result[later].pane.opening.name)
      }
    }
  }

  claim if succeeds {
    every lift in result { is_within_chart(job, lift) }
  }

  // A lift's weight and its rigging come from the same weighing of its pane, whether that was kept
  // or is new.
  claim if succeeds {
    every lift in result {
      if kept.weighing_of(lift.pane, job.cell_range) is some(weighing) {
        is_from(lift, weighing)
      } else {
        any weigh(_, _, pane, _) returned weighing { pane == lift.pane and is_from(lift, weighing) }
      }
    }
  }

  // No margin is more than the load on the hook leaves, and so no load was over the capacity.
  claim if succeeds {
    every lift in result {
      if kept.weighing_of(lift.pane, job.cell_range) is some(weighing) {
        keeps_margin(lift, weighing)
      } else {
        any weigh(_, _, pane, _) returned weighing {
          pane == lift.pane and keeps_margin(lift, weighing)
        }
      }
    }
  }

  // Each tare and reading is checked against this job's own range.
  claim before weigh(_, range, _, _) { range == job.cell_range }
  claim before LoadCell.tare(_, range) { range == job.cell_range }
  claim before LoadCell.read(_, range) { range == job.cell_range }

  // A job that fails on paper is refused before the crew hooks anything.
  claim before weigh(_, _, _, _) { passes_on_paper(job) }

  // So is one with a kept weighing that's too heavy for it as it now stands.
  claim before weigh(_, _, _, _) { not has_too_heavy(kept, job, job.panes) }
  claim if has_too_heavy(kept, job, job.panes) { fails }

  // Every attempt watches this book for an overload of this job, and none is ever written over.
  claim before weigh(_, _, _, watch) {
    watch?.path == book_path
      and if watch is some(watched) {
        identical(watched.job, job) and is_permutation(watched.panes, job.panes)
      }
  }

  claim before Book.record(book, pane, _) { progress_in(book, job, pane) != :too_heavy }

  // No weight is lost and taken again.
  claim before weigh(_, _, pane, _) { kept.weighing_of(pane, job.cell_range) is none }
  claim if succeeds {
    weigh.calls.size == result.count(lift => kept.weighing_of(lift.pane, job.cell_range) is none)
  }

  // With a book, every weighing is saved in it before the next begins or the plan ends.
  claim before weigh(_, _, _, _) {
    after weigh(_, _, pane, _) returned weighing {
      book_path is none or save_weighing(_, _, pane, weighing) returned _
    }
  }

  claim after weigh(_, _, pane, _) returned weighing {
    book_path is none or save_weighing(_, _, pane, weighing) called
  }

  claim if fails book_file.NotSaved(_) { save_weighing failed _ }
  claim after save_weighing(_, _, _, _) failed _ {
    fails book_file.NotSaved or (fails Overload and Watch.find_overload returned some(_))
  }

  // An overload that a save finds ends the plan.
  claim if succeeds {
    every save_weighing(_, _, _, _) returned found { not has_too_heavy(found, job, job.panes) }
  }

  // Nothing else is saved.
  claim before save_weighing(path, _, pane, weighing) {
    path == book_path and last weigh(pane: pane) returned weighing
  }

  // Any other job is planned, unless the crew stops, a save fails, or a load is too much for the
  // cell or crane, whichever run weighed it.
  claim if fails and passes_on_paper(job) and not has_too_heavy(kept, job, job.panes) {
    weigh failed _
      or save_weighing failed _
      or (last save_weighing returned found and has_too_heavy(found, job, job.panes))
      or (last weigh(_, _, weighed, _) returned weighing
        and job.panes.has(weighed)
        and not can_carry(job, weighed, weighing.weight, max(weighed.rigging, weighing.tare)))
  }

  panes = check_on_paper(job, late)
  if first_overload(job, panes, kept) is some(overload) { fail overload }
  if book_path is not none {
    Crew.tell("{count_left(job, panes, kept).with_noun("pane")} left to weigh.")
  }

  watch = book_path.map(path => Watch { path, job, panes })
  var planned = List<Lift>()
  for at, pane in panes {
    invariant planned.map(lift => lift.pane) == panes[..at]

    planned.push(match kept.weighing_of(pane, job.cell_range) {
      some(weighing) => check_measured(job, pane, weighing)
      none => weigh_and_save(job, session, pane, watch)
    })
  }

  planned
}

fn count_left(job: Job, panes: [Pane], book: Book) -> Int {
  claim result == panes.count(pane => progress_in(book, job, pane) == :to_weigh)

  panes.count(pane => book.weighing_of(pane, job.cell_range) is none)
}

// A weighing is saved before it's checked, so that the book keeps even one that's too heavy.
fn weigh_and_save(job: Job, session: Session, pane: Pane, watch: Watch?) -> Lift {
  weighing = weigh(session, job.cell_range, pane, watch) catch AboveRange(above) {
    end_with_trouble(watch, pane.name, :above_range(above))
  }

  trouble = if watch is some(watched) { save(watched, pane, weighing) } else { none }
  lift = check_measured(job, pane, weighing) catch overload {
    end_with_heavy_pane(watch, overload, trouble)
  }

  if trouble is some(found) { end_with_trouble(watch, pane.name, found) }
  lift
}

// Returns none if the weighing was saved, in a book that had no overload.
fn save(watch: Watch, pane: Pane, weighing: Weighing) -> Trouble? {
  found = save_weighing(watch.path, watch.job, pane, weighing) catch e { return :not_saved(e) }
  :overload_in_book(try first_overload(watch.job, watch.panes, found))
}
