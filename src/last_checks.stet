// Checks that an order hasn't gone out of date while the crew was weighing.
import cli
import ./book { Book }
import ./book_checks { first_overload, has_too_heavy, is_kept_in }
import ./book_file
import ./failure { Failure, unfinished, unsafe_job }
import ./job { Job }
import ./job_file { check_job_again }
import ./lifts { Lift }

// `job_file` is none if it can't be read again.
//
// The first check to fail ends the run, so they're in order of rank. An overload matters most, and
// exits with 1 even if the job has changed. A changed job comes next, since it may be the reason
// that an entry has changed.
pub fn check_up_to_date(job: Job, planned: [Lift], job_file: cli.File?, book: cli.File?) {
  proved require is_permutation(planned.map(lift => lift.pane), job.panes)

  claim never (fails Failure { problem: :bad_input, .. })

  latest = if book is some(file) { check_book_again(file, job, planned) } else { none }
  if job_file is some(file) { check_job_again(file, job) }
  if latest is some(entries) { check_still_kept(entries, job, planned) }
}

// While this run waited for the crew, another may have saved an overload.
fn check_book_again(file: cli.File, job: Job, planned: [Lift]) -> Book {
  proved require is_permutation(planned.map(lift => lift.pane), job.panes)

  claim never (fails Failure { problem: :bad_input, .. })
  claim if succeeds {
    book_file.read_book(file.path()) returned result and not has_too_heavy(result, job, job.panes)
  }

  book = book_file.read_book(file.path()) catch e {
    fail unfinished("the book {file} can no longer be read: {e}")
  }

  if first_overload(job, planned.map(lift => lift.pane), book) is some(overload) {
    fail unsafe_job("{overload}")
  }

  book
}

// Another run may also have removed a weight that this one uses.
fn check_still_kept(book: Book, job: Job, planned: [Lift]) {
  claim if fails { fails Failure { problem: :unfinished, .. } }
  claim succeeds == every lift in planned { is_kept_in(book, lift, job.cell_range) }

  if planned.first_where(lift => not is_kept_in(book, lift, job.cell_range)) is some(lift) {
    fail unfinished(
      "pane {lift.pane.name}'s entry in the book changed during this run, so run it again"
    )
  }
}
