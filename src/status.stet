// The --status command, which says how far the weighing has got, without the crew or the cell.
import io
import ./book { Book }
import ./book_checks { Progress, overload_of, progress_in }
import ./book_file
import ./crew { Crew }
import ./failure { Failure, Problem, bad_book, unfinished, unsafe_job }
import ./job { Job }
import ./job_file { read_job }
import ./lifts { check_on_paper, passes_on_paper }
import ./load_cell { LoadCell }
import ./options { Options }
import ./order { sequence }
import ./pane { Pane }

data PaneStatus { pane: Pane, progress: Progress }

// Returns the exit code.
pub fn show_status(options: Options) -> u8 {
  claim never uses Crew
  claim never uses LoadCell
  claim never uses files except [files.read]
  claim never uses Stdout except [io.write_stdout]

  claim before survey(job, _, late) {
    late == options.late and last read_job(options.job) returned read and identical(job, read)
  }

  claim before io.write_stdout(text) {
    last survey returned statuses and text == format_status(statuses).bytes
  }

  claim succeeds == (io.write_stdout returned _)
  claim if io.write_stdout failed _ { fails Failure { problem: :unfinished, .. } }
  claim if succeeds {
    last survey returned statuses
      and result == if statuses.any(status => status.progress == :too_heavy) { 1 } else { 0 }
  }

  job = read_job(options.job)
  options.check_panes(job)
  kept = if options.book is some(file) {
    book_file.read_book(file.path()) catch e { fail bad_book(file, "{e}") }
  } else {
    Book.empty()
  }

  statuses = survey(job, kept, options.late) catch e { fail unsafe_job("{e}") }

  io.write_stdout(format_status(statuses)) catch e {
    fail unfinished("the status wasn't printed in full: {e}")
  }

  if statuses.any(status => status.progress is :too_heavy) {
    Problem.unsafe_job.exit_code
  } else {
    0
  }
}

// Returns the panes in lift order.
fn survey(job: Job, book: Book, late: [Text]) -> List<PaneStatus> {
  claim succeeds == passes_on_paper(job)
  claim if succeeds {
    result.map(status => status.pane) == sequence(job.panes, late)
  }

  claim if succeeds {
    every status in result { status.progress == progress_in(book, job, status.pane) }
  }

  check_on_paper(job, late).map(pane => PaneStatus { pane, progress: progress_of(job, pane, book) })
}

fn progress_of(job: Job, pane: Pane, book: Book) -> Progress {
  if book.weighing_of(pane, job.cell_range) is none { return :to_weigh }
  if overload_of(job, pane, book) is none { :weighed } else { :too_heavy }
}

fn format_status(statuses: [PaneStatus]) -> Text {
  var text = ""
  for at, status in statuses {
    pane = status.pane
    text.add("{at + 1}. {pane.name} for {pane.opening.name}: {status.progress.words}\n")
  }

  text
}
