// Says how far the weighing has got, without the crew or the cell.
import ./book { Book }
import ./book_checks { Progress, overload_of, progress_in }
import ./job { Job }
import ./lifts { check_on_paper, passes_on_paper }
import ./order { sequence }
import ./pane { Pane }

pub data PaneStatus { pane: Pane, progress: Progress }

// Returns the panes in lift order.
pub fn survey(job: Job, book: Book, late: [Text]) -> List<PaneStatus> {
  claim succeeds == passes_on_paper(job)
  claim if succeeds {
    result.map(status => status.pane) == sequence(job.panes, late)
  }

  claim if succeeds {
    every status in result { status.progress == progress_in(book, job, status.pane) }
  }

  check_on_paper(job, late).map(pane => PaneStatus { pane, progress: progress_of(job, pane, book) })
}

fn progress_of(job: Job, pane: Pane, book: Book) -> Progress {
  if book.weighing_of(pane, job.cell_range) is none { return :to_weigh }
  if overload_of(job, pane, book) is none { :weighed } else { :too_heavy }
}
