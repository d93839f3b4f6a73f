// The command line. The comments on Options are its --help.
import cli
import ./failure { bad_input }
import ./job { Job }

// Orders the lifts of glass panes, weighing each on the crane's load cell.
pub data Options {
  job: cli.File,      // the job, in JSON
  folder: cli.File?,  // the folder of the load cell's radio receiver
  book: cli.File?,    // the weighings that are kept between runs, in JSON
  again: List<Text>,  // remove this pane from the book, and weigh it again
  late: List<Text>,   // move this pane back in the lift order, for this run
  status: Bool,       // list how far the weighing has got, in place of --cell
  relay: Bool,        // only for a run's own use, to reach a cell that has moved
}
  where status or folder is not none, "--cell is needed",
    not status or folder is none, "--status can't be used with --cell",
    not status or again.is_empty(), "--status can't be used with --again",
    again.is_empty() or book is not none, "--again needs --book",
    not relay or (not status and book is none), "--relay is only for a run's own use"

pub Options is cli.Cli {
  job as "JOB",
  folder as "--cell FOLDER",
  book as "--book FILE",
  again as "--again PANE",
  late as "--late PANE"
}

// Refuses a pane that --again or --late names, if the job doesn't have it.
pub fn Options.check_panes(self, job: Job) {
  check_names("--again", @again, job)
  check_names("--late", @late, job)
}

fn check_names(option: Str, names: [Text], job: Job) {
  for name in names {
    if not job.panes.any(pane => pane.name == name) {
      fail bad_input("{option} {name}: the job has no such pane")
    }
  }
}
