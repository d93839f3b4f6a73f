// glazing JOB --cell FOLDER [--book FILE [--again PANE]...] [--late PANE]...
// glazing JOB --status [--book FILE] [--late PANE]...
//
// Orders a job's lifts, has the crew weigh each pane, and prints the order.
import cli
import exec
import grants
import io
import reopen
import system
import ./book { Book }
import ./book_checks { first_overload, has_too_heavy, is_kept_in }
import ./book_file
import ./crew { Crew }
import ./ending
import ./failure { Failure, Problem, bad_book, bad_input, unfinished, unsafe_job }
import ./follower { Follower, Relays }
import ./job { Job }
import ./lifts { Lift }
import ./load_cell { LoadCell, Session }
import ./order
import ./plan { plan_lifts }
import ./receiver { find_obstacle }
import ./relay
import ./report { format_lifts, format_status }
import ./status { survey }
import ./watch
import ./weighing

// Every request, tare and reading goes through the function that is proved to keep them in order.
// A relay only passes on that function's calls.
claim never uses Crew.ask except [weighing.weigh_once]
claim never uses LoadCell.tare except [weighing.weigh_once, relay.serve]
claim never uses LoadCell.read except [weighing.weigh_once, relay.serve]

// A pane is only weighed as part of a plan, which is proved to check the job first.
claim never uses weighing.weigh except [plan_lifts]
claim never uses weighing.weigh_once except [weighing.weigh]

// No file is written but the book. Only a plan saves a weighing in it. The only program that may be
// started is a relay, which is claimed to write none.
claim never uses files except [
  files.read,
  book_file.open_book,
  book_file.save_weighing,
  book_file.remove_entries,
  exec.start,
]

claim never uses book_file.save_weighing except [plan_lifts]

// Standard output gets only the lift order, the status or the help, or in a relay its answers.
claim never uses Stdout except [run, show_status, cli.read, cli.report, relay.serve]

// Orders the lifts of glass panes, weighing each on the crane's load cell.
data Options {
  job: cli.File,      // the job, in JSON
  folder: cli.File?,  // the folder of the load cell's radio receiver
  book: cli.File?,    // the weighings that are kept between runs, in JSON
  again: List<Text>,  // remove this pane from the book, and weigh it again
  late: List<Text>,   // move this pane back in the lift order, for this run
  status: Bool,       // list how far the weighing has got, in place of --cell
  relay: Bool,        // only for a run's own use, to reach a cell that has moved
}
  where status or folder is not none, "--cell is needed",
    not status or folder is none, "--status can't be used with --cell",
    not status or again.is_empty(), "--status can't be used with --again",
    again.is_empty() or book is not none, "--again needs --book",
    not relay or (not status and book is none), "--relay is only for a run's own use"

Options is cli.Cli {
  job as "JOB",
  folder as "--cell FOLDER",
  book as "--book FILE",
  again as "--again PANE",
  late as "--late PANE"
}

fn read_job(file: cli.File) -> Job {
  claim if succeeds {
    any io.read(path, _) returned source {
      path == file.path() and Job.parse(source) returns job and identical(job, result)
    }
  }

  source = io.read(file.path()) catch e { fail bad_input("{e}") }
  Job.parse(source) catch e { fail bad_input("{file}: {e}") }
}

// Whether something other than a plain file is there, such as a pipe.
fn is_special_file(file: cli.File) -> Bool {
  found = io.stat(file.path()) catch e { fail bad_input("{e}") }
  found is some(stat) and stat.kind != :file
}

// The engineer may have changed the job while the crew was weighing.
fn check_job_again(file: cli.File, job: Job) {
  claim if fails { fails Failure { problem: :unfinished, .. } }
  claim if succeeds {
    io.stat(file.path()) returned none or any io.read(path, _) returned source {
      path == file.path() and Job.parse(source) returns current and current == job
    }
  }

  is_same = {
    found = io.stat(file.path()) else return
    found.kind is :file and Job.parse(io.read(file.path())) == job
  } catch e {
    fail unfinished("the job {file} changed during this run, and can't be used now: {e}")
  }

  if not is_same {
    fail unfinished("the job {file} changed during this run, so run it again")
  }
}

// A folder that can't be read would otherwise only show once the crew had hung the first rigging.
fn check_folder(session: Session, folder: cli.File) {
  found = io.stat(folder.path()) catch e { fail bad_input("{e}") }
  if found?.kind != :folder { fail bad_input("{folder}: no such folder") }

  // A crash of the library says nothing about the folder, and mustn't end the run.
  obstacle = find_obstacle(session, folder.path()) else return
  if obstacle is not :no_library {
    fail bad_input("{folder}: {obstacle.message}. {obstacle.remedy}")
  }
}

fn check_names(option: Str, names: [Text], job: Job) {
  for name in names {
    if not job.panes.any(pane => pane.name == name) {
      fail bad_input("{option} {name}: the job has no such pane")
    }
  }
}

// Returns the book's entries, but for those of the panes that are to be weighed again.
fn prepare_book(file: cli.File, again: [Text]) -> Book {
  claim if succeeds {
    every name in again { not result.entries.has(name) }
  }

  var kept = book_file.open_book(file.path()) catch e { fail bad_book(file, "{e}") }
  if again.is_empty() { return kept }

  book_file.remove_entries(file.path(), again) catch e {
    fail unfinished("the book may still hold {again.join(", ")}: {e}")
  }

  kept.forget(again)
  kept
}

// While this run waited for the crew, another may have saved an overload.
fn check_book_again(file: cli.File, job: Job, planned: [Lift]) -> Book {
  proved require is_permutation(planned.map(lift => lift.pane), job.panes)

  claim never (fails Failure { problem: :bad_input, .. })
  claim if succeeds {
    book_file.read_book(file.path()) returned result and not has_too_heavy(result, job, job.panes)
  }

  book = book_file.read_book(file.path()) catch e {
    fail unfinished("the book {file} can no longer be read: {e}")
  }

  if first_overload(job, planned.map(lift => lift.pane), book) is some(overload) {
    fail unsafe_job("{overload}")
  }

  book
}

// Another run may also have removed a weight that this one uses.
fn check_still_kept(book: Book, job: Job, planned: [Lift]) {
  claim if fails { fails Failure { problem: :unfinished, .. } }
  claim succeeds == every lift in planned { is_kept_in(book, lift, job.cell_range) }

  if planned.first_where(lift => not is_kept_in(book, lift, job.cell_range)) is some(lift) {
    fail unfinished(
      "pane {lift.pane.name}'s entry in the book changed during this run, so run it again"
    )
  }
}

fn run(options: Options, folder: cli.File) {
  // The library checks the gross load, which only it can see, against the job's range.
  claim before LoadCell.open(_, range) { last read_job returned job and range == job.cell_range }

  // The plan saves its weighings in the book that was named.
  claim before plan_lifts(_, _, book_path, _, _) { book_path == options.book?.path() }

  // The late panes are just those that were named, as they are for a status.
  claim before plan_lifts(_, _, _, _, late) { late == options.late }

  // Nothing is checked on paper, or weighed, until the panes to weigh again are out of the book.
  claim before plan_lifts(_, _, _, kept, _) {
    every name in options.again { not kept.entries.has(name) }
      and (options.again.is_empty() or book_file.remove_entries(_, options.again) returned _)
  }

  // Once anything may have been written in the book, the exit code isn't 2.
  claim if fails Failure { problem: :bad_input, .. } {
    book_file.open_book never returned _ and book_file.change_book never called
  }

  // Nothing is printed but the lifts that were planned for the job that was read.
  claim never uses Stdout except [io.write_stdout]
  claim before plan_lifts(job, _, _, _, _) {
    last read_job(options.job) returned read and identical(job, read)
  }

  claim before io.write_stdout(text) {
    io.write_stdout never called
      and last plan_lifts returned planned
      and text == format_lifts(planned).bytes
  }

  // Unless it came from a pipe, that job's file was checked against it after the last prompt.
  claim before io.write_stdout(_) {
    is_special_file(options.job) returned true or after plan_lifts(job, _, _, _, _) returned _ {
      any check_job_again(file, checked) returned _ {
        file == options.job and identical(checked, job)
      }
    }
  }

  // With a book, each of those lifts was found in it after the last prompt, and no overload was.
  claim before io.write_stdout(_) {
    options.book is none or after plan_lifts(job, _, _, _, _) returned planned {
      last check_book_again returned book
        and not has_too_heavy(book, job, job.panes)
        and every lift in planned { is_kept_in(book, lift, job.cell_range) }
    }
  }

  claim succeeds == (io.write_stdout returned _)
  claim if io.write_stdout failed _ { fails Failure { problem: :unfinished, .. } }

  // A pipe can't be read twice, and opening one again could wait forever.
  can_read_job_again = not is_special_file(options.job)
  job = read_job(options.job)
  session =
    reopen.after_crash(() => { Session.open(grants.readable(folder.path()), job.cell_range) })

  check_folder(session, folder)
  check_names("--again", options.again, job)
  check_names("--late", options.late, job)
  kept = if options.book is some(file) { prepare_book(file, options.again) } else { Book.empty() }

  planned = with Crew = crew.Terminal {},
      Relays = follower.Slot {},
      LoadCell = Follower { folder: folder.path() } {
    plan_lifts(job, session, options.book?.path(), kept, options.late) catch e {
      fail match e {
        order.Deadlock(_) | lifts.Overload(_) | ending.AboveRange(_) => unsafe_job("{e}")
        ending.Stopped(_) | book_file.NotSaved(_) | watch.Unreadable(_) => unfinished("{e}")
      }
    }
  }

  latest = if options.book is some(file) { check_book_again(file, job, planned) } else { none }
  if can_read_job_again { check_job_again(options.job, job) }
  if latest is some(book) { check_still_kept(book, job, planned) }

  io.write_stdout(format_lifts(planned)) catch e {
    fail unfinished("the lift order wasn't printed in full: {e}")
  }
}

// Returns the exit code.
fn show_status(options: Options) -> u8 {
  claim never uses Crew
  claim never uses LoadCell
  claim never uses files except [files.read]
  claim never uses Stdout except [io.write_stdout]

  claim before survey(job, _, late) {
    late == options.late and last read_job(options.job) returned read and identical(job, read)
  }

  claim before io.write_stdout(text) {
    last survey returned statuses and text == format_status(statuses).bytes
  }

  claim succeeds == (io.write_stdout returned _)
  claim if io.write_stdout failed _ { fails Failure { problem: :unfinished, .. } }
  claim if succeeds {
    last survey returned statuses
      and result == if statuses.any(status => status.progress == :too_heavy) { 1 } else { 0 }
  }

  job = read_job(options.job)
  check_names("--late", options.late, job)
  kept = if options.book is some(file) {
    book_file.read_book(file.path()) catch e { fail bad_book(file, "{e}") }
  } else {
    Book.empty()
  }

  statuses = survey(job, kept, options.late) catch e { fail unsafe_job("{e}") }

  io.write_stdout(format_status(statuses)) catch e {
    fail unfinished("the status wasn't printed in full: {e}")
  }

  if statuses.any(status => status.progress is :too_heavy) {
    Problem.unsafe_job.exit_code
  } else {
    0
  }
}

spec fn is_relay() -> Bool { last cli.read<Options> returned options and options.relay }

fn main() -> u8 {
  // Only --relay makes this a relay, and nothing but this function serves as one.
  claim before relay.serve(_) { is_relay() }
  claim relay.serve.calls.size <= 1

  // Once any other command line is accepted, 0 means that the whole order or status was printed.
  // Only a status is printed with any other code.
  claim cli.read<Options> failed _
    or (is_relay() and relay.serve called)
    or (result == 0) == (io.write_stdout returned _ and show_status never returned 1)
  claim if io.write_stdout failed _ { result == 3 }

  options = cli.read<Options>("glazing") catch e { return cli.report(e) }
  {
    folder = options.folder else return show_status(options)
    if options.relay {
      relay.serve(folder.path()) catch e { fail unfinished("{e}") }
    } else {
      run(options, folder)
    }

    0
  } catch e {
    io.report(e.problem.exit_code, "glazing: {system.unquoted_line(e.message)}")
  }
}
