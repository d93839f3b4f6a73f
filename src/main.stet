// glazing JOB --cell FOLDER [--book FILE [--again PANE]...] [--late PANE]...
// glazing JOB --status [--book FILE] [--late PANE]...
//
// Orders a job's lifts, has the crew weigh each pane, and prints the order.
import cli
import exec
import io
import system
import ./book_file
import ./crew { Crew }
import ./failure { unfinished }
import ./load_cell { LoadCell }
import ./options { Options }
import ./plan { plan_lifts }
import ./relay
import ./run { run }
import ./status { show_status }
import ./weighing

// Every request, tare and reading goes through the function that is proved to keep them in order.
// A relay only passes on that function's calls.
claim never uses Crew.ask except [weighing.weigh_once]
claim never uses LoadCell.tare except [weighing.weigh_once, relay.serve]
claim never uses LoadCell.read except [weighing.weigh_once, relay.serve]

// A pane is only weighed as part of a plan, which is proved to check the job first.
claim never uses weighing.weigh except [plan_lifts]
claim never uses weighing.weigh_once except [weighing.weigh]

// No file is written but the book. Only a plan saves a weighing in it. The only program that may be
// started is a relay, which is claimed to write none.
claim never uses files except [
  files.read,
  book_file.open_book,
  book_file.save_weighing,
  book_file.remove_entries,
  exec.start,
]

claim never uses book_file.save_weighing except [plan_lifts]

// Standard output gets only the lift order, the status or the help, or in a relay its answers.
claim never uses Stdout except [run, show_status, cli.read, cli.report, relay.serve]

spec fn is_relay() -> Bool { last cli.read<Options> returned options and options.relay }

fn main() -> u8 {
  // Only --relay makes this a relay, and nothing but this function serves as one.
  claim before relay.serve(_) { is_relay() }
  claim relay.serve.calls.size <= 1

  // Once any other command line is accepted, 0 means that the whole order or status was printed.
  // Only a status is printed with any other code.
  claim cli.read<Options> failed _
    or (is_relay() and relay.serve called)
    or (result == 0) == (io.write_stdout returned _ and show_status never returned 1)
  claim if io.write_stdout failed _ { result == 3 }

  options = cli.read<Options>("glazing") catch e { return cli.report(e) }
  {
    folder = options.folder else return show_status(options)
    if options.relay {
      relay.serve(folder.path()) catch e { fail unfinished("{e}") }
    } else {
      run(options, folder)
    }

    0
  } catch e {
    io.report(e.problem.exit_code, "glazing: {system.unquoted_line(e.message)}")
  }
}
