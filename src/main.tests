// These tests, and those in scenes/, run the real main on a simulated machine, with the cell's
// readings set beforehand. This file has the tests of the command line.
import server/scenarios { CommandResult, run_command }
import ./examples { job_text }

pub const arguments = "job.json --cell testdata/steady"
pub const book_arguments = "job.json --cell testdata/steady --book book.json"
pub const status_arguments = "job.json --status --book book.json"

pub fn on_site(text: Str, steps: fn()) {
  scenarios.run(
    main,
    autostart: false,
    files: [("job.json", text), ("testdata/steady/load", "")],
    () => steps(),
  )
}

test "a mistake in the command, or a missing job or receiver, is refused" with scenarios {
  scenarios.run(main, autostart: false, files: [("job.json", job_text())], () => {
    expect run_command("other.json --cell radio")
      == CommandResult { exit_code: 2, stderr: "glazing: \"other.json\": no such file or folder\n" }
    expect run_command("job.json --cell radio")
      == CommandResult { exit_code: 2, stderr: "glazing: radio: no such folder\n" }
    expect run_command("job.json --cell job.json")
      == CommandResult { exit_code: 2, stderr: "glazing: job.json: no such folder\n" }
    expect run_command("job.json")
      == CommandResult { exit_code: 2, stderr: "glazing: --cell is needed (see --help)\n" }
  })
}

test "options that don't go together are refused" with scenarios {
  (command, message) = each(
    ("job.json --book book.json", "--cell is needed"),
    ("{arguments} --status", "--status can't be used with --cell"),
    ("{status_arguments} --again P2", "--status can't be used with --again"),
    ("{arguments} --again P2", "--again needs --book"),
    ("{book_arguments} --relay", "--relay is only for a run's own use"),
  )
  on_site(job_text(), () => {
    expect run_command(command)
      == CommandResult { exit_code: 2, stderr: "glazing: {message} (see --help)\n" }
  })
}
