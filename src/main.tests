// These tests, and those in scenes/, run the real main on a simulated machine, with the cell's
// readings set beforehand. This file has the tests of the command line.
import server/scenarios { CommandResult, read_file, run_command, start_command }
import ./examples {
  book_text, entry_text, job_text, job_text_with, job_with_spare_opening, set_readings, set_tares,
}
import ./units { Kg }
import ./scenes/helpers { run_job, status_lines, tare_prompt, weigh_prompt, with_book }

pub const arguments = "job.json --cell testdata/steady"
pub const book_arguments = "job.json --cell testdata/steady --book book.json"
pub const status_arguments = "job.json --status --book book.json"

pub fn on_site(text: Str, steps: fn()) {
  scenarios.run(
    main,
    autostart: false,
    files: [("job.json", text), ("testdata/steady/load", "")],
    () => steps(),
  )
}

test "a whole job is weighed and printed" with scenarios {
  set_tares([60, 85, 85])
  set_readings([412.5, 478, 621])
  run_job(job_text(), "tare\nweigh\n".repeat(3), outcome => {
    expect outcome.exit_code == 0 and outcome.stderr.starts_with(tare_prompt + weigh_prompt)
    expect outcome.stdout.lines().map(line => line.words().get(1)) == ["Pane", "P3", "P2", "P1"]
  })
}

test "an order that can't be printed is an unfinished run" with scenarios {
  set_readings([412.5, 478, 621])
  on_site(job_text(), () => {
    process = start_command(arguments)
    process.close_output()
    process.type_text("tare\nweigh\n".repeat(3))
    expect process.wait_for_exit(10s) == 3
    expect process.stderr().lines().last()
      == "glazing: the lift order wasn't printed in full: \"standard output\": it's closed"
  })
}

test "only a step's own word moves the crew on" with scenarios {
  run_job(job_text(), "\nweigh\n Tare \r\ntare\nstopper\n STOP\nweigh\n", outcome => {
    expect outcome == CommandResult {
      exit_code: 3,
      stderr: tare_prompt.repeat(3)
        + weigh_prompt.repeat(3)
        + "glazing: stopped before pane P3 was weighed\n",
    }
  })
}

test "no order is printed if the replies end early" with scenarios {
  set_readings([410])
  run_job(job_text(), "tare\nweigh\n", outcome => {
    expect outcome.exit_code == 3 and outcome.stdout == ""
    expect outcome.stderr.ends_with("glazing: stopped before pane P2 was weighed\n")
  })
}

test "no order is printed if a pane measures too heavy" with scenarios {
  set_tares([60])
  set_readings([490.1])
  run_job(job_text(), "tare\nweigh\n", outcome => {
    expect outcome == CommandResult {
      exit_code: 1,
      stderr: tare_prompt
        + weigh_prompt
        + "glazing: pane P3's measured weight plus rigging is "
        + "550.1 kg, but the capacity at 10.817 m is 550.0 kg\n",
    }
  })
}

fn expect_refusal(text: Str, exit_code: u8, message: Str) {
  run_job(text, "", outcome => {
    expect outcome == CommandResult { exit_code, stderr: "glazing: {message}\n" }
  })
}

test "a ring of blocks is explained before any prompt" with scenarios {
  text = job_text_with(`60 }`, `60, "blocks": ["W2"] }`)
  expect_refusal(text, 1, "no order works, since these panes block each other: P2, P3")
}

test "a pane that blocks its own opening is explained before any prompt" with scenarios {
  expect_refusal(job_text_with(`["W3"]`, `["W2"]`), 1, "pane P2 blocks its own opening")
}

test "a block of an opening with no pane is explained before any prompt" with scenarios {
  text = job_with_spare_opening().replace(`["W3"]`, `["W4"]`)
  expect_refusal(text, 1, "pane P2 blocks opening W4, which no pane is for")
}

test "an opening past the chart is explained before any prompt" with scenarios {
  text = job_text_with(`"x_m": 9`, `"x_m": 19`)
  expect_refusal(text, 1, "pane P3 needs a reach of 19.925 m, which is past the load chart")
}

test "a pane that the cell can't weigh is explained before any prompt" with scenarios {
  (range, name, load) =
    each(("450.0", "P3", "470.0"), ("469.9", "P3", "470.0"), ("704.9", "P1", "705.0"))
  expect_refusal(
    job_text_with("2000", range),
    1,
    "pane {name}'s listed weight plus rigging is {load} kg, but the cell's range is {range} kg",
  )
}

test "a pane may be listed at exactly the cell's range" with scenarios {
  run_job(job_text_with("2000", "705"), "stop\n", outcome => {
    expect outcome == CommandResult {
      exit_code: 3,
      stderr: tare_prompt + "glazing: stopped before pane P3 was weighed\n",
    }
  })
}

test "a mistake in the job file is explained before any prompt" with scenarios {
  (original, changed, message) = each(
    (`["W3"]`, `["W4"]`, "pane P2 names opening W4, which isn't listed"),
    (`"name": "W2"`, `"name": "W1"`, "two openings are named W1"),
    (`"name": "P2"`, `"name": "P1"`, "two panes are named P1"),
    (`"opening": "W2"`, `"opening": "W1"`, "two panes are for opening W1"),
    (`"radius_m": 10`, `"radius_m": 6`, "the load chart has two rows for 6.000 m"),
    ("550", "900.1", "the load chart allows more at 14.000 m than at a shorter reach"),
  )
  expect_refusal(job_text_with(original, changed), 2, "job.json: {message}")
}

test "a mistake in the command, or a missing job or receiver, is refused" with scenarios {
  scenarios.run(main, autostart: false, files: [("job.json", job_text())], () => {
    expect run_command("other.json --cell radio")
      == CommandResult { exit_code: 2, stderr: "glazing: \"other.json\": no such file or folder\n" }
    expect run_command("job.json --cell radio")
      == CommandResult { exit_code: 2, stderr: "glazing: radio: no such folder\n" }
    expect run_command("job.json --cell job.json")
      == CommandResult { exit_code: 2, stderr: "glazing: job.json: no such folder\n" }
    expect run_command("job.json")
      == CommandResult { exit_code: 2, stderr: "glazing: --cell is needed (see --help)\n" }
  })
}

test "every pane is still to weigh if there's no book" with scenarios {
  on_site(job_text(), () => {
    expect run_command(each("job.json --status", status_arguments))
      == CommandResult { stdout: status_lines("to weigh", "to weigh", "to weigh") }
    expect read_file("book.json") is none
  })
}

test "the status shows each pane that's too heavy, and exits with 1" with scenarios {
  entries = [entry_text("P2", 85, 815.1), entry_text("P1", 85, 1415)]
  with_book(entries, () => {
    expect run_command(status_arguments)
      == CommandResult { exit_code: 1, stdout: status_lines("to weigh", "too heavy", "weighed") }
    expect read_file("book.json") == book_text(entries)
  })
}

test "a pane whose entry doesn't count is still to weigh" with scenarios {
  relisted = entry_text("P3", 60, 412.5).replace("410.0", "400.0")
  with_book([relisted, entry_text("P2", 85, 239.9), entry_text("P1", 85, 310)], () => {
    expect run_command(status_arguments)
      == CommandResult { stdout: status_lines("to weigh", "to weigh", "weighed") }
  })
}

test "a kept load is too heavy once it was surely over the job's range" with scenarios {
  (weight, progress, exit_code): (Kg, Str, Int) = each(
    (620, "weighed", 0),
    (620.1, "weighed", 0),
    (620.2, "too heavy", 1),
    (705.1, "to weigh", 0),
  )
  with_book([entry_text("P1", 85, weight)], job_text_with("2000", "705"), () => {
    expect run_command(status_arguments)
      == CommandResult { exit_code, stdout: status_lines("to weigh", "to weigh", progress) }
  })
}

test "a job that fails on paper has no status" with scenarios {
  (original, changed) = each((`["W3"]`, `["W2"]`), ("2000", "450"), ("620", "1415.1"))
  on_site(job_text_with(original, changed), () => {
    refusal = run_command(arguments)
    expect refusal.exit_code == 1 and run_command(status_arguments) == refusal
  })
}

test "a status that can't be printed is an unfinished run" with scenarios {
  with_book([entry_text("P3", 60, each(410, 495))], () => {
    process = start_command(status_arguments)
    process.close_output()
    expect process.wait_for_exit(10s) == 3
    expect process.stderr()
      == "glazing: the status wasn't printed in full: \"standard output\": it's closed\n"
  })
}

test "a bad book has no status" with scenarios {
  with_book([entry_text("P3", 60, 412.5), entry_text("P3", 60, 410)], () => {
    expect run_command(status_arguments) == CommandResult {
      exit_code: 2,
      stderr: "glazing: the book book.json can't be used: two entries are for pane P3\n",
    }
  })
}

test "options that don't go together are refused" with scenarios {
  (command, message) = each(
    ("job.json --book book.json", "--cell is needed"),
    ("{arguments} --status", "--status can't be used with --cell"),
    ("{status_arguments} --again P2", "--status can't be used with --again"),
    ("{arguments} --again P2", "--again needs --book"),
    ("{book_arguments} --relay", "--relay is only for a run's own use"),
  )
  on_site(job_text(), () => {
    expect run_command(command)
      == CommandResult { exit_code: 2, stderr: "glazing: {message} (see --help)\n" }
  })
}

test "a job file with a rising chart or a misspelled field has no status" with scenarios {
  (original, changed, named) =
    each(("550", "900.1", "14.000"), (`"blocks": ["W3"]`, `"block": ["W3"]`, "block"))
  on_site(job_text_with(original, changed), () => {
    outcome = run_command("job.json --status")
    expect outcome.exit_code == 2 and outcome.stdout == "" and outcome.stderr.contains(named)
  })
}

test "the status allows each kept load 0.1 kg of rounding over the range" with scenarios {
  entries = [entry_text("P2", 85, 620.1), entry_text("P1", 85, 620.2)]
  with_book(entries, job_text_with("2000", "705"), () => {
    expect run_command(status_arguments)
      == CommandResult { exit_code: 1, stdout: status_lines("to weigh", "weighed", "too heavy") }
  })
}
