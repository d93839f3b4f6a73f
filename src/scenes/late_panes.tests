// Moving panes back in the lift order with --late.
import server/scenarios { CommandResult, read_file, run_command }
import ../examples { book_text, entry_text, four_pane_job, set_readings, set_tares }
import ../main { arguments, book_arguments, on_site, status_arguments }
import ./helpers { expect_book, headings, prompts_for, tare_prompt, with_book }

const p1_warning = "Check P1: it measured 660.0 kg, but is listed at 620.0 kg.\n"
const p4_warning = "Check P4: its rigging measured 95.0 kg, but is listed at 85.0 kg.\n"

const order_with_p1_late = headings
  + "   1  P3    W3        10.817        550.0        412.5        60.0       77.5\n"
  + "   2  P2    W2         7.500        900.0        478.0        85.0      337.0\n"
  + "   3  P4    W4        10.000        900.0        501.0        95.0      304.0\n"
  + "   4  P1    W1         6.000       1500.0        660.0        85.0      755.0\n"
  + p4_warning
  + p1_warning

fn four_entries() -> List<Text> {
  [
    entry_text("P1", 85, 660),
    entry_text("P2", 85, 478),
    entry_text("P3", 60, 412.5),
    entry_text("P4", 95, 501),
  ]
}

// The four rows of the table, without their lift numbers.
fn rows_of(outcome: CommandResult) -> List<Text> {
  outcome.stdout.lines()[1..5].map(line => line.words().list()[1..].join(" "))
}

test "the status lists late panes behind the panes that can go without them" with scenarios {
  (late, order): (Str, List<Int>) = each(
    ("--late P1", [3, 2, 4, 1]),
    ("--late P4 --late P1 --late P4", [3, 2, 1, 4]),
    ("--late P3", [1, 4, 3, 2]),  // P2 is on site, but would shut the crew out of W3.
  )
  on_site(four_pane_job(), () => {
    var lines = ""
    for at, number in order { lines.add("{at + 1}. P{number} for W{number}: to weigh\n") }
    expect run_command("job.json --status {late}") == CommandResult { stdout: lines }
  })
}

test "a late pane keeps its entry, and moves back even though it's been weighed" with scenarios {
  with_book([entry_text("P2", 85, 478), entry_text("P4", 85, 820)], four_pane_job(), () => {
    expect run_command("{status_arguments} --late P2") == CommandResult {
      exit_code: 1,
      stdout: "1. P1 for W1: to weigh\n2. P3 for W3: to weigh\n"
        + "3. P4 for W4: too heavy\n4. P2 for W2: weighed\n",
    }
  })
}

test "a late pane is asked for last, and is weighed like any other" with scenarios {
  set_tares([60, 85, 95, 85])
  set_readings([412.5, 478, 501, 660])
  on_site(four_pane_job(), () => {
    expect run_command("{arguments} --late P1", input: "tare\nweigh\n".repeat(4))
      == CommandResult { stdout: order_with_p1_late, stderr: prompts_for(["P3", "P2", "P4", "P1"]) }
  })
}

test "a pane is only late for one run" with scenarios {
  with_book(four_entries(), four_pane_job(), () => {
    expect run_command("{book_arguments} --late P1")
      == CommandResult { stdout: order_with_p1_late, stderr: "0 panes left to weigh.\n" }
    expect read_file("book.json") == book_text(four_entries())

    expect run_command(book_arguments) == CommandResult {
      stdout: headings
        + "   1  P1    W1         6.000       1500.0        660.0        85.0      755.0\n"
        + "   2  P3    W3        10.817        550.0        412.5        60.0       77.5\n"
        + "   3  P2    W2         7.500        900.0        478.0        85.0      337.0\n"
        + "   4  P4    W4        10.000        900.0        501.0        95.0      304.0\n"
        + p1_warning
        + p4_warning,
      stderr: "0 panes left to weigh.\n",
    }
  })
}

test "a pane can be both late and weighed again" with scenarios {
  with_book(four_entries(), four_pane_job(), () => {
    outcome = run_command("{book_arguments} --again P1 --again P4 --late P1", input: "stop\n")
    expect outcome == CommandResult {
      exit_code: 3,
      stderr: "2 panes left to weigh.\n"
        + tare_prompt.replace("P3", "P4")
        + "glazing: stopped before pane P4 was weighed\n",
    }

    expect_book(four_entries()[1..3])
  })
}

test "of two kept weighings that are too heavy, the late pane's isn't named" with scenarios {
  with_book([entry_text("P1", 85, 1420), entry_text("P4", 85, 820)], four_pane_job(), () => {
    expect run_command("{book_arguments} --late P1") == CommandResult {
      exit_code: 1,
      stderr: "glazing: pane P4's measured weight plus rigging is 905.0 kg, "
        + "but the capacity at 10.000 m is 900.0 kg\n",
    }
  })
}

test "a late pane is checked on paper before any prompt, but after the others" with scenarios {
  (p1, p4, message) = each(
    ("1420", "500", "P1's listed weight plus rigging is 1505.0 kg, but the capacity"),
    ("1420", "820", "P4's listed weight plus rigging is 905.0 kg, but the capacity"),
    ("1920", "1930", "P4's listed weight plus rigging is 2015.0 kg, but the cell's range"),
  )
  on_site(four_pane_job().replace("620", p1).replace(": 500", ": {p4}"), () => {
    outcome = run_command(each(arguments, "job.json --status") + " --late P1")
    expect outcome.exit_code == 1 and outcome.stdout == ""
    expect outcome.stderr.starts_with("glazing: pane {message}")
  })
}

test "a late name that isn't exactly a pane's is refused" with scenarios {
  name = each("W1", "p1", "P")
  on_site(four_pane_job(), () => {
    expect run_command(each(arguments, "job.json --status") + " --late P2 --late {name}")
      == CommandResult {
        exit_code: 2,
        stderr: "glazing: --late {name}: the job has no such pane\n",
      }
  })
}

test "any late panes leave the figures alone, and the status has the run's order" with scenarios {
  var late = ""
  for pane in ["P1", "P2", "P3", "P4"] {
    if each(false, true) { late.add(" --late {pane}") }
  }

  with_book(four_entries(), four_pane_job(), () => {
    rows = rows_of(run_command(book_arguments + late))
    expect rows.sorted() == rows_of(run_command(book_arguments)).sorted()

    statuses = run_command(status_arguments + late).stdout
    expect statuses.lines().map(line => line.words().get(1)) == rows.map(row => row.words().first())
  })
}
