// Removing a pane's entry with --again, so that it's weighed again.
import server/scenarios { CommandResult, read_file, run_command, set_disk_fault }
import ../examples { book_text, entry_text, job_text, job_text_with, set_readings, set_tares }
import ../main { book_arguments, on_site, status_arguments }
import ./helpers { expect_book, full_book, prompts_for, status_lines, tare_prompt, with_book }

test "a pane that's weighed again gets a new entry" with scenarios {
  set_tares([90.1])
  set_readings([480])
  others = [entry_text("P3", 60, 412.5), entry_text("P1", 85, 621)]
  with_book(others + [entry_text("P2", 85, each(478, 815.1))], () => {
    outcome = run_command("{book_arguments} --again P2", input: "tare\nweigh\n")
    expect outcome.exit_code == 0
      and outcome.stderr == "1 pane left to weigh.\n" + prompts_for(["P2"])
    expect outcome.stdout.lines()[2..] == [
      "   2  P2    W2         7.500        900.0        480.0        90.1      329.9",
      "   3  P1    W1         6.000       1500.0        621.0        85.0      794.0",
      "Check P2: its rigging measured 90.1 kg, but is listed at 85.0 kg.",
    ]

    expect_book(others + [entry_text("P2", 90.1, 480)])
  })
}

test "an entry stays removed if the crew then stops" with scenarios {
  with_book(full_book(), () => {
    outcome = run_command("{book_arguments} --again P2", input: "stop\n")
    expect outcome.exit_code == 3 and outcome.stdout == ""
    expect outcome.stderr.ends_with("glazing: stopped before pane P2 was weighed\n")
    expect run_command(status_arguments)
      == CommandResult { stdout: status_lines("weighed", "to weigh", "weighed") }
  })
}

test "entries are removed before the checks on paper, even if they don't count" with scenarios {
  with_book(full_book(), job_text_with("620", "1415.1"), () => {
    expect run_command("{book_arguments} --again P1 --again P3 --again P1").exit_code == 1
    expect_book([entry_text("P9", 40, 301), entry_text("P2", 100.1, 478)])
  })
}

test "a pane with no entry may be weighed again" with scenarios {
  on_site(job_text(), () => {
    outcome = run_command("{book_arguments} --again P2")
    expect outcome.stderr.starts_with("3 panes left to weigh.\n" + tare_prompt)
    expect_book([])
  })
}

test "an entry that can't be removed ends the run, and its pane is named" with scenarios {
  with_book(full_book(), () => {
    set_disk_fault(:full)
    outcome = run_command("{book_arguments} --again P2 --again P1")
    expect outcome.exit_code == 3 and outcome.stdout == ""
    expect outcome.stderr.starts_with("glazing: the book may still hold P2, P1: ")
  })
}

test "a pane to weigh again keeps its entry if the receiver's folder is missing" with scenarios {
  entries = [entry_text("P3", 60, 412.5)]
  with_book(entries, () => {
    expect run_command("job.json --cell radio --book book.json --again P3", input: "stop\n")
      == CommandResult { exit_code: 2, stderr: "glazing: radio: no such folder\n" }
    expect read_file("book.json") == book_text(entries)
    expect run_command(status_arguments)
      == CommandResult { stdout: status_lines("weighed", "to weigh", "to weigh") }
  })
}

test "--again removes all of its entries or none" with scenarios {
  with_book(full_book(), () => {
    scenarios.check_all_or_nothing("{book_arguments} --again P2 --again P3", reads: [
      status_arguments,
    ])
  })
}

test "no fault brings an entry back once its pane has been asked for again" with scenarios {
  with_book(full_book(), () => {
    first = simulate(() => run_command("{book_arguments} --again P2"))
    if not first.stderr.contains("P2: hang") {
      expect run_command("{book_arguments} --again P2").stderr.contains("P2: hang")
    }

    scenarios.power_loss()
    expect run_command(status_arguments).stdout == status_lines("weighed", "to weigh", "weighed")
  })
}
