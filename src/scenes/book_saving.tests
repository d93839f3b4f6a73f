// Saving weighings in a book, and what a failing disk, a kill or a power cut leaves of them.
import server/scenarios {
  CommandResult, read_file, remove_file, run_command, set_disk_fault, start_command, write_file,
}
import ../examples { book_text, entry_text, job_text, set_readings, set_tares }
import ../load_cell { LoadCell }
import ../main { arguments, book_arguments, on_site, status_arguments }
import ./helpers {
  SteadyCell, expect_book, full_book, p3_overload, status_lines, wait_for, weigh_prompt, with_book,
}

// What the crew has been told by now survives a power cut: every pane before the one that they were
// last asked for is in the book, and that book opens.
fn expect_weights_outlast_power_cut(outcome: CommandResult) {
  scenarios.power_loss()
  status = run_command(status_arguments)
  expect status.exit_code == 0
  for at, next in ["P2: hang", "P1: hang"] {
    if outcome.stderr.contains(next) { expect status.stdout.lines()[at].ends_with(": weighed") }
  }

  if outcome.stdout != "" {
    expect status.stdout == status_lines("weighed", "weighed", "weighed")
  }
}

test "a missing book is created before any prompt, and has each weight by the next" with scenarios {
  set_tares([60])
  set_readings([412.5])
  on_site(job_text(), () => {
    process = start_command(book_arguments)
    wait_for(process, "P3: hang")
    expect_book([])

    process.type_text("tare\nweigh\n")
    wait_for(process, "P2: hang")
    expect_book([entry_text("P3", 60, 412.5)])

    process.type_text("stop\n")
    expect process.wait_for_exit(1s) == 3
    expect_book([entry_text("P3", 60, 412.5)])
  })
}

test "a weighing that's too heavy is saved, in place of only its own pane's entry" with scenarios {
  set_tares([60])
  set_readings([495])
  with_book([entry_text("P3", 60, 204.9), entry_text("P9", -1, 0)], () => {
    expect run_command(book_arguments, input: "tare\nweigh\n").exit_code == 1
    expect_book([entry_text("P3", 60, 495), entry_text("P9", -1, 0)])
  })
}

test "a run that saves an overload itself has the pane set down" with scenarios {
  set_tares([60])
  set_readings([600])
  on_site(job_text(), () => {
    expect run_command(book_arguments, input: "tare\nweigh\n").stderr
      .ends_with(weigh_prompt + "The run can't go on with P3. Set it down.\n" + p3_overload)
  })
}

test "an attempt that's taken again, or is above the range, isn't saved" with scenarios {
  set_tares([60, 85, 85])
  set_readings([412.5, 0.2])
  LoadCell.read.answer_next(:ok(:failed(:above_range)))
  on_site(job_text(), () => {
    expect run_command(book_arguments, input: "tare\nweigh\n".repeat(3)).exit_code == 1
    expect_book([entry_text("P3", 60, 412.5)])
  })
}

test "a weighing that can't be saved ends the run, and names its pane" with scenarios {
  set_readings([412.5])
  with_book([], () => {
    process = start_command(book_arguments)
    wait_for(process, "P3: hang")
    match each(0..3) {
      0 => set_disk_fault(:full)
      1 => remove_file("book.json")
      else => write_file("book.json", "damaged")
    }

    before = read_file("book.json")
    process.type_text("tare\nweigh\n")
    expect process.wait_for_exit(1s) == 3 and read_file("book.json") == before
    expect process.stderr()
      .contains(weigh_prompt + "glazing: pane P3's weight couldn't be saved in the book: ")
  })
}

test "a failed save doesn't hide that the pane is too heavy" with scenarios {
  set_tares([60])
  set_readings([495])
  with_book([], () => {
    set_disk_fault(:full)
    outcome = run_command(book_arguments, input: "tare\nweigh\n")
    expect outcome.exit_code == 3
      and outcome.stderr.contains(
        "Set it down: pane P3's measured weight plus rigging is 555.0 kg, "
          + "but the capacity at 10.817 m is 550.0 kg.\nglazing: pane P3's weight couldn't be saved"
      )
  })
}

test "a book that can't be created or read is refused before any prompt" with scenarios {
  entries = [entry_text("P3", 60, 412.5), entry_text("P3", 60, 410)]
  with_book(entries, () => {
    name = each("book.json", "job.json", "nowhere/book.json", "testdata", "testdata/steady/load")
    before = read_file(name)
    outcome = run_command("{arguments} --book {name}")
    expect outcome.exit_code == 2 and outcome.stdout == "" and read_file(name) == before
    expect outcome.stderr.starts_with("glazing: the book {name} can't be used: ")
  })
}

test "a run that exits with 2 neither changes a book nor creates one" with scenarios {
  command = each(
    "{book_arguments} --again P9",
    "{book_arguments} --again p1",
    "{book_arguments} --late P9",
    "{book_arguments} --status",
    "job.json --cell radio --book book.json",
    "other.json --cell testdata/steady --book book.json",
  )
  with_book(full_book(), () => {
    if each(false, true) { remove_file("book.json") }
    before = read_file("book.json")
    expect run_command("{command} --again P2").exit_code == 2
    expect read_file("book.json") == before
  })
}

test "no fault loses a weight or spoils the book" with scenarios, LoadCell = SteadyCell {} {
  set_time_limit(120s)
  replies = "tare\nweigh\n".repeat(3)
  on_site(job_text(), () => {
    others: List<Text> = each([], [entry_text("P9", 40, 301)])
    if not others.is_empty() { write_file("book.json", book_text(others)) }

    expect_weights_outlast_power_cut(simulate(() => run_command(book_arguments, input: replies)))
    expect run_command(book_arguments, input: replies).exit_code == 0
    expect_book(others + ["P1", "P2", "P3"].map(pane => entry_text(pane, 40, 310)))
  })
}

test "a weight that a killed run left is safe once another relies on it"
    with scenarios, LoadCell = SteadyCell {} {
  on_site(job_text(), () => {
    _ = simulate(only: [:crash], () => run_command(book_arguments, input: "tare\nweigh\n"))
    expect_weights_outlast_power_cut(run_command(book_arguments))
  })
}

test "no fault makes a run that has changed the book exit with 2" with scenarios {
  on_site(job_text(), () => {
    if each(false, true) { write_file("book.json", book_text(full_book())) }
    before = read_file("book.json")
    outcome = simulate(() => run_command("{book_arguments} --again P2"))
    expect outcome.exit_code != 2 or read_file("book.json") == before
  })
}
