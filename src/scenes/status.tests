// Listing how far the weighing has got with --status.
import server/scenarios { CommandResult, read_file, run_command, start_command }
import ../examples { book_text, entry_text, job_text, job_text_with }
import ../main { arguments, on_site, status_arguments }
import ../units { Kg }
import ./helpers { status_lines, with_book }

test "every pane is still to weigh if there's no book" with scenarios {
  on_site(job_text(), () => {
    expect run_command(each("job.json --status", status_arguments))
      == CommandResult { stdout: status_lines("to weigh", "to weigh", "to weigh") }
    expect read_file("book.json") is none
  })
}

test "the status shows each pane that's too heavy, and exits with 1" with scenarios {
  entries = [entry_text("P2", 85, 815.1), entry_text("P1", 85, 1415)]
  with_book(entries, () => {
    expect run_command(status_arguments)
      == CommandResult { exit_code: 1, stdout: status_lines("to weigh", "too heavy", "weighed") }
    expect read_file("book.json") == book_text(entries)
  })
}

test "a pane whose entry doesn't count is still to weigh" with scenarios {
  relisted = entry_text("P3", 60, 412.5).replace("410.0", "400.0")
  with_book([relisted, entry_text("P2", 85, 239.9), entry_text("P1", 85, 310)], () => {
    expect run_command(status_arguments)
      == CommandResult { stdout: status_lines("to weigh", "to weigh", "weighed") }
  })
}

test "a kept load is too heavy once it was surely over the job's range" with scenarios {
  (weight, progress, exit_code): (Kg, Str, Int) = each(
    (620, "weighed", 0),
    (620.1, "weighed", 0),
    (620.2, "too heavy", 1),
    (705.1, "to weigh", 0),
  )
  with_book([entry_text("P1", 85, weight)], job_text_with("2000", "705"), () => {
    expect run_command(status_arguments)
      == CommandResult { exit_code, stdout: status_lines("to weigh", "to weigh", progress) }
  })
}

test "the status allows each kept load 0.1 kg of rounding over the range" with scenarios {
  entries = [entry_text("P2", 85, 620.1), entry_text("P1", 85, 620.2)]
  with_book(entries, job_text_with("2000", "705"), () => {
    expect run_command(status_arguments)
      == CommandResult { exit_code: 1, stdout: status_lines("to weigh", "weighed", "too heavy") }
  })
}

test "a job that fails on paper has no status" with scenarios {
  (original, changed) = each((`["W3"]`, `["W2"]`), ("2000", "450"), ("620", "1415.1"))
  on_site(job_text_with(original, changed), () => {
    refusal = run_command(arguments)
    expect refusal.exit_code == 1 and run_command(status_arguments) == refusal
  })
}

test "a job file with a rising chart or a misspelled field has no status" with scenarios {
  (original, changed, named) =
    each(("550", "900.1", "14.000"), (`"blocks": ["W3"]`, `"block": ["W3"]`, "block"))
  on_site(job_text_with(original, changed), () => {
    outcome = run_command("job.json --status")
    expect outcome.exit_code == 2 and outcome.stdout == "" and outcome.stderr.contains(named)
  })
}

test "a bad book has no status" with scenarios {
  with_book([entry_text("P3", 60, 412.5), entry_text("P3", 60, 410)], () => {
    expect run_command(status_arguments) == CommandResult {
      exit_code: 2,
      stderr: "glazing: the book book.json can't be used: two entries are for pane P3\n",
    }
  })
}

test "a status that can't be printed is an unfinished run" with scenarios {
  with_book([entry_text("P3", 60, each(410, 495))], () => {
    process = start_command(status_arguments)
    process.close_output()
    expect process.wait_for_exit(10s) == 3
    expect process.stderr()
      == "glazing: the status wasn't printed in full: \"standard output\": it's closed\n"
  })
}
