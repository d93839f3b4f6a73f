// Changing the job file while a run is under way.
import server/scenarios { HostProcess, remove_file, run_command, start_command, write_file }
import ../examples {
  book_text, entry_text, four_pane_job, job_text, job_text_with, job_with_spare_opening,
  set_readings, set_tares,
}
import ../main { arguments, book_arguments, on_site }
import ../units { Kg }
import ./helpers { example_order, expect_no_order, p3_overload, wait_for }

const job_changed = "glazing: the job job.json changed during this run, so run it again\n"

// Starts a run, and makes this change once P3 has been weighed.
fn change_after_p3(command: Str, change: fn()) -> HostProcess {
  set_tares([60, 85, 85])
  set_readings([412.5, 478, 621])
  process = start_command(command)
  process.type_text("tare\nweigh\n")
  wait_for(process, "P2: hang")
  change()
  process
}

test "no order is printed for where the crane used to be" with scenarios {
  on_site(job_text(), () => {
    process = change_after_p3(book_arguments, () => {
      write_file("job.json", job_text_with(`"x_m": 0, "y_m": 0`, `"x_m": 4.5, "y_m": 0`))
    })

    expect expect_no_order(process, "tare\nweigh\n".repeat(2), 3).ends_with(job_changed)

    outcome = run_command(book_arguments)
    expect outcome.exit_code == 0 and outcome.stderr == "0 panes left to weigh.\n"
    expect outcome.stdout.lines()[1]
      == "   1  P3    W3         7.500        900.0        412.5        60.0      427.5"
  })
}

test "no order is printed once any figure or name in the job has changed" with scenarios {
  text = job_with_spare_opening()
  at = each(List.filled_by(text.size, index => index).filter(index => text[index].is_digit()))
  digit = if text[at] == '8' { "7" } else { "8" }
  on_site(text, () => {
    process = change_after_p3(arguments, () => {
      write_file("job.json", text[..at] + digit + text[at + 1..])
    })

    expect expect_no_order(process, "tare\nweigh\n".repeat(2), 3)
      .contains("glazing: the job job.json changed during this run")
  })
}

test "no order is printed once the job's panes have changed, or it isn't valid" with scenarios {
  lines = job_text().lines()
  changed = each(
    four_pane_job(),
    job_text_with(`, "blocks": ["W2"]`, ""),
    (lines[..14] + [lines[15], lines[14]] + lines[16..]).join("\n"),  // P2 is listed before P1.
    job_text_with(`"crane"`, `"note": "", "crane"`),
    job_text()[..100],
    "",
  )
  on_site(job_text(), () => {
    process =
      change_after_p3(each(arguments, book_arguments), () => { write_file("job.json", changed) })

    expect expect_no_order(process, "tare\nweigh\n".repeat(2), 3)
      .contains("glazing: the job job.json changed during this run")
  })
}

test "the order is printed if the job is only laid out differently, or has gone" with scenarios {
  lines = job_text().lines()
  changed: Text? = each(
    job_text().replace("  ", "\t").replace("\n", "\r\n"),
    job_text_with(`"x_m": 0, "y_m": 0`, `"y_m": 0.000, "x_m": "0"`),
    job_text_with(`60 }`, `60, "blocks": [] }`),
    (lines[..3] + [lines[4], lines[3]] + lines[5..9] + [lines[10], lines[9]] + lines[11..]).join(
      "\n"
    ),  // Two rows of the chart are swapped, and so are two openings.
    none,
  )
  on_site(job_text(), () => {
    process = change_after_p3(each(arguments, book_arguments), () => {
      if changed is some(text) { write_file("job.json", text) } else { remove_file("job.json") }
    })

    process.type_text("tare\nweigh\n".repeat(2))
    expect process.wait_for_exit(1s) == 0 and process.stdout() == example_order
  })
}

test "an overload outranks a changed job, and that outranks a changed entry" with scenarios {
  (p3_weight, exit_code, message): (Kg, Int, Text) =
    each((600, 1, p3_overload), (410, 3, job_changed))
  on_site(job_text(), () => {
    process = change_after_p3(book_arguments, () => {
      write_file("job.json", job_text_with("2000", "1900"))
      write_file("book.json", book_text([entry_text("P3", 60, p3_weight)]))
    })

    expect expect_no_order(process, "tare\nweigh\n".repeat(2), exit_code).ends_with(message)
  })
}
