// Using the weighings that an earlier run left in the book.
import server/scenarios { CommandResult, read_file, run_command, start_command, write_file }
import ../examples { book_text, entry_text, job_text, job_text_with, set_readings, set_tares }
import ../main { book_arguments, on_site }
import ./helpers { example_order, full_book, headings, prompts_for, wait_for, with_book }

// Each figure is at an edge: of a chart row, of the capacity, or of what's pointed out.
const job_at_the_edges = """
  \{"crane": \{"x_m": 0, "y_m": 0}, "cell_range_kg": 2000,
   "chart": [\{"radius_m": 14, "capacity_kg": 550}, \{"radius_m": 6, "capacity_kg": 1500},
             \{"radius_m": 10, "capacity_kg": 900}],
   "openings": [\{"name": "W1", "x_m": 0, "y_m": 6}, \{"name": "W2", "x_m": 0.001, "y_m": 6},
                \{"name": "W3", "x_m": -8.4, "y_m": 11.2}],
   "panes": [\{"name": "A1", "opening": "W1", "weight_kg": 600, "rigging_kg": 80, "blocks": ["W3"]},
             \{"name": "A2", "opening": "W2", "weight_kg": 800, "rigging_kg": 100},
             \{"name": "A3", "opening": "W3", "weight_kg": 400, "rigging_kg": 60}]}
  """

const book_at_the_edges = """
  \{"weighings": [
   \{"pane": "A1", "listed_kg": 600, "listed_rigging_kg": 80, "tare_kg": 84.1, "weight_kg": 569.9},
   \{"pane": "A2", "listed_kg": 800, "listed_rigging_kg": 100, "tare_kg": 105, "weight_kg": 795},
   \{"pane": "A3", "listed_kg": 400, "listed_rigging_kg": 60, "tare_kg": -2, "weight_kg": 420}]}
  """

test "a run asks only for the panes that an interrupted one left" with scenarios {
  set_tares([60, 85, 85])
  set_readings([412.5, 478, 621])
  on_site(job_text(), () => {
    process = start_command(book_arguments)
    process.type_text("tare\nweigh\n")
    wait_for(process, "P2: hang")
    match each(0..3) {
      0 => process.type_text("stop\n")
      1 => process.signal(:kill)
      else => scenarios.power_loss()
    }

    expect process.wait_for_exit(1s) is not none
    expect run_command(book_arguments, input: "tare\nweigh\n".repeat(2)) == CommandResult {
      stdout: example_order,
      stderr: "2 panes left to weigh.\n" + prompts_for(["P2", "P1"]),
    }
  })
}

test "with no pane left, the order is printed without a prompt" with scenarios {
  with_book(full_book(), () => {
    expect run_command(book_arguments) == CommandResult {
      stdout: headings
        + "   1  P3    W3        10.817        550.0        412.5        60.0       77.5\n"
        + "   2  P2    W2         7.500        900.0        478.0       100.1      321.9\n"
        + "   3  P1    W1         6.000       1500.0        660.0        85.0      755.0\n"
        + "Check P2: its rigging measured 100.1 kg, but is listed at 85.0 kg.\n"
        + "Check P1: it measured 660.0 kg, but is listed at 620.0 kg.\n",
      stderr: "0 panes left to weigh.\n",
    }

    expect read_file("book.json") == book_text(full_book())
  })
}

test "a full book gives its order while the link is down" with scenarios {
  on_site(job_at_the_edges, () => {
    write_file("book.json", book_at_the_edges)
    write_file("testdata/dropped/load", "lost\n")
    expect run_command("job.json --cell testdata/dropped --book book.json") == CommandResult {
      stdout: headings
        + "   1  A2    W2         6.001        900.0        795.0       105.0        0.0\n"
        + "   2  A3    W3        14.000        550.0        420.0        60.0       70.0\n"
        + "   3  A1    W1         6.000       1500.0        569.9        84.1      846.0\n"
        + "Check A1: it measured 569.9 kg, but is listed at 600.0 kg.\n"
        + "Check A1: its rigging measured 84.1 kg, but is listed at 80.0 kg.\n",
      stderr: "0 panes left to weigh.\n",
    }
  })
}

test "the first kept weighing that's too heavy ends the run before any prompt" with scenarios {
  with_book([entry_text("P1", 85, each(1415, 1500)), entry_text("P2", 85, 815.1)], () => {
    expect run_command(book_arguments, input: "stop\n") == CommandResult {
      exit_code: 1,
      stderr: "glazing: pane P2's measured weight plus rigging is 900.1 kg, "
        + "but the capacity at 7.500 m is 900.0 kg\n",
    }
  })
}

test "a kept load that's over the job's range ends the run before any prompt" with scenarios {
  with_book([entry_text("P1", 85, 621)], job_text_with("2000", "705"), () => {
    expect run_command(book_arguments) == CommandResult {
      exit_code: 1,
      stderr: "glazing: pane P1's measured weight plus rigging is 706.0 kg, "
        + "but the cell's range is 705.0 kg\n",
    }
  })
}

test "a weighing that was too heavy is used once the crane has moved" with scenarios {
  set_tares([85, 85])
  set_readings([478, 621])
  with_book([entry_text("P3", 60, 495)], () => {
    expect run_command(book_arguments).exit_code == 1

    write_file("job.json", job_text_with(`"x_m": 0, "y_m": 0`, `"x_m": 4.5, "y_m": 0`))
    outcome = run_command(book_arguments, input: "tare\nweigh\n".repeat(2))
    expect outcome.stderr == "2 panes left to weigh.\n" + prompts_for(["P2", "P1"])
    expect outcome.stdout.lines()[1]
      == "   1  P3    W3         7.500        900.0        495.0        60.0      345.0"
  })
}
