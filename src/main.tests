// These tests, and those in scenes/, run the real main on a simulated machine, with the cell's
// readings set beforehand. This file has the tests of the command line.
import server/scenarios {
  CommandResult, HostProcess, read_file, remove_file, run_command, set_disk_fault, start_command,
  write_file,
}
import ./examples {
  book_text, entry_text, four_pane_job, job_text, job_text_with, job_with_spare_opening,
  set_readings, set_tares,
}
import ./units { Kg }
import ./scenes/helpers {
  SteadyCell, example_order, expect_book, expect_no_order, full_book, p3_overload, run_job,
  status_lines, tare_prompt, wait_for, weigh_prompt, with_book,
}

pub const arguments = "job.json --cell testdata/steady"
pub const book_arguments = "job.json --cell testdata/steady --book book.json"
pub const status_arguments = "job.json --status --book book.json"

pub fn on_site(text: Str, steps: fn()) {
  scenarios.run(
    main,
    autostart: false,
    files: [("job.json", text), ("testdata/steady/load", "")],
    () => steps(),
  )
}

test "a whole job is weighed and printed" with scenarios {
  set_tares([60, 85, 85])
  set_readings([412.5, 478, 621])
  run_job(job_text(), "tare\nweigh\n".repeat(3), outcome => {
    expect outcome.exit_code == 0 and outcome.stderr.starts_with(tare_prompt + weigh_prompt)
    expect outcome.stdout.lines().map(line => line.words().get(1)) == ["Pane", "P3", "P2", "P1"]
  })
}

test "an order that can't be printed is an unfinished run" with scenarios {
  set_readings([412.5, 478, 621])
  on_site(job_text(), () => {
    process = start_command(arguments)
    process.close_output()
    process.type_text("tare\nweigh\n".repeat(3))
    expect process.wait_for_exit(10s) == 3
    expect process.stderr().lines().last()
      == "glazing: the lift order wasn't printed in full: \"standard output\": it's closed"
  })
}

test "only a step's own word moves the crew on" with scenarios {
  run_job(job_text(), "\nweigh\n Tare \r\ntare\nstopper\n STOP\nweigh\n", outcome => {
    expect outcome == CommandResult {
      exit_code: 3,
      stderr: tare_prompt.repeat(3)
        + weigh_prompt.repeat(3)
        + "glazing: stopped before pane P3 was weighed\n",
    }
  })
}

test "no order is printed if the replies end early" with scenarios {
  set_readings([410])
  run_job(job_text(), "tare\nweigh\n", outcome => {
    expect outcome.exit_code == 3 and outcome.stdout == ""
    expect outcome.stderr.ends_with("glazing: stopped before pane P2 was weighed\n")
  })
}

test "no order is printed if a pane measures too heavy" with scenarios {
  set_tares([60])
  set_readings([490.1])
  run_job(job_text(), "tare\nweigh\n", outcome => {
    expect outcome == CommandResult {
      exit_code: 1,
      stderr: tare_prompt
        + weigh_prompt
        + "glazing: pane P3's measured weight plus rigging is "
        + "550.1 kg, but the capacity at 10.817 m is 550.0 kg\n",
    }
  })
}

fn expect_refusal(text: Str, exit_code: u8, message: Str) {
  run_job(text, "", outcome => {
    expect outcome == CommandResult { exit_code, stderr: "glazing: {message}\n" }
  })
}

test "a ring of blocks is explained before any prompt" with scenarios {
  text = job_text_with(`60 }`, `60, "blocks": ["W2"] }`)
  expect_refusal(text, 1, "no order works, since these panes block each other: P2, P3")
}

test "a pane that blocks its own opening is explained before any prompt" with scenarios {
  expect_refusal(job_text_with(`["W3"]`, `["W2"]`), 1, "pane P2 blocks its own opening")
}

test "a block of an opening with no pane is explained before any prompt" with scenarios {
  text = job_with_spare_opening().replace(`["W3"]`, `["W4"]`)
  expect_refusal(text, 1, "pane P2 blocks opening W4, which no pane is for")
}

test "an opening past the chart is explained before any prompt" with scenarios {
  text = job_text_with(`"x_m": 9`, `"x_m": 19`)
  expect_refusal(text, 1, "pane P3 needs a reach of 19.925 m, which is past the load chart")
}

test "a pane that the cell can't weigh is explained before any prompt" with scenarios {
  (range, name, load) =
    each(("450.0", "P3", "470.0"), ("469.9", "P3", "470.0"), ("704.9", "P1", "705.0"))
  expect_refusal(
    job_text_with("2000", range),
    1,
    "pane {name}'s listed weight plus rigging is {load} kg, but the cell's range is {range} kg",
  )
}

test "a pane may be listed at exactly the cell's range" with scenarios {
  run_job(job_text_with("2000", "705"), "stop\n", outcome => {
    expect outcome == CommandResult {
      exit_code: 3,
      stderr: tare_prompt + "glazing: stopped before pane P3 was weighed\n",
    }
  })
}

test "a mistake in the job file is explained before any prompt" with scenarios {
  (original, changed, message) = each(
    (`["W3"]`, `["W4"]`, "pane P2 names opening W4, which isn't listed"),
    (`"name": "W2"`, `"name": "W1"`, "two openings are named W1"),
    (`"name": "P2"`, `"name": "P1"`, "two panes are named P1"),
    (`"opening": "W2"`, `"opening": "W1"`, "two panes are for opening W1"),
    (`"radius_m": 10`, `"radius_m": 6`, "the load chart has two rows for 6.000 m"),
    ("550", "900.1", "the load chart allows more at 14.000 m than at a shorter reach"),
  )
  expect_refusal(job_text_with(original, changed), 2, "job.json: {message}")
}

test "a mistake in the command, or a missing job or receiver, is refused" with scenarios {
  scenarios.run(main, autostart: false, files: [("job.json", job_text())], () => {
    expect run_command("other.json --cell radio")
      == CommandResult { exit_code: 2, stderr: "glazing: \"other.json\": no such file or folder\n" }
    expect run_command("job.json --cell radio")
      == CommandResult { exit_code: 2, stderr: "glazing: radio: no such folder\n" }
    expect run_command("job.json --cell job.json")
      == CommandResult { exit_code: 2, stderr: "glazing: job.json: no such folder\n" }
    expect run_command("job.json")
      == CommandResult { exit_code: 2, stderr: "glazing: --cell is needed (see --help)\n" }
  })
}

test "every pane is still to weigh if there's no book" with scenarios {
  on_site(job_text(), () => {
    expect run_command(each("job.json --status", status_arguments))
      == CommandResult { stdout: status_lines("to weigh", "to weigh", "to weigh") }
    expect read_file("book.json") is none
  })
}

test "the status shows each pane that's too heavy, and exits with 1" with scenarios {
  entries = [entry_text("P2", 85, 815.1), entry_text("P1", 85, 1415)]
  with_book(entries, () => {
    expect run_command(status_arguments)
      == CommandResult { exit_code: 1, stdout: status_lines("to weigh", "too heavy", "weighed") }
    expect read_file("book.json") == book_text(entries)
  })
}

test "a pane whose entry doesn't count is still to weigh" with scenarios {
  relisted = entry_text("P3", 60, 412.5).replace("410.0", "400.0")
  with_book([relisted, entry_text("P2", 85, 239.9), entry_text("P1", 85, 310)], () => {
    expect run_command(status_arguments)
      == CommandResult { stdout: status_lines("to weigh", "to weigh", "weighed") }
  })
}

test "a kept load is too heavy once it was surely over the job's range" with scenarios {
  (weight, progress, exit_code): (Kg, Str, Int) = each(
    (620, "weighed", 0),
    (620.1, "weighed", 0),
    (620.2, "too heavy", 1),
    (705.1, "to weigh", 0),
  )
  with_book([entry_text("P1", 85, weight)], job_text_with("2000", "705"), () => {
    expect run_command(status_arguments)
      == CommandResult { exit_code, stdout: status_lines("to weigh", "to weigh", progress) }
  })
}

test "a job that fails on paper has no status" with scenarios {
  (original, changed) = each((`["W3"]`, `["W2"]`), ("2000", "450"), ("620", "1415.1"))
  on_site(job_text_with(original, changed), () => {
    refusal = run_command(arguments)
    expect refusal.exit_code == 1 and run_command(status_arguments) == refusal
  })
}

test "a status that can't be printed is an unfinished run" with scenarios {
  with_book([entry_text("P3", 60, each(410, 495))], () => {
    process = start_command(status_arguments)
    process.close_output()
    expect process.wait_for_exit(10s) == 3
    expect process.stderr()
      == "glazing: the status wasn't printed in full: \"standard output\": it's closed\n"
  })
}

test "a bad book has no status" with scenarios {
  with_book([entry_text("P3", 60, 412.5), entry_text("P3", 60, 410)], () => {
    expect run_command(status_arguments) == CommandResult {
      exit_code: 2,
      stderr: "glazing: the book book.json can't be used: two entries are for pane P3\n",
    }
  })
}

test "options that don't go together are refused" with scenarios {
  (command, message) = each(
    ("job.json --book book.json", "--cell is needed"),
    ("{arguments} --status", "--status can't be used with --cell"),
    ("{status_arguments} --again P2", "--status can't be used with --again"),
    ("{arguments} --again P2", "--again needs --book"),
    ("{book_arguments} --relay", "--relay is only for a run's own use"),
  )
  on_site(job_text(), () => {
    expect run_command(command)
      == CommandResult { exit_code: 2, stderr: "glazing: {message} (see --help)\n" }
  })
}

test "a run doesn't use or restore a weight that another has removed meanwhile" with scenarios {
  set_tares([85])
  set_readings([621])
  with_book([entry_text("P3", 60, 412.5), entry_text("P2", 85, 478)], () => {
    process = start_command(book_arguments)
    wait_for(process, "P1: hang")
    expect run_command("{book_arguments} --again P2").exit_code == 3

    process.type_text("tare\nweigh\n")
    expect process.wait_for_exit(1s) == 3 and process.stdout() == ""
    expect process.stderr().lines().last()
      == "glazing: pane P2's entry in the book changed during this run, so run it again"
    expect_book([entry_text("P3", 60, 412.5), entry_text("P1", 85, 621)])
  })
}

test "a run doesn't use a weight that another has replaced meanwhile" with scenarios {
  (tare, weight): (Kg, Kg) = each((85, 478.1), (85.1, 478))
  set_tares([tare, 85])
  set_readings([weight, 621])
  with_book([entry_text("P3", 60, 412.5), entry_text("P2", 85, 478)], () => {
    process = start_command(book_arguments)
    wait_for(process, "P1: hang")
    expect run_command("{book_arguments} --again P2", input: "tare\nweigh\n").exit_code == 3

    process.type_text("tare\nweigh\n")
    expect process.wait_for_exit(1s) == 3 and process.stdout() == ""
    expect_book([
      entry_text("P3", 60, 412.5),
      entry_text("P2", tare, weight),
      entry_text("P1", 85, 621),
    ])
  })
}

// Makes NAME.json a job whose one pane has that name, and returns the arguments to weigh it.
fn one_pane_job(name: Str) -> Text {
  (site, _) = job_text().cut_text(`"panes"`)
  pane = `{ "name": "NAME", "opening": "W1", "weight_kg": 300, "rigging_kg": 40 }`
  write_file("{name}.json", site + `"panes": [` + pane.replace("NAME", name) + "]}")
  "{name}.json --cell testdata/steady --book book.json"
}

test "two jobs can be weighed into one book at once" with scenarios, LoadCell = SteadyCell {} {
  on_site(job_text(), () => {
    if each(false, true) { write_file("book.json", book_text(full_book())) }
    scenarios.check_concurrent(
      one_pane_job("A"),
      one_pane_job("B"),
      reads: ["A", "B", "job"].map(name => "{name}.json --status --book book.json"),
      first_input: "tare\nweigh\n",
      second_input: "tare\nweigh\n",
    )
  })
}

const p2_overload = "glazing: pane P2's measured weight plus rigging is 1000.0 kg, "
  + "but the capacity at 7.500 m is 900.0 kg\n"

test "no pane is raised once another run has saved an overload" with scenarios {
  set_tares([60, 85, 60])
  set_readings([412.5, 915])
  on_site(job_text(), () => {
    process = start_command(book_arguments)
    wait_for(process, "P3: hang")
    expect run_command(book_arguments, input: "tare\nweigh\n".repeat(2)).exit_code == 1

    expect expect_no_order(process, "tare\nweigh\n".repeat(3), 1) == p2_overload
    expect_book([entry_text("P3", 60, 412.5), entry_text("P2", 85, 915)])
  })
}

test "the pane on the hook doesn't replace its own overload" with scenarios {
  set_tares([60, 60])
  set_readings([600, 412.5])
  on_site(job_text(), () => {
    process = start_command(book_arguments)
    process.type_text("tare\n")
    wait_for(process, "P3: raise")
    expect run_command(book_arguments, input: "tare\nweigh\n").exit_code == 1

    expect expect_no_order(process, "weigh\n", 1)
      == "The run can't go on with P3. Set it down.\n" + p3_overload
    expect_book([entry_text("P3", 60, 600)])
  })
}

test "an overload of an earlier pane ends the run, once the last one is saved" with scenarios {
  set_tares([60, 85, 85, 60])
  set_readings([412.5, 478, 600, 621])
  on_site(job_text(), () => {
    process = start_command(book_arguments)
    process.type_text("tare\nweigh\n".repeat(2) + "tare\n")
    wait_for(process, "P1: raise")
    expect run_command("{book_arguments} --again P3", input: "tare\nweigh\n").exit_code == 1

    expect expect_no_order(process, "weigh\n", 1)
      == "The run can't go on with P1. Set it down.\n" + p3_overload
    expect_book([entry_text("P3", 60, 600), entry_text("P2", 85, 478), entry_text("P1", 85, 621)])
  })
}

// What a run meets at the prompt that it's waiting at.
type Turn = done | mistyped | stopped | garbled | above_range | too_heavy | disk_full

fn reply_for(turn: Turn, word: Str) -> Text {
  match turn {
    :done => {}
    :mistyped => return "what\n"
    :stopped => return "stop\n"
    :garbled => LoadCell.read.answer_next(:ok(:failed(:garbled)))
    :above_range => LoadCell.read.answer_next(:ok(:failed(:above_range)))
    :too_heavy => set_readings([1500])
    :disk_full => set_disk_fault(:full, optional: true)
  }

  "{word}\n"
}

test "whenever an overload is saved, and whatever happens next, the run ends with it"
    with scenarios, LoadCell = SteadyCell {} {
  panes = ["P3", "P2", "P1"]
  (heavy, done, is_raised) = (each("P1", "P2", "P3"), each(0..3), each(false, true))
  turn = each(Turn.all)
  on_site(job_text(), () => {
    process = start_command(book_arguments)
    process.type_text("tare\nweigh\n".repeat(done))
    wait_for(process, "{panes[done]}: hang")
    if is_raised {
      process.type_text("tare\n")
      wait_for(process, "{panes[done]}: raise")
    }

    var entries = [entry_text(heavy, 85, 1600)]
      + panes[..done].filter(pane => pane != heavy).map(pane => entry_text(pane, 40, 310))
    write_file("book.json", book_text(entries))

    said = expect_no_order(process, reply_for(turn, if is_raised { "weigh" } else { "tare" }), 1)
    expect not said.contains("Then type") and said.contains("Set it down") == is_raised
    expect said.contains("glazing: pane {heavy}'s measured weight plus rigging is 1685.0 kg")

    if is_raised and panes[done] != heavy and turn is :done | :too_heavy {
      entries.push(entry_text(panes[done], 40, if turn is :done { 310 } else { 1500 }))
    }

    expect_book(entries)
  })
}

test "no pane is raised while the book can't be read" with scenarios {
  on_site(job_text(), () => {
    process = start_command(book_arguments)
    wait_for(process, "P3: hang")
    remove_file("book.json")
    write_file("book.json/other", "")
    expect expect_no_order(process, "tare\nweigh\n", 3)
      == "glazing: the book can no longer be read: \"book.json\": it's a folder\n"
  })
}

const job_changed = "glazing: the job job.json changed during this run, so run it again\n"

// Starts a run, and makes this change once P3 has been weighed.
fn change_after_p3(command: Str, change: fn()) -> HostProcess {
  set_tares([60, 85, 85])
  set_readings([412.5, 478, 621])
  process = start_command(command)
  process.type_text("tare\nweigh\n")
  wait_for(process, "P2: hang")
  change()
  process
}

test "no order is printed for where the crane used to be" with scenarios {
  on_site(job_text(), () => {
    process = change_after_p3(book_arguments, () => {
      write_file("job.json", job_text_with(`"x_m": 0, "y_m": 0`, `"x_m": 4.5, "y_m": 0`))
    })

    expect expect_no_order(process, "tare\nweigh\n".repeat(2), 3).ends_with(job_changed)

    outcome = run_command(book_arguments)
    expect outcome.exit_code == 0 and outcome.stderr == "0 panes left to weigh.\n"
    expect outcome.stdout.lines()[1]
      == "   1  P3    W3         7.500        900.0        412.5        60.0      427.5"
  })
}

test "no order is printed once any figure or name in the job has changed" with scenarios {
  text = job_with_spare_opening()
  at = each(List.filled_by(text.size, index => index).filter(index => text[index].is_digit()))
  digit = if text[at] == '8' { "7" } else { "8" }
  on_site(text, () => {
    process = change_after_p3(arguments, () => {
      write_file("job.json", text[..at] + digit + text[at + 1..])
    })

    expect expect_no_order(process, "tare\nweigh\n".repeat(2), 3)
      .contains("glazing: the job job.json changed during this run")
  })
}

test "no order is printed once the job's panes have changed, or it isn't valid" with scenarios {
  lines = job_text().lines()
  changed = each(
    four_pane_job(),
    job_text_with(`, "blocks": ["W2"]`, ""),
    (lines[..14] + [lines[15], lines[14]] + lines[16..]).join("\n"),  // P2 is listed before P1.
    job_text_with(`"crane"`, `"note": "", "crane"`),
    job_text()[..100],
    "",
  )
  on_site(job_text(), () => {
    process =
      change_after_p3(each(arguments, book_arguments), () => { write_file("job.json", changed) })

    expect expect_no_order(process, "tare\nweigh\n".repeat(2), 3)
      .contains("glazing: the job job.json changed during this run")
  })
}

test "the order is printed if the job is only laid out differently, or has gone" with scenarios {
  lines = job_text().lines()
  changed: Text? = each(
    job_text().replace("  ", "\t").replace("\n", "\r\n"),
    job_text_with(`"x_m": 0, "y_m": 0`, `"y_m": 0.000, "x_m": "0"`),
    job_text_with(`60 }`, `60, "blocks": [] }`),
    (lines[..3] + [lines[4], lines[3]] + lines[5..9] + [lines[10], lines[9]] + lines[11..]).join(
      "\n"
    ),  // Two rows of the chart are swapped, and so are two openings.
    none,
  )
  on_site(job_text(), () => {
    process = change_after_p3(each(arguments, book_arguments), () => {
      if changed is some(text) { write_file("job.json", text) } else { remove_file("job.json") }
    })

    process.type_text("tare\nweigh\n".repeat(2))
    expect process.wait_for_exit(1s) == 0 and process.stdout() == example_order
  })
}

test "a job file with a rising chart or a misspelled field has no status" with scenarios {
  (original, changed, named) =
    each(("550", "900.1", "14.000"), (`"blocks": ["W3"]`, `"block": ["W3"]`, "block"))
  on_site(job_text_with(original, changed), () => {
    outcome = run_command("job.json --status")
    expect outcome.exit_code == 2 and outcome.stdout == "" and outcome.stderr.contains(named)
  })
}

test "the status allows each kept load 0.1 kg of rounding over the range" with scenarios {
  entries = [entry_text("P2", 85, 620.1), entry_text("P1", 85, 620.2)]
  with_book(entries, job_text_with("2000", "705"), () => {
    expect run_command(status_arguments)
      == CommandResult { exit_code: 1, stdout: status_lines("to weigh", "weighed", "too heavy") }
  })
}

test "a raised pane is set down for another's overload, and all else that's wrong is told"
    with scenarios, LoadCell = SteadyCell {} {
  too_heavy = "Set it down: pane P3's measured weight plus rigging is 1560.0 kg, "
    + "but the capacity at 10.817 m is 550.0 kg.\n"
  above_range = "As well as the overload below, "
    + "the load with pane P3 is over the cell's range of 2000.0 kg. Set it down.\n"
  not_saved = "As well as the overload below, "
    + "pane P3's weight couldn't be saved in the book: \"book.json\": the disk is full\n"
  (turn, is_disk_full, told_first): (Turn, Bool, Text) = each(
    (:stopped, false, ""),
    (:done, false, ""),
    (:too_heavy, false, too_heavy),
    (:above_range, false, above_range),
    (:done, true, not_saved),
    (:too_heavy, true, too_heavy + not_saved),
  )
  on_site(job_text(), () => {
    process = start_command(book_arguments)
    process.type_text("tare\n")
    wait_for(process, "P3: raise")
    write_file("book.json", book_text([entry_text("P2", 85, 915)]))
    if is_disk_full { set_disk_fault(:full) }

    expect expect_no_order(process, reply_for(turn, "weigh"), 1)
      == told_first + "The run can't go on with P3. Set it down.\n" + p2_overload
  })
}

test "an overload outranks a changed job, and that outranks a changed entry" with scenarios {
  (p3_weight, exit_code, message): (Kg, Int, Text) =
    each((600, 1, p3_overload), (410, 3, job_changed))
  on_site(job_text(), () => {
    process = change_after_p3(book_arguments, () => {
      write_file("job.json", job_text_with("2000", "1900"))
      write_file("book.json", book_text([entry_text("P3", 60, p3_weight)]))
    })

    expect expect_no_order(process, "tare\nweigh\n".repeat(2), exit_code).ends_with(message)
  })
}
