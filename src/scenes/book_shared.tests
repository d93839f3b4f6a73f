// Runs that share a book, where one may change an entry or save an overload under another.
import server/scenarios { remove_file, run_command, set_disk_fault, start_command, write_file }
import ../examples { book_text, entry_text, job_text, set_readings, set_tares }
import ../load_cell { LoadCell }
import ../main { book_arguments, on_site }
import ../units { Kg }
import ./helpers {
  SteadyCell, expect_book, expect_no_order, full_book, p3_overload, wait_for, with_book,
}

const p2_overload = "glazing: pane P2's measured weight plus rigging is 1000.0 kg, "
  + "but the capacity at 7.500 m is 900.0 kg\n"

// What a run meets at the prompt that it's waiting at.
type Turn = done | mistyped | stopped | garbled | above_range | too_heavy | disk_full

fn reply_for(turn: Turn, word: Str) -> Text {
  match turn {
    :done => {}
    :mistyped => return "what\n"
    :stopped => return "stop\n"
    :garbled => LoadCell.read.answer_next(:ok(:failed(:garbled)))
    :above_range => LoadCell.read.answer_next(:ok(:failed(:above_range)))
    :too_heavy => set_readings([1500])
    :disk_full => set_disk_fault(:full, optional: true)
  }

  "{word}\n"
}

// Makes NAME.json a job whose one pane has that name, and returns the arguments to weigh it.
fn one_pane_job(name: Str) -> Text {
  (site, _) = job_text().cut_text(`"panes"`)
  pane = `{ "name": "NAME", "opening": "W1", "weight_kg": 300, "rigging_kg": 40 }`
  write_file("{name}.json", site + `"panes": [` + pane.replace("NAME", name) + "]}")
  "{name}.json --cell testdata/steady --book book.json"
}

test "two jobs can be weighed into one book at once" with scenarios, LoadCell = SteadyCell {} {
  on_site(job_text(), () => {
    if each(false, true) { write_file("book.json", book_text(full_book())) }
    scenarios.check_concurrent(
      one_pane_job("A"),
      one_pane_job("B"),
      reads: ["A", "B", "job"].map(name => "{name}.json --status --book book.json"),
      first_input: "tare\nweigh\n",
      second_input: "tare\nweigh\n",
    )
  })
}

test "a run doesn't use or restore a weight that another has removed meanwhile" with scenarios {
  set_tares([85])
  set_readings([621])
  with_book([entry_text("P3", 60, 412.5), entry_text("P2", 85, 478)], () => {
    process = start_command(book_arguments)
    wait_for(process, "P1: hang")
    expect run_command("{book_arguments} --again P2").exit_code == 3

    process.type_text("tare\nweigh\n")
    expect process.wait_for_exit(1s) == 3 and process.stdout() == ""
    expect process.stderr().lines().last()
      == "glazing: pane P2's entry in the book changed during this run, so run it again"
    expect_book([entry_text("P3", 60, 412.5), entry_text("P1", 85, 621)])
  })
}

test "a run doesn't use a weight that another has replaced meanwhile" with scenarios {
  (tare, weight): (Kg, Kg) = each((85, 478.1), (85.1, 478))
  set_tares([tare, 85])
  set_readings([weight, 621])
  with_book([entry_text("P3", 60, 412.5), entry_text("P2", 85, 478)], () => {
    process = start_command(book_arguments)
    wait_for(process, "P1: hang")
    expect run_command("{book_arguments} --again P2", input: "tare\nweigh\n").exit_code == 3

    process.type_text("tare\nweigh\n")
    expect process.wait_for_exit(1s) == 3 and process.stdout() == ""
    expect_book([
      entry_text("P3", 60, 412.5),
      entry_text("P2", tare, weight),
      entry_text("P1", 85, 621),
    ])
  })
}

test "no pane is raised once another run has saved an overload" with scenarios {
  set_tares([60, 85, 60])
  set_readings([412.5, 915])
  on_site(job_text(), () => {
    process = start_command(book_arguments)
    wait_for(process, "P3: hang")
    expect run_command(book_arguments, input: "tare\nweigh\n".repeat(2)).exit_code == 1

    expect expect_no_order(process, "tare\nweigh\n".repeat(3), 1) == p2_overload
    expect_book([entry_text("P3", 60, 412.5), entry_text("P2", 85, 915)])
  })
}

test "the pane on the hook doesn't replace its own overload" with scenarios {
  set_tares([60, 60])
  set_readings([600, 412.5])
  on_site(job_text(), () => {
    process = start_command(book_arguments)
    process.type_text("tare\n")
    wait_for(process, "P3: raise")
    expect run_command(book_arguments, input: "tare\nweigh\n").exit_code == 1

    expect expect_no_order(process, "weigh\n", 1)
      == "The run can't go on with P3. Set it down.\n" + p3_overload
    expect_book([entry_text("P3", 60, 600)])
  })
}

test "an overload of an earlier pane ends the run, once the last one is saved" with scenarios {
  set_tares([60, 85, 85, 60])
  set_readings([412.5, 478, 600, 621])
  on_site(job_text(), () => {
    process = start_command(book_arguments)
    process.type_text("tare\nweigh\n".repeat(2) + "tare\n")
    wait_for(process, "P1: raise")
    expect run_command("{book_arguments} --again P3", input: "tare\nweigh\n").exit_code == 1

    expect expect_no_order(process, "weigh\n", 1)
      == "The run can't go on with P1. Set it down.\n" + p3_overload
    expect_book([entry_text("P3", 60, 600), entry_text("P2", 85, 478), entry_text("P1", 85, 621)])
  })
}

test "whenever an overload is saved, and whatever happens next, the run ends with it"
    with scenarios, LoadCell = SteadyCell {} {
  panes = ["P3", "P2", "P1"]
  (heavy, done, is_raised) = (each("P1", "P2", "P3"), each(0..3), each(false, true))
  turn = each(Turn.all)
  on_site(job_text(), () => {
    process = start_command(book_arguments)
    process.type_text("tare\nweigh\n".repeat(done))
    wait_for(process, "{panes[done]}: hang")
    if is_raised {
      process.type_text("tare\n")
      wait_for(process, "{panes[done]}: raise")
    }

    var entries = [entry_text(heavy, 85, 1600)]
      + panes[..done].filter(pane => pane != heavy).map(pane => entry_text(pane, 40, 310))
    write_file("book.json", book_text(entries))

    said = expect_no_order(process, reply_for(turn, if is_raised { "weigh" } else { "tare" }), 1)
    expect not said.contains("Then type") and said.contains("Set it down") == is_raised
    expect said.contains("glazing: pane {heavy}'s measured weight plus rigging is 1685.0 kg")

    if is_raised and panes[done] != heavy and turn is :done | :too_heavy {
      entries.push(entry_text(panes[done], 40, if turn is :done { 310 } else { 1500 }))
    }

    expect_book(entries)
  })
}

test "a raised pane is set down for another's overload, and all else that's wrong is told"
    with scenarios, LoadCell = SteadyCell {} {
  too_heavy = "Set it down: pane P3's measured weight plus rigging is 1560.0 kg, "
    + "but the capacity at 10.817 m is 550.0 kg.\n"
  above_range = "As well as the overload below, "
    + "the load with pane P3 is over the cell's range of 2000.0 kg. Set it down.\n"
  not_saved = "As well as the overload below, "
    + "pane P3's weight couldn't be saved in the book: \"book.json\": the disk is full\n"
  (turn, is_disk_full, told_first): (Turn, Bool, Text) = each(
    (:stopped, false, ""),
    (:done, false, ""),
    (:too_heavy, false, too_heavy),
    (:above_range, false, above_range),
    (:done, true, not_saved),
    (:too_heavy, true, too_heavy + not_saved),
  )
  on_site(job_text(), () => {
    process = start_command(book_arguments)
    process.type_text("tare\n")
    wait_for(process, "P3: raise")
    write_file("book.json", book_text([entry_text("P2", 85, 915)]))
    if is_disk_full { set_disk_fault(:full) }

    expect expect_no_order(process, reply_for(turn, "weigh"), 1)
      == told_first + "The run can't go on with P3. Set it down.\n" + p2_overload
  })
}

test "no pane is raised while the book can't be read" with scenarios {
  on_site(job_text(), () => {
    process = start_command(book_arguments)
    wait_for(process, "P3: hang")
    remove_file("book.json")
    write_file("book.json/other", "")
    expect expect_no_order(process, "tare\nweigh\n", 3)
      == "glazing: the book can no longer be read: \"book.json\": it's a folder\n"
  })
}
