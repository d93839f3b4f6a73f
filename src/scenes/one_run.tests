// Weighing a job in one run, with no book.
import server/scenarios { CommandResult, start_command }
import ../examples { job_text, set_readings, set_tares }
import ../main { arguments, on_site }
import ./helpers { run_job, tare_prompt, weigh_prompt }

test "a whole job is weighed and printed" with scenarios {
  set_tares([60, 85, 85])
  set_readings([412.5, 478, 621])
  run_job(job_text(), "tare\nweigh\n".repeat(3), outcome => {
    expect outcome.exit_code == 0 and outcome.stderr.starts_with(tare_prompt + weigh_prompt)
    expect outcome.stdout.lines().map(line => line.words().get(1)) == ["Pane", "P3", "P2", "P1"]
  })
}

test "only a step's own word moves the crew on" with scenarios {
  run_job(job_text(), "\nweigh\n Tare \r\ntare\nstopper\n STOP\nweigh\n", outcome => {
    expect outcome == CommandResult {
      exit_code: 3,
      stderr: tare_prompt.repeat(3)
        + weigh_prompt.repeat(3)
        + "glazing: stopped before pane P3 was weighed\n",
    }
  })
}

test "no order is printed if the replies end early" with scenarios {
  set_readings([410])
  run_job(job_text(), "tare\nweigh\n", outcome => {
    expect outcome.exit_code == 3 and outcome.stdout == ""
    expect outcome.stderr.ends_with("glazing: stopped before pane P2 was weighed\n")
  })
}

test "no order is printed if a pane measures too heavy" with scenarios {
  set_tares([60])
  set_readings([490.1])
  run_job(job_text(), "tare\nweigh\n", outcome => {
    expect outcome == CommandResult {
      exit_code: 1,
      stderr: tare_prompt
        + weigh_prompt
        + "glazing: pane P3's measured weight plus rigging is "
        + "550.1 kg, but the capacity at 10.817 m is 550.0 kg\n",
    }
  })
}

test "an order that can't be printed is an unfinished run" with scenarios {
  set_readings([412.5, 478, 621])
  on_site(job_text(), () => {
    process = start_command(arguments)
    process.close_output()
    process.type_text("tare\nweigh\n".repeat(3))
    expect process.wait_for_exit(10s) == 3
    expect process.stderr().lines().last()
      == "glazing: the lift order wasn't printed in full: \"standard output\": it's closed"
  })
}
