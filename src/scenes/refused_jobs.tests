// Jobs that are refused before any prompt, for a mistake in the file or because they fail on paper.
import server/scenarios { CommandResult }
import ../examples { job_text_with, job_with_spare_opening }
import ./helpers { run_job, tare_prompt }

fn expect_refusal(text: Str, exit_code: u8, message: Str) {
  run_job(text, "", outcome => {
    expect outcome == CommandResult { exit_code, stderr: "glazing: {message}\n" }
  })
}

test "a mistake in the job file is explained before any prompt" with scenarios {
  (original, changed, message) = each(
    (`["W3"]`, `["W4"]`, "pane P2 names opening W4, which isn't listed"),
    (`"name": "W2"`, `"name": "W1"`, "two openings are named W1"),
    (`"name": "P2"`, `"name": "P1"`, "two panes are named P1"),
    (`"opening": "W2"`, `"opening": "W1"`, "two panes are for opening W1"),
    (`"radius_m": 10`, `"radius_m": 6`, "the load chart has two rows for 6.000 m"),
    ("550", "900.1", "the load chart allows more at 14.000 m than at a shorter reach"),
  )
  expect_refusal(job_text_with(original, changed), 2, "job.json: {message}")
}

test "a ring of blocks is explained before any prompt" with scenarios {
  text = job_text_with(`60 }`, `60, "blocks": ["W2"] }`)
  expect_refusal(text, 1, "no order works, since these panes block each other: P2, P3")
}

test "a pane that blocks its own opening is explained before any prompt" with scenarios {
  expect_refusal(job_text_with(`["W3"]`, `["W2"]`), 1, "pane P2 blocks its own opening")
}

test "a block of an opening with no pane is explained before any prompt" with scenarios {
  text = job_with_spare_opening().replace(`["W3"]`, `["W4"]`)
  expect_refusal(text, 1, "pane P2 blocks opening W4, which no pane is for")
}

test "an opening past the chart is explained before any prompt" with scenarios {
  text = job_text_with(`"x_m": 9`, `"x_m": 19`)
  expect_refusal(text, 1, "pane P3 needs a reach of 19.925 m, which is past the load chart")
}

test "a pane that the cell can't weigh is explained before any prompt" with scenarios {
  (range, name, load) =
    each(("450.0", "P3", "470.0"), ("469.9", "P3", "470.0"), ("704.9", "P1", "705.0"))
  expect_refusal(
    job_text_with("2000", range),
    1,
    "pane {name}'s listed weight plus rigging is {load} kg, but the cell's range is {range} kg",
  )
}

test "a pane may be listed at exactly the cell's range" with scenarios {
  run_job(job_text_with("2000", "705"), "stop\n", outcome => {
    expect outcome == CommandResult {
      exit_code: 3,
      stderr: tare_prompt + "glazing: stopped before pane P3 was weighed\n",
    }
  })
}
