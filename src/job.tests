import ./examples { job_text, job_text_with }

fn parse_with(original: Str, changed: Str) -> Job { Job.parse(job_text_with(original, changed)) }

test "each pane is matched with its opening" {
  job = Job.parse(job_text())
  expect job.crane == Point { x_m: 0, y_m: 0 } and job.cell_range == 2000
  expect job.chart.capacity_at(7) == 900
  expect job.panes.size == 3
  expect job.panes[1] == Pane {
    name: "P2",
    opening: Opening { name: "W2", place: Point { x_m: 4.5, y_m: 6 } },
    listed_weight: 480,
    rigging: 85,
    blocks: ["W3"],
  }
}

test "names that are repeated or unknown are refused" {
  expect parse_with(`"name": "W2"`, `"name": "W1"`) fails JobError.repeated_opening("W1")
  expect parse_with(`"name": "P2"`, `"name": "P1"`) fails JobError.repeated_pane("P1")
  expect parse_with(`"opening": "W2"`, `"opening": "W1"`) fails JobError.shared_opening("W1")
  expect parse_with(`"opening": "W2"`, `"opening": "W9"`) fails JobError.unknown_opening("P2", "W9")
  expect parse_with(`["W3"]`, `["W9"]`) fails JobError.unknown_opening("P2", "W9")
}

test "a name is repeated if it only differs in ways that the crew can't see" {
  (first, second) = each(
    ("A1", "A1 "),
    ("A1", " A1"),
    ("A1", "A1\u{a0}"),
    ("A1", "A\u{200b}1"),
    ("A1", "\u{feff}A1"),
    ("Bay 1", "Bay\u{a0}1"),
    ("Bay 1", "Bay  1"),
    ("Fa\u{e7}ade", "Fac\u{327}ade"),
  )
  expect Job.parse(
    job_text().replace("P1", first).replace("P2", second)
  ) fails JobError.repeated_pane(second)
  expect Job.parse(
    job_text().replace("W1", first).replace("W2", second)
  ) fails JobError.repeated_opening(second)
}

test "a misspelled, repeated or missing field is refused" {
  expect parse_with(`["W3"]`, `["W3"], "blocks": []`) fails json.Error { .. }
  expect parse_with(`"blocks": ["W3"]`, `"block": ["W3"]`) fails json.Error { .. }
  expect parse_with(`, "rigging_kg": 60`, "") fails json.Error { .. }
}

test "a weight is refused if it's out of range or would have to be rounded" {
  weight = each("0", "-410", "410.05", "1e30", `"heavy"`)
  expect parse_with("410", weight) fails json.Error { path: "panes[2].weight_kg", .. }
}

test "a negative rigging weight, which would hide an overload, is refused" {
  expect parse_with(`60 }`, `0 }`).panes[2].rigging == 0
  expect parse_with(`60 }`, `-0.1 }`) fails json.Error { path: "panes[2].rigging_kg", .. }
}

test "any other number is refused just past its limits, and is never rounded" {
  (original, changed, field) = each(
    (`"radius_m": 6`, `"radius_m": 0`, "chart[0].radius_m"),
    (`"radius_m": 6`, `"radius_m": 5.9999`, "chart[0].radius_m"),
    ("550", "0", "chart[2].capacity_kg"),
    ("550", "549.99", "chart[2].capacity_kg"),
    ("2000", "0", "cell_range_kg"),
    ("2000", "1000000000.1", "cell_range_kg"),
    (`60 }`, `1000000000.1 }`, "panes[2].rigging_kg"),
    (`"x_m": 9`, `"x_m": 9.0001`, "openings[2].x_m"),
    (`"x_m": 9`, `"x_m": 1000000.001`, "openings[2].x_m"),
    (`"y_m": 0`, `"y_m": -1000000.001`, "crane.y_m"),
  )
  expect parse_with(original, changed) fails json.Error { path: field, .. }
}

test "a name that can't be shown on one line is refused" {
  name = each(`" "`, `"P3\nP4"`, `"P3\u001b[2J"`, `"P3\u009b2J"`, `"P\u202e31"`)
  expect parse_with(`"P3"`, name) fails json.Error { path: "panes[2].name", .. }
}

test "a name with nothing to see is refused" {
  name = each("\u{ad}", "\u{3164}", "\u{fe0f} \u{200b}")
  expect parse_with("P3", name) fails json.Error { path: "panes[2].name", .. }
}

test "a damaged file never causes a panic" (position: u16, new_byte: u8?) {
  var source = job_text().into_bytes()
  at = Int(position) % source.size
  if new_byte is some(byte) { source[at] = byte } else { source.truncate(at) }
  _ = Job.parse(source) catch _ { return }
}
