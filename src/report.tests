import grants
import ./crew { Crew }
import ./examples { WillingCrew, job_text, set_readings, set_tares }
import ./job { Job }
import ./load_cell { Session }
import ./plan { plan_lifts }
import ./units { Kg }

with Crew = WillingCrew {}

fn report_lines(readings: [Kg], tares: [Kg] = [60, 85, 85], text: Str = job_text()) -> List<Text> {
  set_readings(readings)
  set_tares(tares)
  session = Session.open(grants.readable("testdata/steady"), 2000)
  format_lifts(plan_lifts(Job.parse(text), session)).lines().map(line => "{line}")
}

test "each lift has a row, with its reach and margin" {
  expect report_lines([412.5, 478, 621]) == [
    "Lift  Pane  Opening  Reach m  Capacity kg  Measured kg  Rigging kg  Margin kg",
    "   1  P3    W3        10.817        550.0        412.5        60.0       77.5",
    "   2  P2    W2         7.500        900.0        478.0        85.0      337.0",
    "   3  P1    W1         6.000       1500.0        621.0        85.0      794.0",
  ]
}

test "a pane more than 5% from its listed weight is pointed out" {
  expect report_lines([430.5, 504.1, 588.9])[4..] == [
    "Check P2: it measured 504.1 kg, but is listed at 480.0 kg.",
    "Check P1: it measured 588.9 kg, but is listed at 620.0 kg.",
  ]
}

test "a pane exactly 5% from its listed weight isn't pointed out" {
  expect report_lines([389.5, 504, 589]).size == 4
}

test "rigging more than 5% over its listed weight is pointed out, after its pane's weight" {
  expect report_lines([410, 504.1, 588.9], tares: [63.1, 89.3, 85])[4..] == [
    "Check P3: its rigging measured 63.1 kg, but is listed at 60.0 kg.",
    "Check P2: it measured 504.1 kg, but is listed at 480.0 kg.",
    "Check P2: its rigging measured 89.3 kg, but is listed at 85.0 kg.",
    "Check P1: it measured 588.9 kg, but is listed at 620.0 kg.",
  ]
}

test "rigging that's light, or up to 5% over, isn't pointed out" {
  expect report_lines([410, 480, 620], tares: [63, 89.2, 0]).size == 4
}

test "any rigging is pointed out where none is listed" {
  text = job_text().replace("85", "0")
  expect report_lines([410, 480, 620], [60, 0, 0.1], text)[4..]
    == ["Check P1: its rigging measured 0.1 kg, but is listed at 0.0 kg."]
}
