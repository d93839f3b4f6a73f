// The example job, and stand-ins for the crew and the cell, for the other modules' tests.
import ./crew { Crew, Request }
import ./load_cell { LoadCell }
import ./units { Kg }

const example_file: [u8] = embed "../example/job.json"

pub fn job_text() -> Text { example_file.utf8() else panic("the example is UTF-8") }

pub fn job_text_with(original: Str, changed: Str) -> Text {
  expect job_text().count(original) == 1
  job_text().replace(original, changed)
}

// The example with a fourth opening, W4, that no pane is for.
pub fn job_with_spare_opening() -> Text {
  job_text_with(`"openings": [`, `"openings": [{ "name": "W4", "x_m": -8, "y_m": 6 },`)
}

// The example with a fourth pane, P4, and with P2 as the only pane that blocks an opening, W3.
pub fn four_pane_job() -> Text {
  pane = `{ "name": "P4", "opening": "W4", "weight_kg": 500, "rigging_kg": 85 }`
  job_with_spare_opening()
    .replace(`["W2"]`, "[]")
    .replace(`"rigging_kg": 60 }`, `"rigging_kg": 60 }, ` + pane)
}

// A crew that does all that it's asked.
pub data WillingCrew {}

pub WillingCrew is Crew {
  fn ask(self, _request: Request) -> Crew.ask { :done }
  fn tell(self, _message: Str) {}
}

// Sets the cell's next readings. Any tare that isn't set is the real library's.
pub fn set_readings(readings: [Kg]) {
  for reading in readings { LoadCell.read.answer_next(:ok(:load(reading))) }
}

pub fn set_tares(tares: [Kg]) {
  for tare in tares { LoadCell.tare.answer_next(:ok(:load(tare))) }
}

// An entry of a book, with the pane's listed figures from the jobs above if it's there.
pub fn entry_text(pane: Str, tare: Kg, weight: Kg) -> Text {
  (listed, rigging): (Kg, Kg) = match pane {
    "P1" => (620, 85)
    "P2" => (480, 85)
    "P3" => (410, 60)
    "P4" => (500, 85)
    else => (300, 40)
  }

  """
    \{"pane": "{pane}", "listed_kg": {listed}, "listed_rigging_kg": {rigging},
     "tare_kg": {tare}, "weight_kg": {weight}}
    """
}

pub fn book_text(entries: [Text]) -> Text { `{"weighings": [` + entries.join(", ") + "]}" }
