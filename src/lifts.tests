import grants
import ./crew { Crew }
import ./examples { WillingCrew, job_text, job_text_with, set_readings, set_tares }

with Crew = WillingCrew {}

fn plan(text: Str, readings: [Kg], tares: [Kg] = [60, 85, 85]) -> List<Lift> {
  set_readings(readings)
  set_tares(tares[..readings.size])
  plan_lifts(Job.parse(text), Session.open(grants.readable("testdata/steady"), 2000))
}

test "the panes are weighed in lift order, and the margins come from what was measured" {
  lifts = plan(job_text(), [412.5, 478, 621])
  expect lifts.map(lift => "{lift.pane.name} {lift.reach} {lift.margin()}")
    == ["P3 10.817 77.5", "P2 7.500 337.0", "P1 6.000 794.0"]
  expect before LoadCell.read(_, _) {
    LoadCell.tare.calls.size == LoadCell.read.calls.size + 1 and last LoadCell.tare returned :ok(_)
  }
}

test "a lift may use all of the capacity" {
  expect plan(job_text(), [490, 815, 1415]).all(lift => lift.margin() == 0)
}

test "a lift's rigging is the heavier of its listed rigging and its tare" {
  lifts = plan(job_text(), [410, 480, 620], tares: [60.1, 84.9, -5])
  expect lifts.map(lift => "{lift.rigging} {lift.margin()}")
    == ["60.1 79.9", "85.0 335.0", "85.0 795.0"]
}

test "a pane that measures too heavy stops the job at once" {
  expect plan(job_text(), [410, 815.1]) fails Overload {
    pane: "P2",
    basis: :measured,
    load: 900.1,
    reach: 7.5,
    capacity: 900,
  }

  expect LoadCell.tare.calls.size == 2
}

test "a pane that measures under half starts again, even if its tare is over the capacity" {
  lifts = plan(job_text(), [412.5, 0.1, 478, 621], tares: [60, 1000, 85, 85])
  expect lifts.map(lift => "{lift.pane.name} {lift.margin()}")
    == ["P3 77.5", "P2 337.0", "P1 794.0"]
  expect Crew.tell.calls.size == 1
}

test "a job that fails on paper is refused before anything is hooked" {
  expect plan(job_text_with("620", "1415.1"), []) fails Overload { pane: "P1", basis: :listed, .. }
  expect plan(job_text_with(`"x_m": 0, "y_m": 6`, `"x_m": 0.001, "y_m": 14`), []) fails OutOfReach {
    pane: "P1",
    reach: 14.001,
  }

  // This pane is over the chart as well.
  expect plan(job_text_with("620", "1915.1"), []) fails TooHeavyToWeigh {
    pane: "P1",
    basis: :listed,
    load: 2000.1,
    range: 2000,
  }

  expect Crew.ask never called
}
