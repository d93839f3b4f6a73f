import grants
import ./examples {
  WillingCrew, book_text, entry_text, job_text, job_text_with, set_readings, set_tares,
}
import ./units { Kg }

with Crew = WillingCrew {}

fn plan(text: Str, readings: [Kg], tares: [Kg] = [60, 85, 85]) -> List<Lift> {
  set_readings(readings)
  set_tares(tares[..readings.size])
  plan_lifts(Job.parse(text), Session.open(grants.readable("testdata/steady"), 2000))
}

test "the panes are weighed in lift order, and the margins come from what was measured" {
  planned = plan(job_text(), [412.5, 478, 621])
  expect planned.map(lift => "{lift.pane.name} {lift.reach} {lift.margin()}")
    == ["P3 10.817 77.5", "P2 7.500 337.0", "P1 6.000 794.0"]
  expect before LoadCell.read(_, _) {
    LoadCell.tare.calls.size == LoadCell.read.calls.size + 1
      and last LoadCell.tare returned :ok(:load(_))
  }
}

test "a lift may use all of the capacity" {
  expect plan(job_text(), [490, 815, 1415]).all(lift => lift.margin() == 0)
}

test "a lift's rigging is the heavier of its listed rigging and its tare" {
  planned = plan(job_text(), [410, 480, 620], tares: [60.1, 84.9, -5])
  expect planned.map(lift => "{lift.rigging} {lift.margin()}")
    == ["60.1 79.9", "85.0 335.0", "85.0 795.0"]
}

test "a pane that measures too heavy stops the job at once" {
  expect plan(job_text(), [410, 815.1]) fails Overload {
    pane: "P2",
    basis: :measured,
    load: 900.1,
    limit: :capacity(7.5, 900),
  }

  expect LoadCell.tare.calls.size == 2
}

test "a pane that measures under half starts again, even if its tare is over the capacity" {
  planned = plan(job_text(), [412.5, 0.1, 478, 621], tares: [60, 1000, 85, 85])
  expect planned.map(lift => "{lift.pane.name} {lift.margin()}")
    == ["P3 77.5", "P2 337.0", "P1 794.0"]
  expect Crew.tell.calls.size == 1
}

test "a job that fails on paper is refused before anything is hooked" {
  expect plan(job_text_with("620", "1415.1"), []) fails Overload { pane: "P1", basis: :listed, .. }
  expect plan(job_text_with(`"x_m": 0, "y_m": 6`, `"x_m": 0.001, "y_m": 14`), []) fails Overload {
    pane: "P1",
    basis: :listed,
    load: 705,
    limit: :past_chart(14.001),
  }

  // This pane is over the chart as well.
  expect plan(job_text_with("620", "1915.1"), []) fails Overload {
    pane: "P1",
    basis: :listed,
    load: 2000.1,
    limit: :cell_range(2000),
  }

  expect Crew.ask never called
}

// Each of these is at least half of any example pane's listed weight, and may be too heavy for it.
type Tare = Kg where -50 <= it <= 150
type Reading = Kg where 310 <= it <= 520
data Trial { tare: Tare, weight: Reading, is_kept: Bool }

fn outcome_of(trials: [Trial], kept: Book) -> (List<Lift>, Text) {
  set_tares(trials.map(trial => trial.tare))
  set_readings(trials.map(trial => trial.weight))
  session = Session.open(grants.readable("testdata/steady"), 2000)
  planned = plan_lifts(Job.parse(job_text()), session, kept: kept) catch e { return ([], "{e}") }
  (planned, "")
}

test "kept weighings give just what they would in one run" (p3: Trial, p2: Trial, p1: Trial) {
  entries = [("P1", p1), ("P2", p2), ("P3", p3)]
    .filter(((_, trial)) => trial.is_kept)
    .map(((name, trial)) => entry_text(name, trial.tare, trial.weight))

  // Only P3 can be too heavy, and then the others aren't weighed.
  taken: List<Trial> = if p3.weight + max(p3.tare, 60) > 550 { [p3] } else { [p3, p2, p1] }
  expect outcome_of(taken.filter(trial => not trial.is_kept), Book.parse(book_text(entries)))
    == outcome_of(taken, Book.empty())
}
