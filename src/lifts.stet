// Turns a job into lifts that have been ordered, weighed and checked against the chart.
import ./job { Job }
import ./load_cell { LoadCell, Session }
import ./order { keeps_access, sequence }
import ./pane { Name, Pane }
import ./site { reach }
import ./units { Kg, Metres, PositiveWeight }
import ./weighing { weigh }

pub type Lift {
  pub readonly pane: Pane,
  pub readonly reach: Metres,
  pub readonly capacity: PositiveWeight,
  pub readonly weight: PositiveWeight,
}
  claim @weight + @pane.rigging <= @capacity

pub fn Lift.margin(self) -> Kg {
  claim result >= 0 and @weight + @pane.rigging + result == @capacity

  @capacity - @weight - @pane.rigging
}

pub type Basis = listed | measured
pub data OutOfReach { pane: Name, reach: Metres }
pub data Overload { pane: Name, basis: Basis, load: Kg, reach: Metres, capacity: Kg }

OutOfReach is Shown {
  fn text(self) -> Text {
    "pane {@pane} needs a reach of {@reach} m, which is past the load chart"
  }
}

Overload is Shown {
  fn text(self) -> Text {
    "pane {@pane}'s {@basis.name} weight plus rigging is {@load} kg, "
      + "but the capacity at {@reach} m is {@capacity} kg"
  }
}

// The lift's reach and capacity are those of its pane's opening, and the crane can carry it there.
spec fn is_within_chart(job: Job, lift: Lift) -> Bool {
  lift.reach == reach(job.crane, lift.pane.opening.place)
    and job.chart.capacity_at(lift.reach) == lift.capacity
    and lift.weight + lift.pane.rigging <= lift.capacity
}

fn check_lift(job: Job, pane: Pane, weight: PositiveWeight, basis: Basis) -> Lift {
  claim succeeds
    == (job.chart.capacity_at(reach(job.crane, pane.opening.place)) is some(allowed)
      and weight + pane.rigging <= allowed)
  claim if succeeds {
    identical(result.pane, pane) and result.weight == weight and is_within_chart(job, result)
  }

  radius = reach(job.crane, pane.opening.place)
  capacity = job.chart.capacity_at(radius) else fail OutOfReach { pane: pane.name, reach: radius }
  load = weight + pane.rigging
  if load > capacity {
    fail Overload { pane: pane.name, basis, load, reach: radius, capacity }
  }

  Lift { pane, reach: radius, capacity, weight }
}

pub fn plan_lifts(job: Job, session: Session) -> List<Lift> {
  claim if succeeds { is_permutation(result.map(lift => lift.pane), job.panes) }
  claim if succeeds { keeps_access(result.map(lift => lift.pane)) }
  claim if succeeds {
    every lift in result { is_within_chart(job, lift) }
  }

  claim if succeeds {
    every lift in result {
      weigh(range: job.cell_range, pane: lift.pane.name) returned lift.weight
    }
  }

  // Each reading is checked against this job's own range.
  claim before LoadCell.read(_, range) { range == job.cell_range }

  panes = sequence(job.panes)

  // A job that fails on paper is refused before the crew hooks anything.
  for pane in panes { _ = check_lift(job, pane, pane.listed_weight, :listed) }

  var lifts = List<Lift>()
  for at, pane in panes {
    invariant lifts.map(lift => lift.pane) == panes[..at]

    weight = weigh(session, job.cell_range, pane.name)
    lifts.push(check_lift(job, pane, weight, :measured))
  }

  lifts
}
