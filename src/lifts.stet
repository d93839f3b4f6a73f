// Turns a job into lifts that have been ordered, weighed and checked against the chart.
import ./job { Job }
import ./load_cell { LoadCell, Session }
import ./order { can_be_ordered, keeps_access, sequence }
import ./pane { Name, Pane }
import ./site { reach, squared_distance }
import ./units { Kg, Metres, PositiveWeight, Weight }
import ./weighing { weigh }

pub type Lift {
  pub readonly pane: Pane,
  pub readonly reach: Metres,
  pub readonly capacity: PositiveWeight,
  pub readonly weight: PositiveWeight,
  pub readonly rigging: Weight,  // The heavier of the listed rigging and the tare.
}
  claim @weight + @rigging <= @capacity
  claim @weight * 2 >= @pane.listed_weight  // Any less, and the pane wasn't on the hook.

pub fn Lift.margin(self) -> Kg {
  claim result >= 0 and @weight + @rigging + result == @capacity

  @capacity - @weight - @rigging
}

pub type Basis = listed | measured
pub data OutOfReach { pane: Name, reach: Metres }
pub data TooHeavyToWeigh { pane: Name, load: Kg, range: Kg }
pub data Overload { pane: Name, basis: Basis, load: Kg, reach: Metres, capacity: Kg }

OutOfReach is Shown {
  fn text(self) -> Text {
    "pane {@pane} needs a reach of {@reach} m, which is past the load chart"
  }
}

TooHeavyToWeigh is Shown {
  fn text(self) -> Text {
    "pane {@pane}'s listed weight plus rigging is {@load} kg, but the cell's range is {@range} kg"
  }
}

Overload is Shown {
  fn text(self) -> Text {
    "pane {@pane}'s {@basis.name} weight plus rigging is {@load} kg, "
      + "but the capacity at {@reach} m is {@capacity} kg"
  }
}

// The lift's reach and capacity are those of its pane's opening, and the crane can carry it there.
spec fn is_within_chart(job: Job, lift: Lift) -> Bool {
  lift.reach == reach(job.crane, lift.pane.opening.place)
    and job.chart.capacity_at(lift.reach) == lift.capacity
    and lift.weight + lift.rigging <= lift.capacity
}

// The same rule from the crane's side, in terms of the plan and the chart's rows alone: some row
// covers both the true distance and the load, and no row closer in forbids that load.
pub proof fn the_crane_is_never_overloaded(job: Job, lift: Lift) {
  require is_within_chart(job, lift)

  claim any row in job.chart.rows {
    row.radius_m.units * row.radius_m.units >= squared_distance(job.crane, lift.pane.opening.place)
      and lift.weight + lift.rigging <= row.capacity_kg
  }

  claim every row in job.chart.rows {
    if row.radius_m.units * row.radius_m.units
        <= squared_distance(job.crane, lift.pane.opening.place) {
      lift.weight + lift.rigging <= row.capacity_kg
    }
  }
}

spec fn can_carry(job: Job, pane: Pane, weight: PositiveWeight, rigging: Kg) -> Bool {
  job.chart.capacity_at(reach(job.crane, pane.opening.place)) is some(allowed)
    and weight + rigging <= allowed
}

spec fn passes_on_paper(job: Job) -> Bool {
  can_be_ordered(job.panes)
    and every pane in job.panes { pane.listed_weight + pane.rigging <= job.cell_range }
    and every pane in job.panes { can_carry(job, pane, pane.listed_weight, pane.rigging) }
}

fn check_lift(job: Job, pane: Pane, weight: PositiveWeight, rigging: Weight, basis: Basis) -> Lift {
  proved require weight * 2 >= pane.listed_weight

  claim succeeds == can_carry(job, pane, weight, rigging)
  claim if succeeds {
    identical(result.pane, pane)
      and result.weight == weight
      and result.rigging == rigging
      and is_within_chart(job, result)
  }

  radius = reach(job.crane, pane.opening.place)
  capacity = job.chart.capacity_at(radius) else fail OutOfReach { pane: pane.name, reach: radius }
  load = weight + rigging
  if load > capacity {
    fail Overload { pane: pane.name, basis, load, reach: radius, capacity }
  }

  Lift { pane, reach: radius, capacity, weight, rigging }
}

pub fn plan_lifts(job: Job, session: Session) -> List<Lift> {
  claim if succeeds { is_permutation(result.map(lift => lift.pane), job.panes) }
  claim if succeeds { keeps_access(result.map(lift => lift.pane)) }

  // No pane that has been set is in the way of a later lift.
  claim if succeeds {
    every later in 0..result.size {
      every first in 0..later {
        not result[first].pane.blocks.has(result[later].pane.opening.name)
      }
    }
  }

  claim if succeeds {
    every lift in result { is_within_chart(job, lift) }
  }

  // A lift's weight and its rigging come from the same weighing of its pane.
  claim if succeeds {
    every lift in result {
      any weigh(_, _, pane) returned weighing {
        pane == lift.pane
          and lift.weight == weighing.weight
          and lift.rigging == max(lift.pane.rigging, weighing.tare)
      }
    }
  }

  // No margin is more than the load on the hook leaves, and so no load was over the capacity.
  claim if succeeds {
    every lift in result {
      any weigh(_, _, pane) returned weighing {
        pane == lift.pane
          and 0 <= lift.margin() <= lift.capacity - (weighing.tare + weighing.weight)
      }
    }
  }

  // Each tare and reading is checked against this job's own range.
  claim before weigh(_, range, _) { range == job.cell_range }
  claim before LoadCell.tare(_, range) { range == job.cell_range }
  claim before LoadCell.read(_, range) { range == job.cell_range }

  // A job that fails on paper is refused before the crew hooks anything.
  claim before weigh(_, _, _) { passes_on_paper(job) }

  // No weight is lost and taken again.
  claim if succeeds { weigh.calls.size == result.size }

  // Any other job is planned, unless the crew stops or a load is too much for the cell or crane.
  claim if fails and passes_on_paper(job) {
    weigh failed _
      or (last weigh(_, _, weighed) returned weighing
        and job.panes.has(weighed)
        and not can_carry(job, weighed, weighing.weight, max(weighed.rigging, weighing.tare)))
  }

  panes = sequence(job.panes)
  for pane in panes {
    load = pane.listed_weight + pane.rigging
    if load > job.cell_range {
      fail TooHeavyToWeigh { pane: pane.name, load, range: job.cell_range }
    }
  }

  for pane in panes {
    _ = check_lift(job, pane, pane.listed_weight, pane.rigging, :listed)
  }

  var lifts = List<Lift>()
  for at, pane in panes {
    invariant lifts.map(lift => lift.pane) == panes[..at]

    weighing = weigh(session, job.cell_range, pane)
    rigging = max(pane.rigging, weighing.tare)
    lifts.push(check_lift(job, pane, weighing.weight, rigging, :measured))
  }

  lifts
}
