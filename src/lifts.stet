// Checks a lift against the crane's chart, and a whole job on paper.
import ./job { Job }
import ./order { can_be_ordered, sequence }
import ./pane { Name, Pane, Weighing }
import ./site { reach, squared_distance }
import ./units { Kg, Metres, PositiveWeight, Weight }

pub type Lift {
  pub readonly pane: Pane,
  pub readonly reach: Metres,
  pub readonly capacity: PositiveWeight,
  pub readonly weight: PositiveWeight,
  pub readonly rigging: Weight,  // The heavier of the listed rigging and the tare.
}
  claim @weight + @rigging <= @capacity
  claim @weight * 2 >= @pane.listed_weight  // Any less, and the pane wasn't on the hook.

pub fn Lift.margin(self) -> Kg {
  claim result >= 0 and @weight + @rigging + result == @capacity

  @capacity - @weight - @rigging
}

pub type Basis = listed | measured

// What a load is too much for.
pub type Limit =
  | capacity(reach: Metres, capacity: Kg)
  | past_chart(reach: Metres)  // The crane may lift nothing there.
  | cell_range(Kg)

// `load` is the pane's weight plus its rigging.
pub data Overload { pane: Name, basis: Basis, load: Kg, limit: Limit }

Overload is Shown {
  fn text(self) -> Text {
    load = "pane {@pane}'s {@basis.name} weight plus rigging is {@load} kg"
    match @limit {
      :capacity(reach, capacity) => "{load}, but the capacity at {reach} m is {capacity} kg"
      :past_chart(reach) => "pane {@pane} needs a reach of {reach} m, which is past the load chart"
      :cell_range(range) => "{load}, but the cell's range is {range} kg"
    }
  }
}

// The lift's reach and capacity are those of its pane's opening, and the crane can carry it there.
pub spec fn is_within_chart(job: Job, lift: Lift) -> Bool {
  lift.reach == reach(job.crane, lift.pane.opening.place)
    and job.chart.capacity_at(lift.reach) == lift.capacity
    and lift.weight + lift.rigging <= lift.capacity
}

// The same rule from the crane's side, in terms of the plan and the chart's rows alone: some row
// covers both the true distance and the load, and no row closer in forbids that load.
pub proof fn the_crane_is_never_overloaded(job: Job, lift: Lift) {
  require is_within_chart(job, lift)

  claim any row in job.chart.rows {
    row.radius_m.units * row.radius_m.units >= squared_distance(job.crane, lift.pane.opening.place)
      and lift.weight + lift.rigging <= row.capacity_kg
  }

  claim every row in job.chart.rows {
    if row.radius_m.units * row.radius_m.units
        <= squared_distance(job.crane, lift.pane.opening.place) {
      lift.weight + lift.rigging <= row.capacity_kg
    }
  }
}

pub spec fn can_carry(job: Job, pane: Pane, weight: PositiveWeight, rigging: Kg) -> Bool {
  job.chart.capacity_at(reach(job.crane, pane.opening.place)) is some(allowed)
    and weight + rigging <= allowed
}

pub spec fn passes_on_paper(job: Job) -> Bool {
  can_be_ordered(job.panes)
    and every pane in job.panes { pane.listed_weight + pane.rigging <= job.cell_range }
    and every pane in job.panes { can_carry(job, pane, pane.listed_weight, pane.rigging) }
}

fn check_lift(job: Job, pane: Pane, weight: PositiveWeight, rigging: Weight, basis: Basis) -> Lift {
  proved require weight * 2 >= pane.listed_weight

  claim succeeds == can_carry(job, pane, weight, rigging)
  claim if succeeds {
    identical(result.pane, pane)
      and result.weight == weight
      and result.rigging == rigging
      and is_within_chart(job, result)
  }

  radius = reach(job.crane, pane.opening.place)
  load = weight + rigging
  capacity = job.chart.capacity_at(radius)
    else fail Overload { pane: pane.name, basis, load, limit: :past_chart(radius) }
  if load > capacity {
    fail Overload { pane: pane.name, basis, load, limit: :capacity(radius, capacity) }
  }

  Lift { pane, reach: radius, capacity, weight, rigging }
}

// Returns the panes in lift order.
pub fn check_on_paper(job: Job, late: [Text]) -> List<Pane> {
  claim succeeds == passes_on_paper(job)
  claim if succeeds { result == sequence(job.panes, late) }
  claim if succeeds {
    every later in 0..result.size {
      every first in 0..later { not result[first].blocks.has(result[later].opening.name) }
    }
  }

  panes = sequence(job.panes, late)
  for pane in panes {
    load = pane.listed_weight + pane.rigging
    if load > job.cell_range {
      fail Overload { pane: pane.name, basis: :listed, load, limit: :cell_range(job.cell_range) }
    }
  }

  for pane in panes {
    _ = check_lift(job, pane, pane.listed_weight, pane.rigging, :listed)
  }

  panes
}

pub fn check_measured(job: Job, pane: Pane, weighing: Weighing) -> Lift {
  proved require weighing.weight * 2 >= pane.listed_weight

  check_lift(job, pane, weighing.weight, max(pane.rigging, weighing.tare), :measured)
}

pub spec fn is_from(lift: Lift, weighing: Weighing) -> Bool {
  lift.weight == weighing.weight and lift.rigging == max(lift.pane.rigging, weighing.tare)
}
