// A crane's load chart, which says how much it may lift at each reach.
import ./units { Metres, PositiveWeight }

pub type Radius = Metres where it > 0
pub data Row { radius_m: Radius, capacity_kg: PositiveWeight }

pub type Chart { pub readonly rows: List<Row> }
  // Each row reaches further than the ones before it, and allows no more.
  claim every far in 0..@rows.size {
    every near in 0..far {
      @rows[near].radius_m < @rows[far].radius_m
        and @rows[near].capacity_kg >= @rows[far].capacity_kg
    }
  }

pub type ChartError = empty | repeated(Radius) | rises(Radius)

ChartError is Shown {
  fn text(self) -> Text {
    match self {
      :empty => "the load chart has no rows"
      :repeated(radius) => "the load chart has two rows for {radius} m"
      :rises(radius) => "the load chart allows more at {radius} m than at a shorter reach"
    }
  }
}

// There's at least one row, and of any two, one reaches further and allows no more.
pub spec fn is_sound_chart(rows: [Row]) -> Bool {
  rows.size > 0 and every a in 0..rows.size {
    every b in 0..rows.size {
      if a != b and rows[a].radius_m <= rows[b].radius_m {
        rows[a].radius_m < rows[b].radius_m and rows[a].capacity_kg >= rows[b].capacity_kg
      }
    }
  }
}

// The rows may come in any order. A chart that rises is refused, since taking the longer reach's
// capacity would then overload the crane.
pub fn Chart.new(rows: [Row]) -> Chart {
  claim succeeds == is_sound_chart(rows)
  claim if succeeds { is_permutation(result.rows, rows) }

  if rows.is_empty() { fail ChartError.empty }
  sorted = rows.sorted_by(row => row.radius_m)
  for at in 1..sorted.size {
    near = sorted[at - 1]
    far = sorted[at]
    if far.radius_m == near.radius_m { fail ChartError.repeated(far.radius_m) }
    if far.capacity_kg > near.capacity_kg { fail ChartError.rises(far.radius_m) }
  }

  prove is_sound_chart(sorted)

  // A rule about every two rows doesn't depend on their order.
  proof permutation_all_pairs(sorted, rows, (a, b) => {
    a.radius_m > b.radius_m or (a.radius_m < b.radius_m and a.capacity_kg >= b.capacity_kg)
  })

  Chart { rows: sorted }
}

// Returns none if the reach is past the chart's last row.
pub fn Chart.capacity_at(self, reach: Metres) -> PositiveWeight? {
  claim (result is none) == every row in @rows { row.radius_m < reach }

  // It's the capacity of the nearest row that reaches at least as far.
  claim if result is some(capacity) {
    any row in @rows {
      row.radius_m >= reach
        and row.capacity_kg == capacity
        and every other in @rows { other.radius_m < reach or other.radius_m >= row.radius_m }
    }
  }

  // The crane is never allowed more here than the chart allows it closer in.
  claim if result is some(capacity) {
    every row in @rows {
      if row.radius_m <= reach { capacity <= row.capacity_kg }
    }
  }

  @rows.first_where(row => row.radius_m >= reach)?.capacity_kg
}
