// Lays out the lift order for printing.
import unicode
import ./lifts { Lift }

const tolerance_percent = 5

const headings: List<Text> = [
  "Lift", "Pane", "Opening", "Reach m", "Capacity kg", "Measured kg", "Rigging kg", "Margin kg",
]

// Each of the lift's figures is under its own heading.
spec fn is_row_for(row: [Text], number: Int, lift: Lift) -> Bool {
  row.size == headings.size and every column, heading in headings {
    row[column] == match heading {
      "Lift" => "{number}"
      "Pane" => lift.pane.name
      "Opening" => lift.pane.opening.name
      "Reach m" => "{lift.reach}"
      "Capacity kg" => "{lift.capacity}"
      "Measured kg" => "{lift.weight}"
      "Rigging kg" => "{lift.rigging}"
      else => "{lift.margin()}"
    }
  }
}

pub fn format_lifts(lifts: [Lift]) -> Text {
  // The table has a row for each lift, in their order.
  claim any unicode.format_table(rows, _) returned table {
    result.starts_with(table)
      and rows.size == lifts.size + 1
      and rows[0] == headings
      and every at in 0..lifts.size { is_row_for(rows[at + 1], at + 1, lifts[at]) }
  }

  var rows: List<List<Text>> = [headings]
  for at, lift in lifts { rows.push(cells(at + 1, lift)) }

  var text =
    unicode.format_table(rows, [:right, :left, :left, :right, :right, :right, :right, :right])
  for lift in lifts {
    if is_far_from_listed(lift) { text.add(weight_warning(lift)) }
    if has_heavy_rigging(lift) { text.add(rigging_warning(lift)) }
  }

  text
}

fn cells(number: Int, lift: Lift) -> List<Text> {
  claim is_row_for(result, number, lift)

  [
    "{number}",
    lift.pane.name,
    lift.pane.opening.name,
    "{lift.reach}",
    "{lift.capacity}",
    "{lift.weight}",
    "{lift.rigging}",
    "{lift.margin()}",
  ]
}

// This may be the wrong pane, or one that was still partly on its stillage.
fn is_far_from_listed(lift: Lift) -> Bool {
  listed = lift.pane.listed_weight.units
  (lift.weight.units - listed).abs() * 100 > listed * tolerance_percent
}

fn weight_warning(lift: Lift) -> Text {
  pane = lift.pane
  "Check {pane.name}: it measured {lift.weight} kg, but is listed at {pane.listed_weight} kg.\n"
}

fn has_heavy_rigging(lift: Lift) -> Bool {
  listed = lift.pane.rigging.units
  (lift.rigging.units - listed) * 100 > listed * tolerance_percent
}

fn rigging_warning(lift: Lift) -> Text {
  pane = lift.pane
  "Check {pane.name}: its rigging measured {lift.rigging} kg, but is listed at {pane.rigging} kg.\n"
}
