// Lays out the lift order for printing.
import unicode
import ./lifts { Lift }

const tolerance_percent = 5

const headings: List<Text> = [
  "Lift", "Pane", "Opening", "Reach m", "Capacity kg", "Measured kg", "Rigging kg", "Margin kg",
]

pub fn format_lifts(lifts: [Lift]) -> Text {
  var rows: List<List<Text>> = [headings]
  for at, lift in lifts { rows.push(cells(at + 1, lift)) }

  var text =
    unicode.format_table(rows, [:right, :left, :left, :right, :right, :right, :right, :right])
  for lift in lifts {
    if is_far_from_listed(lift) { text.add(weight_warning(lift)) }
  }

  text
}

fn cells(number: Int, lift: Lift) -> List<Text> {
  [
    "{number}",
    lift.pane.name,
    lift.pane.opening.name,
    "{lift.reach}",
    "{lift.capacity}",
    "{lift.weight}",
    "{lift.pane.rigging}",
    "{lift.margin()}",
  ]
}

// This may be the wrong pane, or one that was still partly on its stillage.
fn is_far_from_listed(lift: Lift) -> Bool {
  listed = lift.pane.listed_weight.units
  (lift.weight.units - listed).abs() * 100 > listed * tolerance_percent
}

fn weight_warning(lift: Lift) -> Text {
  pane = lift.pane
  "Check {pane.name}: it measured {lift.weight} kg, but is listed at {pane.listed_weight} kg.\n"
}
