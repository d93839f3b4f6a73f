import ./pane { Opening }
import ./site { Point }

// Pane "A" is for opening "a", and so on.
fn pane_blocking(name: Name, blocks: List<Name>) -> Pane {
  opening = Opening { name: name.lower_ascii(), place: Point { x_m: 0, y_m: 0 } }
  Pane { name, opening, listed_weight: 100, rigging: 10, blocks }
}

fn order_of(panes: [Pane]) -> Text { sequence(panes).map(pane => pane.name).join("") }

test "a pane waits for the openings that it blocks, and the others keep their order" {
  expect order_of([]) == ""
  expect order_of([pane_blocking("B", []), pane_blocking("A", [])]) == "BA"
  expect order_of([
    pane_blocking("A", ["c", "c"]),
    pane_blocking("B", []),
    pane_blocking("C", ["b"]),
    pane_blocking("D", []),
  ]) == "BCAD"
}

test "a ring is reported without the panes that only wait for it" {
  panes = [pane_blocking("A", ["b"]), pane_blocking("B", ["c"]), pane_blocking("C", ["b"])]
  expect sequence(panes) fails :ring(["B", "C"])
  expect sequence([pane_blocking("A", ["a"])]) fails :ring(["A"])
}

test "a pane can't block an opening that is never set" {
  expect sequence([pane_blocking("A", ["b"]), pane_blocking("B", ["z"])]) fails :never_set("B", "z")
}

// Tries every way of continuing an order, with no cleverness.
fn can_finish(left: [Pane]) -> Bool {
  if left.is_empty() { return true }
  left.any(next => {
    rest = left.filter(pane => pane.name != next.name)
    rest.all(pane => not next.blocks.has(pane.opening.name)) and can_finish(rest)
  })
}

test "four panes are refused only if no order works, however they block each other" {
  names: List<Name> = ["A", "B", "C", "D"]
  for pattern in 0..4096 {
    var panes = List<Pane>(), bits = pattern
    for name in names {
      var blocks = List<Name>()
      for other in names.filter(other => other != name) {
        if bits % 2 == 1 { blocks.push(other.lower_ascii()) }
        bits /= 2
      }

      panes.push(pane_blocking(name, blocks))
    }

    is_ordered = (sequence(panes).size == 4) catch _ { false }
    expect is_ordered == can_finish(panes)
  }
}
