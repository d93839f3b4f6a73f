import ./pane { Opening }
import ./site { Point }

// Pane "A" is for opening "a", and so on.
fn pane_blocking(name: Name, blocks: List<Name>) -> Pane {
  opening = Opening { name: name.lower_ascii(), place: Point { x_m: 0, y_m: 0 } }
  Pane { name, opening, listed_weight: 100, rigging: 10, blocks }
}

fn order_of(panes: [Pane], late: [Text] = []) -> Text {
  sequence(panes, late).map(pane => pane.name).join("")
}

test "a pane waits for the openings that it blocks, and the others keep their order" {
  expect order_of([]) == ""
  expect order_of([pane_blocking("B", []), pane_blocking("A", [])]) == "BA"
  expect order_of([
    pane_blocking("A", ["c", "c"]),
    pane_blocking("B", []),
    pane_blocking("C", ["b"]),
    pane_blocking("D", []),
  ]) == "BCAD"
}

test "a ring is reported without the panes that only wait for it" {
  panes = [pane_blocking("A", ["b"]), pane_blocking("B", ["c"]), pane_blocking("C", ["b"])]
  expect sequence(panes) fails :ring(["B", "C"])
  expect sequence([pane_blocking("A", ["a"])]) fails :ring(["A"])
}

test "a pane can't block an opening that is never set" {
  expect sequence([pane_blocking("A", ["b"]), pane_blocking("B", ["z"])]) fails :never_set("B", "z")
}

test "late panes go behind those on site, in the order that the job lists them" {
  panes = ["A", "B", "C", "D"].map(name => pane_blocking(name, []))
  expect order_of(panes, late: ["A"]) == "BCDA"
  expect order_of(panes, late: ["C", "A", "C"]) == "BDAC"
  expect order_of(panes, late: ["D", "C", "B", "A"]) == "ABCD"
}

test "a pane on site still waits for a late pane's opening, and so do those that wait for it" {
  panes = [
    pane_blocking("A", ["b"]),
    pane_blocking("B", ["c"]),
    pane_blocking("C", []),
    pane_blocking("D", []),
    pane_blocking("E", []),
  ]

  expect order_of(panes, late: ["C"]) == "DECBA"
  expect order_of(panes, late: ["B"]) == "CDEBA"
  expect order_of(panes, late: ["C", "D"]) == "ECBAD"
}

test "a late pane doesn't go ahead of another for holding up a pane on site" {
  panes = [pane_blocking("A", []), pane_blocking("B", ["c"]), pane_blocking("C", [])]
  expect order_of(panes, late: ["C", "A"]) == "ACB"
}

test "late panes don't change why no order works" {
  panes = [pane_blocking("A", ["b"]), pane_blocking("B", ["a"]), pane_blocking("C", ["z"])]
  expect sequence(panes, each(["A"], ["A", "B"], ["C"])) fails :ring(["A", "B"])
}

// Tries every order, with the first listed panes first, and returns the first one that works.
fn first_working_order(left: [Pane]) -> Text? {
  if left.is_empty() { return "" }
  for next in left {
    rest = left.filter(pane => pane.name != next.name)
    if rest.any(pane => next.blocks.has(pane.opening.name)) { continue }
    if first_working_order(rest) is some(others) { return next.name + others }
  }

  none
}

fn is_ring(panes: [Pane], ring: [Name]) -> Bool {
  for at, name in ring {
    next_opening = ring[(at + 1) % ring.size].lower_ascii()
    if not panes.any(pane => pane.name == name and pane.blocks.has(next_opening)) { return false }
  }

  not ring.is_empty() and Set.of(ring).size == ring.size
}

test "four panes get the first order that works or a true ring, whatever is blocked or late" {
  names: List<Name> = ["A", "B", "C", "D"]
  var late = List<Text>()
  for name in names {
    if each(false, true) { late.push(name) }
  }

  for pattern in 0..4096 {
    var panes = List<Pane>(), bits = pattern
    for name in names {
      var blocks = List<Name>()
      for other in names.filter(other => other != name) {
        if bits % 2 == 1 { blocks.push(other.lower_ascii()) }
        bits /= 2
      }

      panes.push(pane_blocking(name, blocks))
    }

    order: Text? = order_of(panes, late) catch e {
      expect e is :ring(ring) and is_ring(panes, ring)
      none
    }

    expect order == first_working_order(panes.sorted_by(pane => late.has(pane.name)))
  }
}
