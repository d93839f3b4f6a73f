// Puts the panes in an order in which none shuts the crew out of an empty opening.
import ./pane { Name, Pane }

pub type Deadlock =
  | never_set(pane: Name, opening: Name)  // The pane blocks an opening that has no pane.
  | ring(List<Name>)  // Each pane blocks the next one's opening, and the last blocks the first's.

Deadlock is Shown {
  fn text(self) -> Text {
    match self {
      :never_set(pane, opening) => "pane {pane} blocks opening {opening}, which no pane is for"
      :ring([pane]) => "pane {pane} blocks its own opening"
      :ring(panes) => "no order works, since these panes block each other: {panes.join(", ")}"
    }
  }
}

spec fn fills(panes: [Pane], opening: Name) -> Bool {
  any pane in panes { pane.opening.name == opening }
}

// Every opening that a pane blocks has been set by an earlier pane.
pub spec fn keeps_access(order: [Pane]) -> Bool {
  every at in 0..order.size {
    every blocked in order[at].blocks {
      any earlier in 0..at { order[earlier].opening.name == blocked }
    }
  }
}

pub spec fn can_be_ordered(panes: [Pane]) -> Bool {
  any order: List<Pane> { is_permutation(order, panes) and keeps_access(order) }
}

// From a late pane's turn on, each pane on site that's still to go blocks an opening that was empty
// at that turn. So the crew never waits for a delivery while there's a pane that they could set.
pub spec fn holds_up_no_free_pane(order: [Pane], late: [Text]) -> Bool {
  every turn in 0..order.size {
    every behind in turn..order.size {
      if late.has(order[turn].name) and not late.has(order[behind].name) {
        has_to_wait(order[behind], order, turn)
      }
    }
  }
}

// The pane blocks an opening that none of the lifts before this turn has set.
spec fn has_to_wait(pane: Pane, order: [Pane], turn: Int) -> Bool {
  any blocked in pane.blocks {
    every earlier in 0..turn { order[earlier].opening.name != blocked }
  }
}

fn is_free(pane: Pane, filled: Set<Name>) -> Bool {
  pane.blocks.all(blocked => filled.has(blocked))
}

// Each lift takes the first listed pane that is free to go, so the engineer's own order is kept
// wherever the blocks allow it. A pane that's named in `late` only goes when no pane on site can.
pub fn sequence(panes: [Pane], late: [Text] = []) -> List<Pane> {
  claim if succeeds { is_permutation(result, panes) and keeps_access(result) }
  claim if succeeds { holds_up_no_free_pane(result, late) }
  claim if fails { not can_be_ordered(panes) }

  late_names = Set.of(late)
  var waiting = copy panes, order = List<Pane>(), filled = Set<Name>()
  while not waiting.is_empty() {
    invariant is_permutation(order + waiting, panes), keeps_access(order)
    invariant every opening in filled { fills(order, opening) }
    invariant every pane in order { filled.has(pane.opening.name) }
    invariant holds_up_no_free_pane(order, late)
    invariant every turn in 0..order.size {
      every pane in waiting {
        if late.has(order[turn].name) and not late.has(pane.name) { has_to_wait(pane, order, turn) }
      }
    }

    on_site = waiting.find_where(pane => is_free(pane, filled) and not late_names.has(pane.name))
    next = on_site else waiting.find_where(pane => is_free(pane, filled)) else {
      prove every other: List<Pane> {
        if is_permutation(other, panes) { not keeps_access(other) }
      } by {
        nothing_can_go_first(other, waiting, filled)
      }

      fail find_deadlock(waiting, filled)
    }

    pane = waiting.remove(next)
    filled.add(pane.opening.name)
    order.push(pane)
  }

  order
}

// Finds the cause when every waiting pane blocks an empty opening, by following those blocks. That
// leaves out the panes that are only held up by others.
fn find_deadlock(waiting: [Pane], filled: Set<Name>) -> Deadlock {
  var trail = List<Size>(), at: Size = 0
  loop {
    if trail.find(at) is some(start) { return :ring(trail[start..].map(i => waiting[i].name)) }
    trail.push(at)
    blocked = waiting[at].blocks.first_where(opening => not filled.has(opening))
      else panic("a waiting pane blocks an empty opening")
    at = waiting.find_where(pane => pane.opening.name == blocked)
      else return :never_set(waiting[at].name, blocked)
  }
}

// If each waiting pane blocks an opening that only a waiting pane could fill, then whichever of
// them comes first in an order shuts the crew out.
proof fn nothing_can_go_first(order: [Pane], waiting: [Pane], filled: Set<Name>) {
  require waiting.size > 0 and order.has(waiting[0])
  require every pane in waiting {
    any blocked in pane.blocks { not filled.has(blocked) }
  }

  require every pane in order { waiting.has(pane) or filled.has(pane.opening.name) }

  claim not keeps_access(order)

  if order.find_where(pane => waiting.has(pane)) is some(first) {
    prove every earlier in 0..first { filled.has(order[earlier].opening.name) }
    prove any blocked in order[first].blocks { not filled.has(blocked) }
  }
}

// The rule from the crew's side: where no two panes share an opening, no pane that has been set is
// in the way of a later lift.
pub proof fn nobody_is_shut_out(order: [Pane], first: Size, later: Size) {
  require keeps_access(order), first < later < order.size
  require every b in 0..order.size {
    every a in 0..b { order[a].opening.name != order[b].opening.name }
  }

  claim not order[first].blocks.has(order[later].opening.name)
}
