// Decides how a weighing ends a run, and when the crew is told to set the pane down.
//
// If several things have gone wrong, the run ends with the first of these:
// 1. An overload in the book, whichever run saved it.
// 2. A load above the cell's range, a failed save, or a book that can't be read at a prompt.
// 3. A stop, or a pane on the hook that's too heavy for the chart.
import ./book_file { NotSaved }
import ./crew { Crew }
import ./lifts { Overload }
import ./pane { Name }
import ./units { PositiveWeight }
import ./watch { Unreadable, Watch }

// The crew ended the run before this pane had been weighed.
pub data Stopped { pane: Name }

Stopped is Shown {
  fn text(self) -> Text { "stopped before pane {@pane} was weighed" }
}

// With this pane raised, the gross load was too much for the cell, and so may be for the crane.
pub data AboveRange { pane: Name, range: PositiveWeight }

AboveRange is Shown {
  fn text(self) -> Text {
    "the load with pane {@pane} is over the cell's range of {@range} kg. Set it down."
  }
}

// What can go wrong once a pane has been raised and the cell read, apart from the pane's weight.
pub type Trouble = overload_in_book(Overload) | above_range(AboveRange) | not_saved(NotSaved)

// Ends the run if the book has an overload, or can't be read. `raised` is a pane that the crew has
// been asked to raise.
pub fn check_book(watch: Watch?, raised: Name? = none) {
  {
    if watch?.find_overload() is some(overload) { fail overload }
  } catch e {
    if raised is some(pane) { tell_to_set_down(pane) }
    fail e
  }
}

pub fn end_with_trouble(watch: Watch?, raised: Name, trouble: Trouble) -> never {
  claim if fails NotSaved(_) { trouble is :not_saved(_) }

  overload = match trouble {
    :overload_in_book(found) => found
    :above_range(above) => find_outranking(watch, "{above}") else fail above
    :not_saved(not_saved) => find_outranking(watch, "{not_saved}") else fail not_saved
  }

  tell_to_set_down(raised)
  fail overload
}

// Any trouble outranks the pane's own overload, but mustn't hide it, since the pane is on the hook.
// A run with no book just ends with the overload.
pub fn end_with_heavy_pane(watch: Watch?, overload: Overload, trouble: Trouble?) -> never {
  if trouble is some(outranking) {
    Crew.tell("Set it down: {overload}.")
    end_with_trouble(watch, overload.pane, outranking)
  }

  if watch is not none { tell_to_set_down(overload.pane) }
  fail overload
}

// Looks in the book for an overload. If there's one, the crew still hears of what it outranks.
fn find_outranking(watch: Watch?, outranked: Str) -> Overload? {
  overload = try (watch?.find_overload() catch Unreadable(_) { none })
  Crew.tell("As well as the overload below, {outranked}")
  overload
}

fn tell_to_set_down(pane: Name) { Crew.tell("The run can't go on with {pane}. Set it down.") }
