// Weighs one pane, and starts again from the tare whenever that goes wrong.
import tasks
import ./book_checks { has_too_heavy }
import ./book_file
import ./crew { Crew, Request }
import ./ending { AboveRange, Stopped, check_book }
import ./lifts { Overload }
import ./load_cell { Answer, LoadCell, Session }
import ./pane { Name, Pane, Weighing }
import ./units { Kg, PositiveWeight }
import ./watch { Unreadable, Watch }

// Something that another attempt may get past, after the remedy if there is one.
type Setback { reason: Text, needs_restart: Bool = false, remedy: Text? = none }

const no_answer = Setback { reason: "the cell gave no usable answer" }
const crashed = Setback { reason: "the cell's library crashed, or read outside the cell's range" }

// There's no limit on attempts, since each waits for the crew, who can stop instead.
pub fn weigh(
  session: Session,
  range: PositiveWeight,
  pane: Pane,
  watch: Watch? = none,
) -> Weighing {
  claim if succeeds {
    weigh_once(pane: pane) returned result and result.weight <= range
  }

  claim if succeeds { result.weight * 2 >= pane.listed_weight }

  // Only the crew, a load above the range or the book can make it give up.
  claim if fails {
    weigh_once failed Stopped
      or weigh_once failed AboveRange
      or weigh_once failed Overload
      or weigh_once failed Unreadable
  }

  // Once an attempt reports any of those, there's no other.
  claim before weigh_once(_, _, _, _) {
    attempt never failed Stopped
      and attempt never failed AboveRange
      and attempt never failed Overload
      and attempt never failed Unreadable
  }

  claim before weigh_once(_, _, _, watched) { identical(watched, watch) }

  loop {
    setback = {
      return attempt(session, range, pane, watch)
    } catch e {
      match e {
        Setback(found) => found
        tasks.StopReport(_) => crashed
        Stopped(stopped) => fail stopped
        AboveRange(above) => fail above
        Overload(overload) => fail overload
        Unreadable(unreadable) => fail unreadable
      }
    }

    if setback.needs_restart { restart_library() }
    advice = if setback.remedy is some(remedy) {
      "Set it down. Trying again won't help until that's put right. {remedy} "
        + "This run keeps its weights while it waits."
    } else {
      "Set it down and start again."
    }

    Crew.tell("{pane.name} wasn't weighed: {setback.reason}. {advice}")
  }
}

// The isolation turns a crash of the library, or a broken guard on a reading, into a failure.
fn attempt(session: Session, range: PositiveWeight, pane: Pane, watch: Watch?) -> Weighing {
  tasks.isolated(() => weigh_once(session, range, pane, watch))
}

// The next tare starts the library again and reopens the session, as it does after a crash. If the
// process doesn't end, that tare meets the same fault, and this is tried again.
fn restart_library() {
  _ = tasks.isolated(() => LoadCell.end_process()) catch _ { return }
}

// Asks until the crew has done the step, or the run has to end. The book may change whenever
// they're waited for, and what it then shows outranks a stop.
fn ask_until_done(step: Request, watch: Watch?) {
  (pane, raised): (Name, Name?) = match step {
    :hang_rigging(name) => (name, none)
    :raise_pane(name) => (name, name)
  }

  check_book(watch)
  loop {
    answer = Crew.ask(step)
    if answer is :done { return }
    check_book(watch, raised)
    if answer is not :unclear { fail Stopped { pane } }
  }
}

// This is the last thing that the crew was asked to do, and they said that it's done.
spec fn has_just_done(step: Request) -> Bool {
  last Crew.ask(request) returned :done and request == step
}

// The rigging is tared out, so the reading is the pane's weight alone.
pub fn weigh_once(session: Session, range: PositiveWeight, pane: Pane, watch: Watch?) -> Weighing {
  // The steps go in this order: hang the rigging, tare, raise the pane, read.
  claim before LoadCell.tare(_, _) { has_just_done(:hang_rigging(pane.name)) }
  claim before Crew.ask(request) {
    request == :hang_rigging(pane.name)
      or (request == :raise_pane(pane.name) and last LoadCell.tare returned :ok(:load(_)))
  }

  claim before LoadCell.read(_, _) {
    last LoadCell.tare returned :ok(:load(_)) and has_just_done(:raise_pane(pane.name))
  }

  // Once the crew has been told to raise the pane, this attempt makes no other tare.
  claim before LoadCell.tare(_, _) {
    every Crew.ask(request) returned _ { request is not :raise_pane(_) }
  }

  // The crew is only asked for something if the book has been read since their last reply, and has
  // shown no overload.
  claim before Crew.ask(_) {
    if watch is some(watched) {
      book_file.read_book(watched.path) called
        and after Crew.ask(_) returned _ { book_file.read_book(watched.path) called }
        and every book_file.read_book(_) returned book {
          not has_too_heavy(book, watched.job, watched.panes)
        }
    }
  }

  // Nor are they asked again once they've stopped.
  claim before Crew.ask(_) { Crew.ask never returned :stopped }

  // No reading gets in from beyond either end of the range.
  claim every LoadCell.read(_, _) returned answer {
    if answer is :ok(:load(load)) { -range <= load <= range }
  }

  claim (fails Overload) == (Watch.find_overload returned some(_))
  claim (fails Unreadable) == (Watch.find_overload failed _)
  claim fails Overload
    or fails Unreadable
    or (fails Stopped) == (last Crew.ask returned answer and answer != :done)
  claim if fails Stopped(_) { last Crew.ask returned answer and answer != :unclear }
  claim (fails AboveRange) == (LoadCell.read returned :ok(:failed(:above_range)))

  // A reading is used just when it's at least half of the listed weight.
  claim succeeds
    == (last LoadCell.read returned :ok(:load(load)) and load * 2 >= pane.listed_weight)
  claim LoadCell.read.calls.size <= 1
  claim if succeeds {
    LoadCell.read returned :ok(:load(result.weight)) and result.weight <= range
  }

  // The tare is the one that the reading was measured from.
  claim LoadCell.tare.calls.size <= 1
  claim if succeeds {
    LoadCell.tare returned :ok(:load(result.tare)) and -range <= result.tare <= range
  }

  ask_until_done(:hang_rigging(pane.name), watch)
  :ok(tared) = session.tare(range) else fail no_answer
  tare = load_in(tared)

  ask_until_done(:raise_pane(pane.name), watch)
  :ok(reading) = session.read(range) else fail no_answer
  if reading is :failed(:above_range) { fail AboveRange { pane: pane.name, range } }
  weight = load_in(reading)

  // The pane is still on its stillage, or was already on the hook at the tare.
  if weight * 2 < pane.listed_weight {
    fail Setback {
      reason: "the cell read {weight} kg, "
        + "which is under half of the listed {pane.listed_weight} kg",
    }
  }

  Weighing { tare, weight }
}

fn load_in(answer: Answer) -> Kg {
  match answer {
    :load(load) => load
    :failed(fault) => fail Setback { reason: fault.message, needs_restart: fault.needs_restart }
    :blocked(obstacle) => fail Setback {
      reason: obstacle.message,
      needs_restart: obstacle.needs_restart(),
      remedy: obstacle.remedy,
    }
    :crashed => fail crashed
  }
}
