import grants
import sim
import ./load_cell { Fault }
import ./obstacle { Obstacle }
import ./pane { Opening }
import ./site { Point }
import ./units { Kg }

type Mishap =
  | tare_fails
  | read_crashes
  | read_fails
  | read_too_high
  | read_too_low
  | pane_not_raised
  | pane_partly_raised

// A crew and a cell that share a hook. Each attempt suffers the next mishap, until they run out.
// Those attempts have heavier rigging, so that a test can tell whose tare was kept.
shared type Hook { mishaps: List<Mishap> = [], current: Mishap? = none, load: Kg = 0, zero: Kg = 0 }

Hook is Crew {
  fn ask(edit self, request: Request) -> Crew.ask {
    match request {
      :hang_rigging(_) => {
        @current = @mishaps.pop()
        @load = if @current is none { 85 } else { 140 }
      }
      :raise_pane(_) => match @current {
        some(:pane_not_raised) => {}
        some(:pane_partly_raised) => @load += 309.9
        else => @load += 620
      }
    }

    :done
  }

  fn tell(self, _message: Str) {}
}

Hook is LoadCell {
  forward open

  fn ping(self, _session: Session) -> LoadCell.ping { :ok }
  fn is_let_in(self, _session: Session, _has_plain_file: Bool) -> LoadCell.is_let_in { :ok(true) }
  fn end_process(self) -> LoadCell.end_process { :ok }

  fn tare(edit self, _session: Session, _range: PositiveWeight) -> LoadCell.tare {
    if @current == :tare_fails { return :ok(:failed(:garbled)) }
    @zero = @load
    :ok(:load(@zero))
  }

  fn read(self, _session: Session, range: PositiveWeight) -> LoadCell.read {
    match @current {
      some(:read_crashes) => panic("the link dropped")
      some(:read_fails) => :ok(:failed(:garbled))
      some(:read_too_high) => :ok(:load(range + 0.1))
      some(:read_too_low) => :ok(:load(-range - 0.1))
      else => :ok(:load(@load - @zero))
    }
  }
}

fn open_session() -> Session { Session.open(grants.readable("testdata/steady"), 2000) }

fn pane_named(name: Name, listed_weight: PositiveWeight = 620) -> Pane {
  opening = Opening { name: "W", place: Point { x_m: 0, y_m: 0 } }
  Pane { name, opening, listed_weight, rigging: 85, blocks: [] }
}

const weighed = Weighing { tare: 85, weight: 620 }

type Mishaps = List<Mishap> where it.size <= 20

test "whatever goes wrong, each reading follows a tare of its own" (mishaps: Mishaps) {
  sim.allow_panics(
    mishaps.count(mishap => mishap is :read_crashes | :read_too_high | :read_too_low)
  )
  with Crew, LoadCell = Hook { mishaps } {
    session = open_session()
    expect weigh(session, 2000, pane_named("P1")) == weighed
    expect weigh(session, 2000, pane_named("P2")) == weighed

    expect Crew.tell.calls.size == mishaps.size
    expect before LoadCell.read(_, _) { last LoadCell.tare returned :ok(:load(_)) }
    expect before LoadCell.read(_, _) {
      after LoadCell.read(_, _) returned _ { LoadCell.tare returned :ok(:load(_)) }
    }
  }
}

test "the guard stops a reading just past either end of the range" {
  sim.allow_panics(1)
  with Crew, LoadCell = Hook { mishaps: [each(:read_too_high, :read_too_low)] } {
    expect weigh(open_session(), 700, pane_named("P1")) == weighed
    expect Crew.tell.calls[0].args.message.contains("read outside the cell's range")
  }
}

test "the guard passes a reading at either end of the range" with Crew, LoadCell = Hook {} {
  LoadCell.read.answer_next(:ok(:load(-620)))
  expect weigh(open_session(), 620, pane_named("P1")) == weighed
  expect Crew.tell.calls.map(call => call.args.message) == [
    "P1 wasn't weighed: the cell read -620.0 kg, which is under half of the listed 620.0 kg. "
      + "Set it down and start again.",
  ]
}

test "the least weight that's used is half of the listed one" with Crew, LoadCell = Hook {} {
  (listed, least): (PositiveWeight, Kg) = each((410, 205), (410.1, 205.1), (0.1, 0.1))
  LoadCell.read.answer_next(:ok(:load(least - 0.1)))
  LoadCell.read.answer_next(:ok(:load(least)))
  expect weigh(open_session(), 2000, pane_named("P1", listed)).weight == least
}

// A cell that gives this tare whatever its range is.
data FixedTare { load: Kg }

FixedTare is LoadCell {
  forward open, ping, is_let_in, end_process

  fn tare(self, _session: Session, _range: PositiveWeight) -> LoadCell.tare { :ok(:load(@load)) }
  fn read(self, _session: Session, _range: PositiveWeight) -> LoadCell.read { :ok(:load(620)) }
}

test "the guard stops a tare just past either end of the range" with Crew = Hook {} {
  sim.allow_panics(1)
  Crew.ask.answer_next(:done)
  Crew.ask.answer_next(:stopped)
  with LoadCell = FixedTare { load: each(-700.1, 700.1) } {
    expect weigh(open_session(), 700, pane_named("P1")) fails Stopped { .. }
    expect Crew.tell.calls[0].args.message.contains("read outside the cell's range")
  }
}

test "the guard passes a tare at either end of the range" with Crew = Hook {} {
  load: Kg = each(-700, 700)
  with LoadCell = FixedTare { load } {
    expect weigh(open_session(), 700, pane_named("P1")).tare == load
  }
}

test "a reading that never comes is tried again" with Crew, LoadCell = Hook {} {
  LoadCell.read.answer_next(each(:timed_out, :malformed))
  expect weigh(open_session(), 2000, pane_named("P1")) == weighed
  expect LoadCell.tare.calls.size == 2
}

test "the cell isn't read after a tare that never answered" with Crew, LoadCell = Hook {} {
  LoadCell.tare.answer_next(each(:timed_out, :malformed))
  expect weigh(open_session(), 2000, pane_named("P1")) == weighed
  expect LoadCell.read.calls.size == 1
  expect before LoadCell.read(_, _) { last LoadCell.tare returned :ok(:load(_)) }
}

test "the library is restarted only for a setback that may last" with Crew, LoadCell = Hook {} {
  faults = Fault.all.map(fault => Answer.failed(fault))
  obstacles = Obstacle.all.map(obstacle => Answer.blocked(obstacle))
  answer = each(faults + obstacles + [Answer.crashed])

  // A load above the range is only tried again at the tare.
  if each(false, true) or answer == :failed(:above_range) {
    LoadCell.tare.answer_next(:ok(answer))
  } else {
    LoadCell.read.answer_next(:ok(answer))
  }

  expect weigh(open_session(), 2000, pane_named("P1")) == weighed
  may_last =
    answer is :failed(:busy | :no_receiver) | :blocked(:no_folder | :kept_out | :no_library)
  expect LoadCell.end_process.calls.size == if may_last { 1 } else { 0 }
}

test "the crew is told when trying again won't help, and what will" with Crew, LoadCell = Hook {} {
  LoadCell.tare.answer_next(:ok(:blocked(:link_out)))
  expect weigh(open_session(), 2000, pane_named("P1")) == weighed
  expect Crew.tell.calls.map(call => call.args.message) == [
    "P1 wasn't weighed: the receiver's load file is a link out of its folder. Set it down. "
      + "Trying again won't help until that's put right. "
      + "Have the receiver write that file inside the folder. "
      + "This run keeps its weights while it waits.",
  ]
}

test "a reading above the range is never tried again" with Crew, LoadCell = Hook {} {
  LoadCell.read.answer_next(:ok(:failed(:above_range)))
  expect weigh(open_session(), 700, pane_named("P1")) fails AboveRange { pane: "P1", range: 700 }
  expect Crew.ask.calls.size == 2 and Crew.tell never called
}

test "the crew can stop at either step" with Crew, LoadCell = Hook {} {
  if each(false, true) { Crew.ask.answer_next(:done) }
  Crew.ask.answer_next(:stopped)
  expect weigh(open_session(), 2000, pane_named("P1")) fails Stopped { pane: "P1" }
  expect LoadCell.read never called
}
