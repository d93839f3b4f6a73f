// Follows the receiver when it, the run's folder or the program is moved during a run. It uses the
// run's own library while that can get at the receiver, and otherwise a relay.
import grants
import tasks
import ./load_cell { Answer, LoadCell, Session }
import ./receiver { can_start_library, find_obstacle }
import ./relay { Call, Relay }
import ./units { PositiveWeight }

// Holds the relay between calls, since each attempt runs in a task of its own.
pub data Slot { relay: Relay? = none }

pub shared port Relays = Slot { is_filled, keep, remove }

fn Slot.is_filled(self) -> Bool { @relay is not none }
fn Slot.keep(edit self, take relay: Relay) { @relay = relay }
fn Slot.remove(edit self) -> Relay? { @relay.take() }

pub data Follower { folder: Path }

pub Follower is LoadCell {
  forward ping, is_let_in, end_process

  // A grant that was passed on from here couldn't be traced to the command line.
  fn open(self, _folder: grants.Readable, _range: PositiveWeight) -> Session {
    panic("the session is opened before the cell is followed")
  }

  fn tare(self, session: Session, range: PositiveWeight) -> LoadCell.tare {
    if not Relays.is_filled() and tare_directly(session, range, @folder) is some(tared) {
      return tared
    }

    if tare_by_relay(range, @folder) is some(answer) { :ok(answer) } else { :canceled }
  }

  // A relay that has tared is always kept, so a reading goes to the library that made its tare.
  fn read(self, session: Session, range: PositiveWeight) -> LoadCell.read {
    relay = Relays.remove() else return session.read(range)
    if ask(relay, :read) is some(answer) { :ok(answer) } else { :canceled }
  }
}

// Tares with the run's own library. Returns none if that can't get at the receiver, but a relay's
// might.
fn tare_directly(session: Session, range: PositiveWeight, folder: Path) -> LoadCell.tare? {
  // A library that can't be started would otherwise look like one that crashed in the tare.
  if not can_start_library(session) { return none }

  tared = session.tare(range)
  match tared {
    :ok(:failed(:no_receiver)) => match find_obstacle(session, folder) {
      some(:kept_out) => none
      some(obstacle) => :ok(:blocked(obstacle))
      none => tared
    }
    :ok(_) | :timed_out | :canceled | :malformed => tared
  }
}

// Starts a relay unless one has been kept. Returns none if time ran out.
fn tare_by_relay(range: PositiveWeight, folder: Path) -> Answer? {
  if Relays.remove() is some(kept) { return ask(kept, :tare) }
  relay = Relay.start(folder, range) catch obstacle { return unless_canceled(:blocked(obstacle)) }
  ask(relay, :tare)
}

// Keeps the relay for the next call, unless a new one might do better. Returns none if time ran
// out.
fn ask(take relay: Relay, call: Call) -> Answer? {
  answer = relay.ask(call) else return unless_canceled(:crashed)
  if not (answer is :failed(fault) and fault.needs_restart) { Relays.keep(relay) }
  answer
}

// A wait that's cut short looks just like a relay that has ended.
fn unless_canceled(answer: Answer) -> Answer? {
  if tasks.is_canceled() { none } else { answer }
}
