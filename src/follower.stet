// Follows the receiver when it, the run's folder or the program is moved during a run. It uses the
// run's own library while that can get at the receiver, and otherwise a relay.
import grants
import tasks
import ./load_cell { Answer, LoadCell, Session }
import ./receiver { ask_library, find_obstacle }
import ./relay { Call, Relay }
import ./units { PositiveWeight }

// Holds the relay between calls, since each attempt runs in a task of its own.
pub data Slot { relay: Relay? = none }

pub shared port Relays = Slot { keep, remove }

fn Slot.keep(edit self, take relay: Relay) { @relay = relay }
fn Slot.remove(edit self) -> Relay? { @relay.take() }

pub data Follower { folder: Path }

pub Follower is LoadCell {
  forward is_let_in, end_process

  // A grant that was passed on from here couldn't be traced to the command line.
  fn open(self, _receiver: grants.Readable, _range: PositiveWeight) -> Session {
    panic("the session is opened before the cell is followed")
  }

  fn tare(self, session: Session, range: PositiveWeight) -> LoadCell.tare {
    if Relays.remove() is some(kept) { return tare_by(kept) }

    // A library that can't be started would otherwise look like one that crashed in the tare.
    if ask_library(session, has_plain_file: false) != :no_library {
      answer = session.tare(range)
      if answer is not :ok(:failed(:no_receiver)) { return answer }
      obstacle = find_obstacle(session, @folder) else return answer
      if obstacle is not :kept_out { return :ok(:blocked(obstacle)) }
    }

    relay = Relay.start(@folder, range) catch obstacle {
      return if tasks.is_canceled() { :canceled } else { :ok(:blocked(obstacle)) }
    }

    tare_by(relay)
  }

  // A relay that has tared is always kept, so a reading goes to the library that made its tare.
  fn read(self, session: Session, range: PositiveWeight) -> LoadCell.read {
    relay = Relays.remove() else return session.read(range)
    if ask(relay, :read) is some(answer) { :ok(answer) } else { :canceled }
  }
}

fn tare_by(take relay: Relay) -> LoadCell.tare {
  if ask(relay, :tare) is some(answer) { :ok(answer) } else { :canceled }
}

// Keeps the relay for the next call, unless a new one might do better. Returns none if time ran
// out.
fn ask(take relay: Relay, call: Call) -> Answer? {
  answer = relay.ask(call) else return if tasks.is_canceled() { none } else { :crashed }
  if not (answer is :failed(fault) and fault.needs_restart) { Relays.keep(relay) }
  answer
}
