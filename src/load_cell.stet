// The hook's load cell. load_cell.c answers the port, using the library in cell/.
import grants
import json { Json }
import ./obstacle { Obstacle }
import ./units { Kg, PositiveWeight }

pub foreign type Session

// What the C code finds wrong with a tare or a reading. Some faults can last as long as the
// library's process does: a call that hangs may never end, and the sandbox only lets a process into
// the receiver's folder that was there when it started.
pub table Fault | needs_restart: Bool | message: Str {
  busy          | true                | "the cell is still busy with an earlier call"
  no_receiver   | true                | "the receiver's load file can't be opened"
  garbled       | false               | "the receiver's reading is garbled"
  above_range   | false               | "the load is outside the cell's range"
  below_range   | false               | "the load is outside the cell's range"
  untared       | false               | "the cell hasn't been tared"
}

// The C code gives the first two. The others come from a Follower, which stands in front of it.
pub type Answer =
  | load(Kg)
  | failed(Fault)
  | blocked(Obstacle)
  | crashed  // A relay's library has crashed. A crash of the run's own is a panic.

// This is how a relay sends it.
Answer is Json { load as "ok" }

// `tare` and `read` panic if the library crashes, as it can when the radio link drops.
pub port LoadCell {
  // `folder` is the radio receiver's, and `range` is the most that the cell can measure.
  Session.open(folder: grants.Readable, range: PositiveWeight) -> Session

  // Does nothing. But like any call, it starts the library again after a crash, or else panics.
  Session.ping(self) within 10s

  // Whether the library may open the receiver's load file, or else its folder. It reads no load.
  // Opening a pipe could hang, so the file is only tried if `has_plain_file`.
  Session.is_let_in(self, has_plain_file: Bool) within 10s -> Bool

  // Returns the gross load that it has made the zero, rounded up.
  Session.tare(self, range: PositiveWeight) within 10s -> Answer
    guarded claim if result is :ok(:load(load)) { -range <= load <= range }

  // Returns the load that has been added since the tare, rounded up. Each reading uses up its tare.
  Session.read(self, range: PositiveWeight) within 10s -> Answer
    guarded claim if result is :ok(:load(load)) { -range <= load <= range }

  // Ends the library's process, and so panics as in a crash. The next call starts a new one.
  end_process() within 10s
}
