// The hook's load cell. load_cell.c answers the port, using the library in cell/.
import grants
import ./units { Kg, PositiveWeight }

pub foreign type Session

// Some faults can last as long as the library's process does. A call that hangs may never end, and
// the sandbox only lets a process into the receiver's folder that was there when it started.
pub table Fault | needs_restart: Bool | message: Str {
  busy          | true                | "the cell is still busy with an earlier call"
  no_receiver   | true                | "the receiver's load file can't be opened"
  garbled       | false               | "the receiver's reading is garbled"
  above_range   | false               | "the load is outside the cell's range"
  below_range   | false               | "the load is outside the cell's range"
  untared       | false               | "the cell hasn't been tared"
  crashed       | false               | "the cell's library crashed, or read outside the cell's range"
  no_folder     | true                | "the receiver's load file can't be opened: no such folder"
  not_utf8      | false               | "the name of the receiver's folder isn't UTF-8"
  link_out      | false               | "the receiver's load file is a link out of its folder"
  kept_out      | true                | "the cell's library isn't allowed into the receiver's folder"
  no_library    | true                | "the cell's library can't be started"
}

// What has to be done before another attempt can work, if the fault won't pass by itself.
pub fn Fault.remedy(self) -> Str? {
  match self {
    :no_folder => "Put the folder back, or if it has moved, leave a link to it at its old name."
    :not_utf8 => "Rename the folder, or name it by a link."
    :link_out => "Have the receiver write that file inside the folder."
    :kept_out => kept_out_remedy
    :no_library => no_library_remedy
    :busy | :no_receiver | :garbled | :above_range | :below_range | :untared | :crashed => none
  }
}

const kept_out_remedy: Text = "Put the receiver in a folder that isn't your home folder, above it "
  + "or in shared memory, and let this user read that folder and its load file."

const no_library_remedy: Text = "Put the program and its .foreign folder back as they were, and "
  + "the receiver too if it has moved. Failing that, only a new run will work."

// `tare` and `read` panic if the library crashes, as it can when the radio link drops.
pub port LoadCell {
  // `receiver` is the radio receiver's folder, and `range` is the most that the cell can measure.
  Session.open(receiver: grants.Readable, range: PositiveWeight) -> Session

  // Whether the library may open the receiver's load file, or else its folder. It reads no load.
  // Opening a pipe could hang, so the file is only tried if `has_plain_file`.
  Session.is_let_in(self, has_plain_file: Bool) within 10s -> Bool

  // Returns the gross load that it has made the zero, rounded up.
  Session.tare(self, range: PositiveWeight) within 10s -> ok(Kg) | failed(Fault)
    guarded claim if result is :ok(load) { -range <= load <= range }

  // Returns the load that has been added since the tare, rounded up. Each reading uses up its tare.
  Session.read(self, range: PositiveWeight) within 10s -> ok(Kg) | failed(Fault)
    guarded claim if result is :ok(load) { -range <= load <= range }

  // Ends the library's process, and so panics as in a crash. The next call starts a new one.
  end_process() within 10s
}
