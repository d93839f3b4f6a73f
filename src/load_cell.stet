// The hook's load cell. load_cell.c answers the port, using the library in cell/.
import glue
import grants
import ./units { Kg, PositiveWeight }

pub foreign type Session

// `tare` and `read` panic if the library crashes, as it can when the radio link drops.
pub port LoadCell {
  // `receiver` is the radio receiver's folder, and `range` is the most that the cell can measure.
  Session.open(receiver: grants.Readable, range: PositiveWeight) -> Session

  Session.tare(self) within 10s -> ok | failed(glue.LibraryError)

  // Returns the load that has been added since the tare, rounded up. Each reading uses up its tare.
  Session.read(self, range: PositiveWeight) within 10s -> ok(Kg) | failed(glue.LibraryError)
    guarded claim if result is :ok(load) { -range <= load <= range }
}
