// The program never reads after a failed tare, so this calls the C code itself. It's a script
// because a test can't change the load file between two calls.
import grants
import io
import /src/load_cell { Session }

fn main() {
  io.save("load", "85\n")
  session = Session.open(grants.readable("."), 2000)
  if session.tare(2000) != :ok(:load(85)) { panic("the first tare should work") }

  io.save("load", "8.5.0\n")
  if session.tare(2000) != :ok(:failed(:garbled)) { panic("the second tare should fail") }

  io.save("load", "705\n")
  if session.read(2000) != :ok(:failed(:untared)) {
    panic("the first tare outlived the failed one")
  }

  io.save("load", "2000.1\n")
  if session.tare(2000) != :ok(:failed(:above_range)) { panic("the third tare should fail") }

  io.save("load", "705\n")
  if session.read(2000) != :ok(:failed(:untared)) {
    panic("a load above the range became the zero")
  }
}
