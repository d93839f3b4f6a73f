// The people at the hook. Only they know what is hanging on it, so the tool waits for their word.
import io
import ./pane { Name }

pub type Request =
  | hang_rigging(Name)  // Hang this pane's rigging from the hook, with nothing on it.
  | raise_pane(Name)    // Put this pane's whole weight on the hook.

pub port Crew {
  ask(request: Request) within forever -> done | stopped | unclear
  tell(message: Str)
}

// Reads replies from standard input. It talks on standard error, since standard output is for the
// lift order.
pub data Terminal {}

spec fn word_for(request: Request) -> Str {
  if request is :hang_rigging(_) { "tare" } else { "weigh" }
}

spec fn means_stop(reply: List<u8>?) -> Bool {
  if reply is some(line) { line.trim().equals_no_case_ascii("stop") } else { true }
}

pub Terminal is Crew {
  // Each step has its own word, so that a key pressed twice can't tare a pane or weigh a bare hook.
  fn ask(self, request: Request) -> Crew.ask {
    claim (result == :done)
      == (last read_reply returned some(reply)
        and reply.trim().equals_no_case_ascii(word_for(request)))

    // It only gives up when the crew stops. Any other reply leaves the caller to ask again.
    claim (result == :stopped) == (last read_reply returned reply and means_stop(reply))
    claim result is :done | :stopped | :unclear
    claim read_reply.calls.size == 1

    (instruction, word) = match request {
      :hang_rigging(pane) => ("{pane}: hang its rigging on the hook, with no pane.", "tare")
      :raise_pane(pane) => ("{pane}: raise it just clear of the stillage.", "weigh")
    }

    io.print_error("{instruction} Then type {word}, or stop.")
    reply = read_reply() else return :stopped
    if reply.trim().equals_no_case_ascii(word) { return :done }
    if reply.trim().equals_no_case_ascii("stop") { :stopped } else { :unclear }
  }

  fn tell(self, message: Str) { io.print_error(message) }
}

// Returns none if no more replies can come.
fn read_reply() -> List<u8>? {
  claim io.read_stdin_line.calls.size == 1
  claim if result is some(reply) { io.read_stdin_line returned some(reply) }
  claim if result is none {
    io.read_stdin_line returned none or io.read_stdin_line failed _
  }

  io.read_stdin_line(Size.largest()) catch e {
    io.print_error("The reply couldn't be read: {e}")
    none
  }
}
