// Reaches the cell through a second copy of this program. A library's sandbox is fixed to the full
// paths that its folder and the program had at the start, so after a move only a new copy's works.
//
// The copy is sent the cell's range and then each call, and answers each with one line of JSON.
import exec
import grants
import io
import json { Json }
import net
import streams
import system
import ./load_cell { Answer, LoadCell, Session }
import ./obstacle { Obstacle }
import ./receiver { find_obstacle }
import ./units { PositiveWeight }

pub type Call = tare | read

// The copy's first answer.
data Greeting { obstacle: Obstacle? }

Call is Json
Greeting is Json

// Dropping a Relay kills its copy, so an answer that comes too late is never seen.
pub type Relay {
  child: exec.Child,
  input: net.ConnId,
  output: net.ConnId,
  lines: streams.LineReader,
}

// Fails with whatever keeps the copy from the receiver.
pub fn Relay.start(folder: Path, range: PositiveWeight) -> Relay fails Obstacle {
  options = exec.Start {
    input: :pipe,
    output: :pipe,
    error: :inherit,
    input_permit: exec.any_input(),
  }

  // This name leads to the program even if its folder has been renamed. The copy's library can read
  // whatever the arguments name, so the folder also stands in for JOB, which a relay doesn't use.
  command: Command =
    "/proc/self/exe --relay --cell={exec.any_argument(folder)} -- {exec.any_argument(folder)}"
  started = exec.start(command, options)
  :started(child) = take started else fail Obstacle.no_library
  input = Exec.stream(child, :input) else panic("the input is a pipe")
  output = Exec.stream(child, :output) else panic("the output is a pipe")

  var relay = Relay { child, input, output, lines: streams.LineReader.new(system.no_limit) }
  greeting = relay.exchange<Greeting>(json.encode(range)) else fail Obstacle.no_library
  if greeting.obstacle is some(obstacle) { fail obstacle }
  relay
}

// Returns none if the copy has ended, or the wait for it was interrupted.
pub fn Relay.ask(edit self, call: Call) -> Answer? { @exchange<Answer>(json.encode(call)) }

fn Relay.exchange<T: Json + Owned>(edit self, line: Str) -> T? {
  {
    @input.add("{line}\n")
    if not @output.next_line(edit @lines) { return none }
    json.decode<T>(@lines.line())
  } catch _ {
    none
  }
}

// The copy's side. It ends when its library crashes or hangs, and the run then starts another.
pub fn serve(folder: Path) {
  claim never uses files except [files.read]

  first_line = io.read_stdin_line(system.no_limit) else return
  range = json.decode<PositiveWeight>(first_line)
  session = Session.open(grants.readable(folder), range)
  send(json.encode(Greeting { obstacle: find_obstacle(session, folder) }))

  while io.read_stdin_line(system.no_limit) is some(line) {
    answer = pass_on(json.decode<Call>(line), session, range) else return
    send(json.encode(answer))
  }
}

// Returns none if the library gave no usable answer.
fn pass_on(call: Call, session: Session, range: PositiveWeight) -> Answer? {
  match call {
    :tare => if session.tare(range) is :ok(answer) { return answer }
    :read => if session.read(range) is :ok(answer) { return answer }
  }

  none
}

fn send(line: Str) { io.write_stdout("{line}\n") }
