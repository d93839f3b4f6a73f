// What the scenes in this folder share. `on_site` is in main.tests, since only that can name main.
import server/scenarios {
  CommandResult, HostProcess, becomes_true, read_file, run_command, write_file,
}
import ../book { Book }
import ../examples { book_text, entry_text, job_text }
import ../load_cell { LoadCell, Session }
import ../main { arguments, on_site }
import ../units { PositiveWeight }

pub const tare_prompt = "P3: hang its rigging on the hook, with no pane. Then type tare, or stop.\n"
pub const weigh_prompt = "P3: raise it just clear of the stillage. Then type weigh, or stop.\n"

pub const headings =
  "Lift  Pane  Opening  Reach m  Capacity kg  Measured kg  Rigging kg  Margin kg\n"

pub const example_order = headings
  + "   1  P3    W3        10.817        550.0        412.5        60.0       77.5\n"
  + "   2  P2    W2         7.500        900.0        478.0        85.0      337.0\n"
  + "   3  P1    W1         6.000       1500.0        621.0        85.0      794.0\n"

pub const p3_overload = "glazing: pane P3's measured weight plus rigging is 660.0 kg, "
  + "but the capacity at 10.817 m is 550.0 kg\n"

pub fn prompts_for(panes: [Str]) -> Text {
  panes.map(pane => (tare_prompt + weigh_prompt).replace("P3", pane)).join("")
}

pub fn status_lines(p3: Str, p2: Str, p1: Str) -> Text {
  "1. P3 for W3: {p3}\n2. P2 for W2: {p2}\n3. P1 for W1: {p1}\n"
}

// The entries are out of order, and one isn't for this job.
pub fn full_book() -> List<Text> {
  [
    entry_text("P1", -0.3, 660),
    entry_text("P9", 40, 301),
    entry_text("P3", 60, 412.5),
    entry_text("P2", 100.1, 478),
  ]
}

pub fn run_job(text: Str, replies: Str, check: fn(CommandResult)) {
  on_site(text, () => check(run_command(arguments, input: replies)))
}

pub fn with_book(entries: [Text], text: Str = job_text(), steps: fn()) {
  on_site(text, () => {
    write_file("book.json", book_text(entries))
    steps()
  })
}

pub fn expect_book(entries: [Text]) {
  expect Book.parse(read_file("book.json") else "") == Book.parse(book_text(entries))
}

// `prompt` is how it starts, such as "P3: hang" or "P3: raise".
pub fn wait_for(process: HostProcess, prompt: Str) {
  expect becomes_true(1s, () => process.stderr().contains(prompt))
}

// Gives the last replies, and returns all that the run says from then on.
pub fn expect_no_order(process: HostProcess, replies: Str, exit_code: Int) -> Text {
  said = process.stderr()
  process.type_text(replies)
  expect process.wait_for_exit(1s) == exit_code and process.stdout() == ""
  process.stderr().trim_prefix(said)
}

// The cell gives the same figures however often the commands are tried.
pub data SteadyCell {}

pub SteadyCell is LoadCell {
  forward open, ping, is_let_in, end_process

  fn tare(self, _session: Session, _range: PositiveWeight) -> LoadCell.tare { :ok(:load(40)) }
  fn read(self, _session: Session, _range: PositiveWeight) -> LoadCell.read { :ok(:load(310)) }
}
