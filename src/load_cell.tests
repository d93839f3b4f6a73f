// These tests call the real C code. Each folder in testdata/ is a receiver with a fixed load.
// A real crash would end the test that caused it, so that is left to the scripts in test/.

test "each reading needs a tare of its own, and is measured from it" {
  session = Session.open(grants.readable("testdata/steady"), 2000)
  expect session.read(2000) == :ok(:failed(:untared))
  expect session.tare(2000) == :ok(:load(85.5))
  expect session.read(2000) == :ok(:load(0))
  expect session.read(2000) == :ok(:failed(:untared))
}

fn tare_problem(session: Session) -> Text {
  :ok(:failed(problem)) = session.tare(2000) else return "none"
  expect session.read(2000) == :ok(:failed(:untared))
  problem.message
}

test "a load that can't be trusted isn't used as the zero" {
  expect tare_problem(Session.open(grants.readable("testdata"), 2000))
    == "the receiver's load file can't be opened"
  expect tare_problem(Session.open(grants.readable("testdata/garbled"), 2000))
    == "the receiver's reading is garbled"
  expect tare_problem(Session.open(grants.readable("testdata/unfinished"), 2000))
    == "the receiver's reading is garbled"
}

test "a load above the range isn't used as the zero, and is reported even with no tare" {
  session = Session.open(grants.readable("testdata/overloaded"), 2000)
  expect session.tare(2000) == :ok(:failed(:above_range))
  expect session.read(2000) == :ok(:failed(:above_range))
}
