// Keeps a book in a file. Each change is made to what the file holds at that moment, so that a run
// can't undo another's changes, and replaces the file whole, so that a crash can't tear it.
import io
import ./book { Book }
import ./book_checks { overload_of }
import ./job { Job }
import ./pane { Name, Pane, Weighing }

// A book that doesn't exist yet has no entries.
pub fn read_book(path: Path) -> Book {
  claim never uses files except [files.read]

  source = io.read(path) catch io.Error { reason: :missing, .. } { return Book.empty() }
  Book.parse(source)
}

// Reads the book for a run that will weigh panes, or creates it if it's missing.
pub fn open_book(path: Path) -> Book {
  source = io.read(path) catch io.Error { reason: :missing, .. } { return create_book(path) }

  // A run that was killed as it saved may have left a book that wouldn't outlast a power cut.
  io.sync_parent(path)
  Book.parse(source)
}

fn create_book(path: Path) -> Book {
  var book = Book.empty()
  io.update(path, found => {
    if found is some(source) { book = Book.parse(source) }  // Another run got there first.
    book.encode()
  }) catch io.Error(e) {
    // A save can fail once the file is in place. It has no weights to lose, and the next syncs it.
    if io.stat(path) is none { fail e }
  }

  book
}

// Returns the book as it was before the change. Starting one that has gone missing again would hide
// the loss of its other entries.
fn change_book(path: Path, change: readonly fn(edit Book)) -> Book {
  var before = Book.empty()
  io.update(path, found => {
    before = Book.parse(found else fail io.error(path, :missing))
    var book = copy before
    change(edit book)
    book.encode()
  })

  before
}

pub data NotSaved { pane: Name, reason: Text }

NotSaved is Shown {
  fn text(self) -> Text {
    "pane {@pane}'s weight couldn't be saved in the book: {@reason}"
  }
}

// Saves nothing in place of an entry that's too heavy for the job. Returns the book that it found.
pub fn save_weighing(path: Path, job: Job, pane: Pane, weighing: Weighing) -> Book {
  claim succeeds == (io.update(path) returned _)

  change_book(path, book => {
    if overload_of(job, pane, book) is none { book.record(pane, weighing) }
  }) catch e {
    fail NotSaved { pane: pane.name, reason: "{e}" }
  }
}

// This saves even if the panes seem to have no entries, since another run may have added one.
pub fn remove_entries(path: Path, panes: [Text]) {
  claim succeeds == (io.update(path) returned _)

  _ = change_book(path, book => book.forget(panes))
}
