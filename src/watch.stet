// Watches a run's book for an entry that's too heavy for its job. Another run may save one at any
// time, so what the book held as this one began isn't enough.
import io
import ./book_checks { first_overload }
import ./book_file
import ./job { Job }
import ./lifts { Overload }
import ./pane { Pane }

// `panes` are the job's, in lift order, which decides which of several overloads is named.
pub data Watch { path: Path, job: Job, panes: List<Pane> }

pub data Unreadable { reason: Text }

Unreadable is Shown {
  fn text(self) -> Text { "the book can no longer be read: {@reason}" }
}

// Reads the book again. A damaged one has no entries that count, and it's left to the next save to
// report that. But one that can't be read may be hiding an overload, so then this fails.
pub fn Watch.find_overload(self) -> Overload? {
  book = book_file.read_book(@path) catch e {
    if e is io.Error(error) { fail Unreadable { reason: "{error}" } }
    return none
  }

  first_overload(@job, @panes, book)
}
