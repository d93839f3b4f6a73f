// Watches a run's book for an entry that's too heavy for its job. Another run may save one at any
// time, so what the book held as this one began isn't enough.
import io
import ./book { Book }
import ./book_file
import ./crew { Crew }
import ./job { Job }
import ./lifts { check_book, has_too_heavy }
import ./pane { Name, Pane }

// `panes` are the job's, in lift order, which decides which of several overloads is named.
pub data Watch { path: Path, job: Job, panes: List<Pane> }

pub type Alarm = overload(Text) | unreadable(Text)

Alarm is Shown {
  fn text(self) -> Text {
    match self {
      :overload(message) => message
      :unreadable(reason) => "the book can no longer be read: {reason}"
    }
  }
}

pub fn Watch.alarm_in(self, book: Book) -> Alarm? {
  claim (result is not none) == has_too_heavy(book, @job, @panes)

  _ = check_book(@job, @panes, book) catch e { return :overload("{e}") }
  none
}

// Reads the book again. A damaged one has no entries that count, and it's left to the next save to
// report that. But one that can't be read may be hiding an overload.
pub fn Watch.alarm(self) -> Alarm? {
  book = book_file.read_book(@path) catch e {
    return if e is io.Error(error) { :unreadable("{error}") } else { none }
  }

  @alarm_in(book)
}

pub fn tell_to_set_down(pane: Name) { Crew.tell("The run can't go on with {pane}. Set it down.") }
