// Keeps a book in a file.
import io
import ./book { Book }

// A book that doesn't exist yet has no entries.
pub fn read_book(path: Path) -> Book {
  claim never uses files except [files.read]

  source = io.read(path) catch io.Error { reason: :missing, .. } { return Book.empty() }
  Book.parse(source)
}
