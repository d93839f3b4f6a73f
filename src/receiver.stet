// Finds out whether the cell's library can get at the receiver's folder. Its sandbox keeps it out
// of places that this program can read, so only the library itself can say.
import file_details
import io
import system
import tasks
import ./load_cell { LoadCell, Session }
import ./obstacle { Obstacle }

// Returns none if nothing is in the way, even if the load file is missing or has no good load.
pub fn find_obstacle(session: Session, folder: Path) -> Obstacle? {
  kind = io.stat(folder)?.kind catch _ { none }
  if kind != :folder { return :no_folder }
  if system.has_escapes(folder.display()) { return :not_utf8 }

  load: Path = "{folder}/load"
  load_kind = io.stat(load)?.kind catch e {
    if e.reason is :denied and is_link(load) { return :link_out }
    none
  }

  // If the library hangs, that's left to the tare.
  is_let_in = tasks.isolated(() => session.is_let_in(has_plain_file: load_kind == :file)) catch _ {
    return :no_library
  }

  if is_let_in is :ok(false) { :kept_out } else { none }
}

pub fn can_start_library(session: Session) -> Bool {
  _ = tasks.isolated(() => session.ping()) catch _ { return false }
  true
}

fn is_link(path: Path) -> Bool {
  (file_details.metadata(path, follow: false)?.kind == :link) catch _ { false }
}
