// What keeps the cell's library from the receiver's folder. None of these passes by itself, so each
// has a remedy.

pub table Obstacle | message: Str | remedy: Str {
  no_folder        | "the receiver's load file can't be opened: no such folder"
    | "Put the folder back, or if it has moved, leave a link to it at its old name."
  not_utf8         | "the name of the receiver's folder isn't UTF-8"
    | "Rename the folder, or name it by a link."
  link_out         | "the receiver's load file is a link out of its folder"
    | "Have the receiver write that file inside the folder."
  kept_out         | "the cell's library isn't allowed into the receiver's folder"
    | "Put the receiver in a folder that isn't your home folder, above it or in shared memory, "
      + "and let this user read that folder and its load file."
  no_library       | "the cell's library can't be started"
    | "Put the program and its .foreign folder back as they were, "
      + "and the receiver too if it has moved. Failing that, only a new run will work."
}

// The sandbox only lets a process into the receiver's folder that was there when it started.
pub fn Obstacle.needs_restart(self) -> Bool {
  match self {
    :no_folder | :kept_out | :no_library => true
    :not_utf8 | :link_out => false
  }
}
