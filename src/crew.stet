// The people at the hook. Only they know what is hanging on it, so the tool waits for their word.
import ./pane { Name }

pub type Request =
  | hang_rigging(Name)  // Hang this pane's rigging from the hook, with nothing on it.
  | raise_pane(Name)    // Put this pane's whole weight on the hook.

pub port Crew {
  ask(request: Request) within forever -> done | stopped
  tell(message: Str)
}
