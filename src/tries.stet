// Fetching ahead stops at a failure or when a segment is given up, and starts again only once.

pub type Tries = first_try | stopped | second_try | over

pub fn Tries.is_stopped(self) -> Bool { self is :stopped | :over }

pub fn Tries.stop(edit self) {
  self = if self is :first_try | :stopped { :stopped } else { :over }
}

// Starts again, if this is the first time that it has stopped.
pub fn Tries.restart(edit self) {
  if self is :stopped { self = :second_try }
}
