// How a node fared on one tick.
pub type Status =
  | skipped  // The tick never got as far as asking it.
  | failed
  | passed      // It succeeded without taking any time.
  | running     // An action in it used this tick, and it has more to do.
  | finished    // An action in it used this tick, and with that it succeeded.
  | concluded   // It was running until this tick, and has succeeded without using this one.
  | remembered  // It finished on an earlier tick, and its sequence is still under way.

pub fn Status.is_success(self) -> Bool { self is :passed | :finished | :concluded | :remembered }

// The busy nodes are the branch that the page lights.
pub fn Status.is_busy(self) -> Bool { self is :running | :finished }

pub fn Status.was_asked(self) -> Bool { self is not :skipped | :remembered }
