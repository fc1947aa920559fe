// How a capture ends for `check` and `worst`.

// T is what the command makes of a capture that it can read.
pub type Outcome<T> = read(has_passed: Bool, T) | unreadable(message: Text)

pub spec fn Outcome.has_passed(self) -> Bool { self is :read(true, _) }
pub spec fn Outcome.has_failed(self) -> Bool { self is :read(false, _) }
