// The package refuses a bad call by panicking.
import tasks

// Whether the call panics. A test has to allow for each one that does, by `sim.allow_panics`.
pub fn is_refused<R>(call: concurrent fn() -> R) -> Bool {
  tasks.isolated(() => { _ = call() }) catch tasks.StopReport(_) { return true }
  false
}
