// A signal cancels the run's task, but long work has to ask whether one has come.
import tasks

// A signal is only sure to arrive at a real wait. `yield_now` can miss one for two more slices.
pub fn is_stopping() -> Bool { tasks.sleep(1us) is not :woke }

// For a loop over lines, given how many it has passed. Asking takes as long as hundreds of them.
pub fn is_stopping_at(lines: Size) -> Bool { lines % 65_536 == 0 and is_stopping() }
