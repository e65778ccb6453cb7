// This is never run. Only claims call it, since they can't call a method that edits.
import ../events { Event }
import ../stopwatch { Stopwatch }

pub fn after_observing(take stopwatch: Stopwatch, event: Event) -> Stopwatch {
  _ = stopwatch.observe(event)
  stopwatch
}
