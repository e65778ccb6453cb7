// Proves that pooling adds no time to a job, by following one log on two stopwatches, of which only
// `pooled` has its pauses cut short. None of this is ever run. Some of it is code because a claim
// can't call a method that edits.
import ../events { Event }
import ../stopwatch { Stopwatch, is_as_of }

// Says whether a job has no more time than it would have alone, and the difference is what it left
// out after switching. It has as many glances.
spec fn is_cut_from(pooled: Stopwatch, alone: Stopwatch) -> Bool {
  alone.cut_at is none
    and pooled.limits == alone.limits
    and pooled.last_action == alone.last_action
    and pooled.has_just_arrived == alone.has_just_arrived
    and pooled.left_out.glances.count == alone.left_out.glances.count
    and pooled.worked <= alone.worked
    and pooled.left_out.after_switching == alone.worked - pooled.worked
}

// A cut changes nothing that `is_cut_from` looks at, as `Desk.apply` claims. This shows that it
// stays true through the job's own events too.
pub fn holds_after_event(edit pooled: Stopwatch, edit alone: Stopwatch, event: Event) {
  proved require is_cut_from(pooled, alone) and is_as_of(pooled, event.at)
  claim is_cut_from(pooled, alone)

  _ = pooled.observe(event)
  _ = alone.observe(event)
}
