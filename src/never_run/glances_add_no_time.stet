// Proves that leaving out glances does no harm, by following one log in two ledgers, of which only
// `trimmed` has a glance limit. None of this is ever run. Some of it is code because a claim can't
// call a method that edits, or rely on one that may panic.
import ../events { Event }
import ../ledger { Ledger, Work }
import ../quote { Quote }
import ../stopwatch { Limits }
import ../visits { seconds_of }

// Says whether two ledgers have reached the same point, and no sentence has more time in the first.
spec fn is_trimmed_from(trimmed: Ledger, full: Ledger) -> Bool {
  full.stopwatch.limits.glance is none
    and trimmed.stopwatch.limits.idle == full.stopwatch.limits.idle
    and trimmed.stopwatch.last_action == full.stopwatch.last_action
    and trimmed.stopwatch.cut_at == full.stopwatch.cut_at
    and trimmed.event_count == full.event_count
    and identical(trimmed.document, full.document)
    and identical(trimmed.visit, full.visit)
    and every sentence: Int {
      seconds_of(trimmed.charges, sentence) <= seconds_of(full.charges, sentence)
    }
}

pub proof fn holds_at_first(quote: Quote, limits: Limits) {
  claim is_trimmed_from(Ledger.new(quote, limits), Ledger.new(quote, Limits { idle: limits.idle }))
}

pub fn holds_after_event(edit trimmed: Ledger, edit full: Ledger, event: Event) {
  proved require is_trimmed_from(trimmed, full)
  claim if succeeds { is_trimmed_from(trimmed, full) } by { cases event.action }

  if event.action is :visit(_) | :leave { return holds_after_move(edit trimmed, edit full, event) }

  proof maps_go_by_entries()
  trimmed.apply(event)
  full.apply(event)
  prove trimmed.charges == old trimmed.charges or event.action is :edit_text(_) | :confirm(_)
  prove full.charges == old full.charges or event.action is :edit_text(_) | :confirm(_)
}

// Only these events can end a glance, and so make the ledgers differ.
fn holds_after_move(edit trimmed: Ledger, edit full: Ledger, event: Event) {
  proved require is_trimmed_from(trimmed, full) and event.action is :visit(_) | :leave
  claim if succeeds { is_trimmed_from(trimmed, full) }

  trimmed.apply(event)
  full.apply(event)
}

pub fn holds_after_cut(edit trimmed: Ledger, edit full: Ledger, at: Moment) {
  proved require is_trimmed_from(trimmed, full)
  claim is_trimmed_from(trimmed, full)

  trimmed.cut_short(at)
  full.cut_short(at)
}

// So when the log ends, no sentence has gained time, and the same ones are finished.
pub fn finish_both(trimmed: Ledger, full: Ledger) -> (Work, Work) {
  proved require is_trimmed_from(trimmed, full)
  claim every sentence: Size {
    seconds_of(result.0.charges, sentence) <= seconds_of(result.1.charges, sentence)
      and result.0.unfinished.has(sentence) == result.1.unfinished.has(sentence)
  }

  (trimmed.finish(), full.finish())
}
