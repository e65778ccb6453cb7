// What each event may do to the ledger. These are the terms of the ledger's claims, so they're
// never run, and they mustn't share the code that they check. In each, `before` and `after` are the
// ledger on either side of the event.
import ./document { Document, Segment, can_merge, can_split }
import ./events { Action, Event }
import ./ledger { Ledger }
import ./stopwatch { counted_by, ends_glance }
import ./visits { Charge, Visit, holds }

// An event is refused if it's out of order, or couldn't have happened.
pub spec fn is_refused(event: Event, before: Ledger) -> Bool {
  (before.latest is some(latest) and event.at < latest)
    or not is_possible(event.action, before.document)
}

spec fn is_possible(action: Action, document: Document) -> Bool {
  match action {
    :leave => true
    :visit(place) | :edit_text(place) | :confirm(place) => document.segments.has(place.segment)
    :suggestion(offer) => document.segments.has(offer.segment)
    :auto_copy(copied) => copied.from != copied.to
      and document.segments.has(copied.from)
      and document.segments.has(copied.to)
    :split(split) => can_split(document, split)
    :merge(merge) => can_merge(document, merge)
  }
}

// Each kind of event has one rule for her visit, and for what's charged.
pub spec fn keeps_its_rule(event: Event, before: Ledger, after: Ledger) -> Bool {
  match event.action {
    :visit(place) =>
      has_arrived_in(place.segment, before, after) and has_ended_visit(event, before, after)
    :leave => after.visit is none and has_ended_visit(event, before, after)
    :edit_text(place) | :confirm(place) => has_worked_in(place.segment, before, after)
    :split(_) | :merge(_) | :auto_copy(_) | :suggestion(_) => has_stayed(event, before, after)
  }
}

// When she moves on, a glance is charged to no sentence, and any other visit is charged.
spec fn has_ended_visit(event: Event, before: Ledger, after: Ledger) -> Bool {
  if before.visit is none or ends_glance(event, before.stopwatch) {
    after.charges == before.charges
  } else {
    is_visit_charged(after.charges, before.charges, before.visit)
  }
}

// A visit takes her to that segment alone, and brings none of the time from before she arrived.
spec fn has_arrived_in(id: Text, before: Ledger, after: Ledger) -> Bool {
  after.visit is some(now) and is_new_visit(now, id, before.document) and now.seconds == 0
}

spec fn is_new_visit(visit: Visit, id: Text, document: Document) -> Bool {
  visit.id == id and document.segments.get(id) == visit.segment and visit.became.is_empty()
}

// Her edit or confirmation begins a visit exactly when it's in something that her segment became.
// That visit has the time since the segment was made, and the one before it is charged.
spec fn has_worked_in(id: Text, before: Ledger, after: Ledger) -> Bool {
  was = before.visit else return after.visit is none and after.charges == before.charges
  now = after.visit else return false
  so_far = was.seconds + after.stopwatch.worked - before.stopwatch.worked
  if was.became.get(id) is some(made) {
    is_new_visit(now, id, before.document)
      and now.seconds == so_far - made.seconds
      and is_visit_charged(after.charges, before.charges, was)
  } else {
    now.id == was.id
      and now.segment == was.segment
      and now.seconds == so_far
      and now.became == was.became
      and after.charges == before.charges
  }
}

// Splits, merges, copies and suggestions add no time, and move none. Her visit keeps the words that
// share its time.
pub spec fn has_stayed(event: Event, before: Ledger, after: Ledger) -> Bool {
  if after.stopwatch != before.stopwatch or after.charges != before.charges { return false }
  was = before.visit else return after.visit is none
  after.visit is some(now)
    and now.id == was.id
    and has_same_words(now.segment, was.segment)
    and has_followed(event.action, was, now, now.seconds + counted_by(after.stopwatch, event.at))
}

spec fn has_same_words(segment: Segment, other: Segment) -> Bool {
  segment.pieces.size == other.pieces.size and every at, piece in segment.pieces {
    piece.sentence == other.pieces[at].sentence and piece.words == other.pieces[at].words
  }
}

// What her segment became is whatever a chain of splits and merges has made from it, and nothing
// else. Each notes how long the visit had `lasted` when it was made.
spec fn has_followed(action: Action, was: Visit, now: Visit, lasted: Int) -> Bool {
  is_reshaped = any id in replaced_by(action) { is_hers(id, was) }
  every id: Text {
    if is_reshaped and made_by(action).has(id) {
      now.became.get(id)?.seconds == lasted
    } else if is_reshaped and replaced_by(action).has(id) {
      not now.became.has(id)
    } else {
      now.became.get(id) == was.became.get(id)
    }
  }
}

// Says whether an id stands for the segment that she's visiting, or else for one that it became.
pub spec fn is_hers(id: Text, visit: Visit) -> Bool {
  if visit.became.is_empty() { id == visit.id } else { visit.became.has(id) }
}

spec fn replaced_by(action: Action) -> List<Text> {
  match action {
    :split(split) => [split.segment]
    :merge(merge) => [merge.left, merge.right]
    else => []
  }
}

spec fn made_by(action: Action) -> List<Text> {
  match action {
    :split(split) => [split.left, split.right]
    :merge(merge) => [merge.into]
    else => []
  }
}

// Says whether `charges` are the `earlier` ones, and then each piece's share of a visit's time.
pub spec fn is_visit_charged(charges: [Charge], earlier: List<Charge>, visit: Visit?) -> Bool {
  seconds = charges.sum(charge => charge.seconds) - earlier.sum(charge => charge.seconds)
  visit is some(ended)
    and seconds >= 0
    and charges == earlier + Visit { ..ended, seconds }.charges()
}

pub spec fn is_visiting(visit: Visit?, sentence: Int) -> Bool {
  visit is some(current) and holds(current.segment, sentence)
}

// Says whether an action takes her to a sentence: she visits a segment that holds it, or she works
// in one that holds it and that her own segment became.
pub spec fn takes_her_to(sentence: Int, action: Action, visit: Visit?, document: Document) -> Bool {
  match action {
    :visit(place) => document.segments.get(place.segment) is some(to) and holds(to, sentence)
    :edit_text(place) | :confirm(place) => document.segments.get(place.segment) is some(to)
      and holds(to, sentence)
      and visit is some(current)
      and current.became.has(place.segment)
    else => false
  }
}
