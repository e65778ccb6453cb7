// One stay in a segment, and how its time is charged to sentences and stages.
import ./document { Piece, Segment, Status }
import ./quote { Words }
import ./stopwatch { Seconds }

pub type Stage = drafting | review | repair

// The stage depends on the status that the words had when the visit began, so the moments after she
// confirms a draft are still drafting. Reading a copy and leaving it as it is repairs nothing.
table stage(status: Status, has_edited: Bool) -> Stage {
  :unconfirmed | _     => :drafting
  :copied      | true  => :repair
  :copied      | false => :review
  :repairing   | _     => :repair
  :confirmed   | _     => :review
}

// A split or a merge during a visit, and the seconds that the visit had counted by then.
pub data Reshaping { event_number: Int, at: Moment, seconds: Seconds }

pub data Visit {
  event_number: Int,  // of the event that began it
  at: Moment,
  id: Text,
  segment: Segment,  // as it was when she was first known to be in it
  seconds: Seconds = 0,
  has_edited: Bool = false,
  has_confirmed: Bool = false,
  became: Map<Text, Reshaping> = Map(),  // the segments that now stand in its place, by id
}

// Says whether `id` is the very segment that she's visiting. Once a split or a merge has replaced
// that, no segment is, even one with the same id and words.
pub fn Visit.is_to(self, id: Str) -> Bool { @became.is_empty() and id == @id }

// Keeps track of what her segment has become, if she's in one, in case she goes on to work there.
// It's inline because a log of nothing but splits and merges is about 5% slower otherwise.
pub inline fn follow(edit under_way: Visit?, replaced: [Str], made: [Str], reshaping: Reshaping) {
  edit visit = under_way else return
  if not replaced.any(id => visit.is_to(id) or visit.became.has(id)) { return }
  for id in replaced { visit.became.swap_remove(id) }
  for id in made { visit.became[id] = reshaping }
}

// One piece's part of a visit.
pub data Charge {
  event_number: Int,
  at: Moment,
  segment_id: Text,
  sentence: Size,
  words: Words,
  stage: Stage,
  seconds: Seconds,
  is_estimate: Bool,  // the visit was shared with another sentence
}

pub spec fn seconds_of(charges: [Charge], sentence: Int) -> Int {
  charges.sum(charge => if charge.sentence == sentence { charge.seconds } else { 0 })
}

pub spec fn holds(segment: Segment, sentence: Int) -> Bool {
  any piece in segment.pieces { piece.sentence == sentence }
}

spec fn weight_of(pieces: [Piece]) -> Int { pieces.sum(piece => max(piece.words, 1)) }

// Says whether `seconds` is within a second of `weight` parts in `whole` of the time.
spec fn is_fair_share(seconds: Int, time: Int, weight: Int, whole: Int) -> Bool {
  (seconds - 1) * whole <= time * weight <= (seconds + 1) * whole
}

// Shares the visit's time among its pieces by word count.
pub fn Visit.charges(self) -> List<Charge> {
  require not @segment.pieces.is_empty()
  claim result.sum(charge => charge.seconds) == @seconds
  claim every charge in result { holds(@segment, charge.sentence) }

  // However many pieces there are, none gains or loses more than a second by rounding.
  claim result.size == @segment.pieces.size
  claim every at, piece in @segment.pieces {
    result[at].sentence == piece.sentence
      and is_fair_share(
        result[at].seconds,
        @seconds,
        max(piece.words, 1),
        weight_of(@segment.pieces),
      )
  }

  pieces = @segment.pieces
  is_estimate = pieces.any(piece => piece.sentence != pieces[0].sentence)
  whole = pieces.sum(piece => piece.weight())
  var charges = List<Charge>(), weight_so_far = 0, seconds_so_far = 0
  for at, piece in pieces {
    invariant weight_so_far == weight_of(pieces[..at])
    invariant charges.sum(charge => charge.seconds) == seconds_so_far
    invariant -whole <= 2 * (seconds_so_far * whole - @seconds * weight_so_far) <= whole
    invariant charges.size == at

    // The running total is rounded, and not each share, so that errors can't pile up on one piece.
    weight_so_far += piece.weight()
    due = @seconds.mul_div(weight_so_far, whole, :half_even)
      else panic("a share is at most the whole")
    seconds: Seconds = due - seconds_so_far
    seconds_so_far = due
    charges.push(Charge {
      event_number: @event_number,
      at: @at,
      segment_id: @id,
      sentence: piece.sentence,
      words: piece.words,
      stage: stage(piece.status, @has_edited),
      seconds,
      is_estimate,
    })
  }

  charges
}
