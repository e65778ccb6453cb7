// One stay in a segment, and how its time is charged to sentences and stages.
import ./document { Segment, Status }
import ./quote { Words }
import ./stopwatch { Seconds }

pub type Stage = drafting | review | repair

// The stage depends on the status that the words had when the visit began, so the moments after she
// confirms a draft are still drafting. Reading a copy and leaving it as it is repairs nothing.
table stage(status: Status, has_edited: Bool) -> Stage {
  :unconfirmed | _     => :drafting
  :copied      | true  => :repair
  :copied      | false => :review
  :repairing   | _     => :repair
  :confirmed   | _     => :review
}

pub data Visit {
  event_number: Int,  // of the event that began it
  at: Moment,
  id: Text,
  segment: Segment,  // as it was when the visit began
  seconds: Seconds = 0,
  has_edited: Bool = false,
}

// One piece's part of a visit.
pub data Charge {
  event_number: Int,
  at: Moment,
  segment_id: Text,
  sentence: Size,
  words: Words,
  stage: Stage,
  seconds: Seconds,
  is_estimate: Bool,  // the visit was shared with another sentence
}

pub spec fn seconds_of(charges: [Charge], sentence: Int) -> Int {
  charges.sum(charge => if charge.sentence == sentence { charge.seconds } else { 0 })
}

pub spec fn holds(segment: Segment, sentence: Int) -> Bool {
  any piece in segment.pieces { piece.sentence == sentence }
}

// Shares the visit's time among its pieces by word count.
pub fn Visit.charges(self) -> List<Charge> {
  require not @segment.pieces.is_empty()
  claim result.sum(charge => charge.seconds) == @seconds
  claim every charge in result { holds(@segment, charge.sentence) }

  pieces = @segment.pieces
  is_estimate = pieces.any(piece => piece.sentence != pieces[0].sentence)
  var charges = List<Charge>()
  var seconds_left: Seconds = @seconds
  var weight_left = pieces.sum(piece => piece.weight())
  for at, piece in pieces {
    // Both the weight and the seconds that are left belong to the pieces from here on.
    invariant weight_left == pieces[at..].sum(rest => rest.weight())
    invariant charges.sum(charge => charge.seconds) + seconds_left == @seconds
    invariant weight_left > 0 or seconds_left == 0

    // Each piece takes its share of what's left, so the last one leaves nothing.
    seconds: Seconds = seconds_left.mul_div(piece.weight(), weight_left, :half_even)
      else panic("a share is at most the whole")
    seconds_left -= seconds
    weight_left -= piece.weight()
    charges.push(Charge {
      event_number: @event_number,
      at: @at,
      segment_id: @id,
      sentence: piece.sentence,
      words: piece.words,
      stage: stage(piece.status, @has_edited),
      seconds,
      is_estimate,
    })
  }

  charges
}
