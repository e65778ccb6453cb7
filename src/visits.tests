fn charges_for(seconds: Seconds, pieces: [Piece], has_edited: Bool = false) -> List<Charge> {
  segment = Segment { start: 0, end: pieces.sum(piece => piece.weight()), pieces }
  Visit { event_number: 1, at: Moment.epoch(), id: "1", segment, seconds, has_edited }.charges()
}

fn shares(seconds: Seconds, words: [Words]) -> List<Int> {
  pieces = words.map(count => Piece { sentence: 0, words: count })
  charges_for(seconds, pieces).map(charge => Int(charge.seconds))
}

test "time is shared by word count, in whole seconds" {
  expect shares(60, [15, 5]) == [45, 15]
  expect shares(10, [1, 1, 1]) == [3, 4, 3]
  expect shares(7, [0]) == [7]
}

test "short sentences don't pass their time on to a long one" {
  expect shares(11, [1, 1, 1, 1, 1, 21]) == [0, 1, 0, 1, 0, 9]
  expect shares(60, List.filled(100, Words(1)) + [100]).last() == 30
}

test "two pieces each get their share to the nearest second" (seconds: u16, left: u8, right: u8) {
  weight = max(Int(left), 1)
  whole = weight + max(Int(right), 1)
  expect 2 * (shares(seconds, [left, right])[0] * whole - weight * seconds).abs() <= whole
}

test "each piece of a merged segment has its own stage" {
  statuses: List<Status> = [:unconfirmed, :copied, :repairing, :confirmed]
  pieces = statuses.map(status => Piece { sentence: 0, words: 1, status })
  expect charges_for(4, pieces, has_edited: true).map(charge => charge.stage)
    == [:drafting, :repair, :repair, :review]
  expect charges_for(4, pieces).map(charge => charge.stage)
    == [:drafting, :review, :repair, :review]
}
