import ./fixtures { quote_of, work_of }

fn sample() -> Document {
  Document.new(quote_of([(10, "new"), (0, "new"), (6, "fuzzy")]))
}

// Returns the sentence and the words of each piece in a segment.
fn Document.shape(self, id: Str) -> List<(Int, Int)> {
  @segment(id).pieces.map(piece => (Int(piece.sentence), Int(piece.words)))
}

test "a merged segment can be split inside either sentence" {
  var document = sample()
  document.merge(Merge { left: "1", right: "2", into: "1" })
  document.merge(Merge { left: "1", right: "3", into: "all" })
  document.split(Split { segment: "all", after_word: 12, left: "all", right: "c" })
  document.split(Split { segment: "all", after_word: 4, left: "a", right: "b" })
  expect document.segments.size == 3
  expect document.shape("a") == [(0, 4)]
  expect document.shape("b") == [(0, 6), (1, 0), (2, 2)]
  expect document.shape("c") == [(2, 4)]
}

test "each piece keeps its status through a merge" {
  var document = sample()
  document.update_status("3", _ => :copied)
  document.merge(Merge { left: "2", right: "3", into: "3" })
  expect document.segment("3").pieces.map(piece => piece.status) == [:unconfirmed, :copied]
}

test "a split has to leave something on both sides" {
  var document = sample()
  after_word = each(-1, 0, 10)
  expect document.split(Split {
    segment: "1",
    after_word,
    left: "a",
    right: "b",
  }) fails InvalidEvent {
    reason: "segment \"1\" has 10 words, so it can't be split after word {after_word}",
  }
}

test "a sentence with no words allows a split only at its own end, and never one of itself" {
  (log, words, after_word) = each(
    ("0 merge 1 2 m", 20, 20),
    ("0 merge 2 3 m", 20, 0),
    ("0 merge 2 3 m", 20, 21),
    ("0 merge 1 2 m", 20, -1),
    ("0 merge 1 2 1, 0 split 1 0 m 2", 0, 0),
  )
  job = quote_of([(0, "new"), (20, "fuzzy"), (0, "new")])
  expect work_of(job, "{log}, 5 split m {after_word} a b") fails InvalidEvent {
    reason: "segment \"m\" has {words} words, so it can't be split after word {after_word}",
  }
}

test "only neighbors can be merged, in their order" {
  var document = sample()
  (left, right) = each(("1", "3"), ("2", "1"), ("2", "2"))
  expect document.merge(Merge { left, right, into: "m" }) fails InvalidEvent {
    reason: "segment \"{right}\" doesn't come straight after \"{left}\"",
  }
}

test "a new segment can't take an id that's in use" {
  var document = sample()
  (left, right) = each(("3", "a"), ("a", "3"))
  in_use = InvalidEvent { reason: `there's already a segment "3"` }
  expect document.split(Split { segment: "1", after_word: 1, left, right }) fails in_use
  expect document.split(Split { segment: "3", after_word: 1, left: "3", right: "3" }) fails in_use
  expect document.merge(Merge { left: "1", right: "2", into: "3" }) fails in_use
}
