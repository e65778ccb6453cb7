// The editor's segments as they stand, and which sentences' words each of them holds.
import ./events { InvalidEvent, Merge, Split }
import ./quote { Quote, Words, quoted_words }

// How far the translation of some words has come.
pub type Status =
  | unconfirmed
  | copied     // filled in automatically, and not edited or confirmed since
  | repairing  // copied and then edited, but not confirmed since
  | confirmed  // later edits don't undo this, since they're review

// Some or all of one sentence. `sentence` is its position in the quote.
pub data Piece { sentence: Size, words: Words, status: Status = :unconfirmed }

// A sentence with no words, such as "***", counts as one, so that it has a place and can take time.
pub fn Piece.weight(self) -> Int { max(@words, 1) }

// `start` and `end` are positions in the source text, counted by weight.
pub data Segment { start: Int, end: Int, pieces: List<Piece> }

pub type Document { pub readonly segments: Map<Text, Segment> }
  claim every _, segment in @segments { segment.pieces.size > 0 }

  // Nothing gains or loses a word of any sentence, or moves one to another sentence.
  claim every method {
    every sentence: Int {
      words_in(@segments, sentence) == words_in(old @segments, sentence)
    }
  }

spec fn words_of(pieces: [Piece], sentence: Int) -> Int {
  pieces.sum(piece => if piece.sentence == sentence { piece.words } else { 0 })
}

pub spec fn words_in(segments: Map<Text, Segment>, sentence: Int) -> Int {
  segments.values().sum(segment => words_of(segment.pieces, sentence))
}

pub fn Document.new(quote: Quote) -> Document {
  // The first segments hold all of the quote's words, and no others.
  claim every sentence: Int {
    words_in(result.segments, sentence) == quoted_words(quote, sentence)
  }

  // Each sentence starts out unconfirmed, and alone in a segment that has its id.
  claim every at, sentence in quote.sentences {
    result.segments.get(sentence.id) is some(segment)
      and segment.pieces == [Piece { sentence: at, words: sentence.words, status: :unconfirmed }]
  }

  var segments = Map<Text, Segment>(), start = 0
  for at, sentence in quote.sentences {
    invariant every later in at..quote.sentences.size {
      not segments.has(quote.sentences[later].id)
    }

    invariant every each: Int {
      words_in(segments, each) == if each < at { quoted_words(quote, each) } else { 0 }
    }

    piece = Piece { sentence: at, words: sentence.words }
    end = start + piece.weight()
    segments[sentence.id] = Segment { start, end, pieces: [piece] }
    start = end
  }

  Document { segments }
}

fn unknown(id: Str) -> InvalidEvent { InvalidEvent { reason: "there's no segment \"{id}\"" } }

fn taken(id: Str) -> InvalidEvent {
  InvalidEvent { reason: "there's already a segment \"{id}\"" }
}

pub fn Document.segment(self, id: Str) -> read Segment { @segments.get(id) else fail unknown(id) }

pub fn Document.update_status(edit self, id: Str, next: fn(Status) -> Status) {
  claim succeeds == (old @segments).has(id)

  edit segment = @segments.get(id) else fail unknown(id)
  for edit piece in segment.pieces { piece.status = next(piece.status) }
}

// A copy that she never touched is finished, since it's delivered as it stands.
spec fn has_unfinished(pieces: [Piece], sentence: Int) -> Bool {
  any piece in pieces {
    piece.sentence == sentence and piece.status is not :confirmed | :copied
  }
}

pub spec fn is_unfinished(document: Document, sentence: Int) -> Bool {
  any _, segment in document.segments { has_unfinished(segment.pieces, sentence) }
}

pub fn Document.unfinished_sentences(self) -> Set<Size> {
  claim every sentence: Size { result.has(sentence) == is_unfinished(self, sentence) }

  var unfinished = Set<Size>()
  for _, segment in @segments {
    invariant every sentence: Size {
      if unfinished.has(sentence) { is_unfinished(self, sentence) }
    }

    invariant every id, done in @segments {
      _rest.has(id) or every piece in done.pieces {
        piece.status is :confirmed | :copied or unfinished.has(piece.sentence)
      }
    }

    spec before = unfinished
    for at, piece in segment.pieces {
      invariant every sentence: Size {
        unfinished.has(sentence)
          == (before.has(sentence) or has_unfinished(segment.pieces[..at], sentence))
      }

      if piece.status is :unconfirmed | :repairing { unfinished.add(piece.sentence) }
    }
  }

  unfinished
}

// Returns the pieces up to the given word, and those after it. A sentence with no words just at the
// cut goes to the right, unless it's the first piece.
fn cut(pieces: [Piece], after_word: Int) -> (List<Piece>, List<Piece>) {
  claim every sentence: Int {
    words_of(result.0, sentence) + words_of(result.1, sentence) == words_of(pieces, sentence)
  }

  claim (result.0.size > 0 and result.1.size > 0) == can_cut(pieces, after_word)

  var left = List<Piece>(), right = List<Piece>(), wanted = after_word
  for at, piece in pieces {
    spec seen = word_count(pieces[..at])

    invariant wanted == if after_word < 0 { after_word } else { max(after_word - seen, 0) }
    invariant (left.size > 0)
      == (at > 0 and (after_word > 0 or (after_word == 0 and pieces[0].words == 0)))

    if wanted < 0 or (wanted == 0 and (at > 0 or piece.words > 0)) {
      right.push(piece)
    } else if piece.words <= wanted {
      left.push(piece)
      wanted -= piece.words
    } else {
      left.push(Piece { ..piece, words: wanted })
      right.push(Piece { ..piece, words: piece.words - wanted })
      wanted = 0
    }
  }

  (left, right)
}

spec fn word_count(pieces: [Piece]) -> Int { pieces.sum(piece => piece.words) }

// A cut falls between two words, or else it takes a sentence with no words off either end.
spec fn can_cut(pieces: [Piece], after_word: Int) -> Bool {
  words = word_count(pieces)
  0 < after_word < words
    or (pieces.size > 1 and after_word == 0 and pieces[0].words == 0)
    or (pieces.size > 1
      and after_word == words
      and words > 0
      and pieces[pieces.size - 1].words == 0)
}

pub spec fn can_split(document: Document, split: Split) -> Bool {
  document.segments.get(split.segment) is some(whole)
    and can_cut(whole.pieces, split.after_word)
    and split.left != split.right
    and (split.left == split.segment or not document.segments.has(split.left))
    and (split.right == split.segment or not document.segments.has(split.right))
}

// Either half may keep the old segment's id.
pub fn Document.split(edit self, split: Split) {
  claim succeeds == can_split(old self, split)

  whole = @segment(split.segment)
  (left, right) = cut(whole.pieces, split.after_word)
  if left.is_empty() or right.is_empty() {
    words = whole.pieces.sum(piece => piece.words)
    fail InvalidEvent {
      reason: "segment \"{split.segment}\" has {words.with_noun("word")}, "
        + "so it can't be split after word {split.after_word}",
    }
  }

  if split.left != split.segment and @segments.has(split.left) { fail taken(split.left) }
  if split.right != split.segment and @segments.has(split.right) { fail taken(split.right) }
  if split.left == split.right { fail taken(split.right) }

  middle = whole.start + left.sum(piece => piece.weight())
  first = Segment { start: whole.start, end: middle, pieces: left }
  second = Segment { start: middle, end: whole.end, pieces: right }
  @segments.swap_remove(split.segment)
  @segments[split.left] = first
  @segments[split.right] = second
}

pub spec fn can_merge(document: Document, merge: Merge) -> Bool {
  document.segments.get(merge.left) is some(left)
    and document.segments.get(merge.right) is some(right)
    and merge.left != merge.right
    and left.end == right.start
    and (merge.into == merge.left
      or merge.into == merge.right
      or not document.segments.has(merge.into))
}

// The new segment may keep either of the old ids. Each piece keeps its own status.
pub fn Document.merge(edit self, merge: Merge) {
  claim succeeds == can_merge(old self, merge)

  // Whatever she merges, she can split again after the words that were on the left.
  claim if succeeds {
    (old @segments).get(merge.left) is some(first)
      and @segments.get(merge.into) is some(whole)
      and can_cut(whole.pieces, word_count(first.pieces))
  }

  left = @segment(merge.left)
  right = @segment(merge.right)
  if merge.left == merge.right or left.end != right.start {
    fail InvalidEvent {
      reason: "segment \"{merge.right}\" doesn't come straight after \"{merge.left}\"",
    }
  }

  if merge.into != merge.left and merge.into != merge.right and @segments.has(merge.into) {
    fail taken(merge.into)
  }

  merged = Segment { start: left.start, end: right.end, pieces: left.pieces + right.pieces }
  @segments.swap_remove(merge.left)
  @segments.swap_remove(merge.right)
  @segments[merge.into] = merged
}
