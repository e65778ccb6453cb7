// Compares the ledger with a slow model that's written from README.md. The model keeps a record for
// each word, and has no pieces or spans.
import ./fixtures { event_of, quote_of }
import ./ledger { Ledger }
import ./visits { Stage }

const sentence_words = [3, 1, 4]

// Every pause is a multiple of this, which any segment's words divide, so that no share is rounded.
const tick = 840
const idle_limit = 2 * tick

type Position = Int where 0 <= it < 8
type Ticks = Int where 0 <= it <= 3
type Kind = visit | leave | edit_text | confirm | suggest | auto_copy | split | merge

// `word` picks the segment that holds it.
data Step { wait: Ticks, kind: Kind, word: Position }

data Word {
  sentence: Int,
  segment: Text,
  was_confirmed: Bool = false,
  is_copy: Bool = false,
  is_changed_copy: Bool = false,
}

// `before` has the visited words as they were when she arrived.
data Stay { positions: List<Int>, before: List<Word>, seconds: Int = 0, has_edited: Bool = false }

data Model {
  words: List<Word>,
  now: Int = 0,
  last_action: Int = 0,
  stay: Stay? = none,
  seconds: Map<(Int, Stage), Int> = Map(),
}

fn Model.positions(self, segment: Str) -> List<Int> {
  var found = List<Int>()
  for at, word in @words {
    if word.segment == segment { found.push(at) }
  }

  found
}

fn Model.act(edit self) {
  if edit @stay is some(stay) { stay.seconds += min(@now - @last_action, idle_limit) }
  @last_action = @now
}

fn Model.end_stay(edit self) {
  stay = @stay.take() else return
  for word in stay.before {
    var stage: Stage = if word.was_confirmed or word.is_copy { :review } else { :drafting }
    if word.is_copy and (word.is_changed_copy or stay.has_edited) { stage = :repair }
    @seconds.get_or_insert((word.sentence, stage), 0) += stay.seconds / stay.before.size
  }
}

fn Model.begin_stay(edit self, positions: [Int]) {
  @end_stay()
  @stay = Stay { positions, before: positions.map(at => @words[at]) }
}

fn Model.work_in(edit self, positions: [Int], is_edit: Bool) {
  @act()
  visited = @stay?.positions else return
  if not positions.any(at => visited.has(at)) { return }
  if positions != visited { @begin_stay(positions) }
  if is_edit and edit @stay is some(stay) { stay.has_edited = true }
}

// Takes a step, and returns its event in shorthand, or none if it isn't possible just now.
// `fresh` is an id that hasn't been used.
fn Model.take_step(edit self, step: Step, fresh: Str) -> Text? {
  @now += step.wait * tick
  id = copy @words[step.word].segment
  positions = @positions(id)
  match step.kind {
    :visit => {
      @act()
      @begin_stay(positions)
      "visit {id}"
    }
    :leave => {
      @act()
      @end_stay()
      "leave"
    }
    :edit_text => {
      @work_in(positions, is_edit: true)
      for at in positions { @words[at].is_changed_copy = @words[at].is_copy }
      "edit {id}"
    }
    :confirm => {
      @work_in(positions, is_edit: false)
      for at in positions {
        @words[at] = Word { sentence: @words[at].sentence, segment: id, was_confirmed: true }
      }

      "confirm {id}"
    }
    :suggest => "suggest {id}"
    :auto_copy => {
      from = copy (try @words.first_where(word => word.segment != id)).segment
      for at in positions {
        @words[at] = Word { sentence: @words[at].sentence, segment: id, is_copy: true }
      }

      filled = positions.map(at => @words[at])
      if edit @stay is some(stay) and stay.positions == positions and not stay.has_edited {
        stay.before = filled
      }

      "copy {from} {id}"
    }
    :split => {
      if positions[0] == step.word { return none }
      for at in positions.filter(each => each >= step.word) { @words[at].segment = fresh }
      "split {id} {step.word - positions[0]} {id} {fresh}"
    }
    :merge => {
      right = copy (try @words.get(positions[0] + positions.size)).segment
      for at in positions + @positions(right) { @words[at].segment = fresh }
      "merge {id} {right} {fresh}"
    }
  }
}

// Takes the steps in a new model and a new ledger.
fn play(steps: [Step]) -> (Model, Ledger) {
  var model = Model { words: [] }
  for sentence, count in sentence_words {
    model.words.grow_by(count, Word { sentence, segment: "{sentence + 1}" })
  }

  job = quote_of(sentence_words.map(count => (count, "new")))
  var ledger = Ledger.new(job, idle_limit)
  for at, step in steps {
    shorthand = model.take_step(step, "s{at}") else continue
    ledger.apply(event_of("{model.now} {shorthand}"))
  }

  model.end_stay()
  (model, ledger)
}

test "each sentence's time in each stage matches the model" (steps: List<Step>) {
  (model, ledger) = play(steps)
  var seconds = Map<(Int, Stage), Int>()
  for charge in ledger.finish().charges {
    seconds.get_or_insert((Int(charge.sentence), charge.stage), 0) += charge.seconds
  }

  expect seconds == model.seconds
}

test "each segment holds the words that the model's does" (steps: List<Step>) {
  (model, ledger) = play(steps)
  expect ledger.document.segments.size == Set.of(model.words.map(word => word.segment)).size
  for id, segment in ledger.document.segments {
    held = segment.pieces.flat_map(piece => List.filled(piece.words, Int(piece.sentence)))
    expect held == model.positions(id).map(at => model.words[at].sentence)
  }
}

test "the same session with no splits or merges takes as long" (steps: List<Step>) {
  plain = steps.map(step => {
    if step.kind is :split | :merge { Step { ..step, kind: :suggest } } else { step }
  })

  expect play(steps).1.finish().charges.sum(charge => charge.seconds)
    == play(plain).1.finish().charges.sum(charge => charge.seconds)
}
