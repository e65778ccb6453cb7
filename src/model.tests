// Compares the ledger with a slow model that's written from README.md. The model keeps a record for
// each word, and has no pieces or spans.
import random
import ./fixtures { event_of, quote_of }
import ./ledger { Ledger }
import ./visits { Stage }

const idle_limit = 20

type WordCount = Int where 0 <= it <= 4
type Position = Int where 0 <= it < 16
type Wait = Int where 0 <= it <= 30
type Kind = visit | leave | edit_text | confirm | suggest | auto_copy | split | merge

// Which side of a split or a merge keeps its id.
type Keeper = left | right | neither

// `word` picks the segment that holds it, and wraps round if the text is shorter.
data Step { wait: Wait, kind: Kind, word: Position, keeper: Keeper }

// `sentences` has the number of words in each.
data Session { sentences: [WordCount; 4], steps: List<Step> }

// A sentence with no words has one record, which is blank.
data Word {
  sentence: Int,
  segment: Text,
  is_blank: Bool,
  was_confirmed: Bool = false,
  is_copy: Bool = false,
  is_changed_copy: Bool = false,
}

// `before` has the visited words as they were when she arrived.
data Stay { positions: List<Int>, before: List<Word>, seconds: Int = 0, has_edited: Bool = false }

data Model {
  words: List<Word>,
  now: Int = 0,
  last_action: Int = 0,
  stay: Stay? = none,
  seconds: Map<(Int, Stage), Int> = Map(),
  idle: Int = 0,
  unvisited_actions: Int = 0,
}

// Rounds a fraction to the nearest whole number, or to the even one at a tie.
fn nearest(numerator: Int, denominator: Int) -> Int {
  below = numerator / denominator
  twice_over = 2 * (numerator % denominator)
  is_up = twice_over > denominator or (twice_over == denominator and below % 2 == 1)
  if is_up { below + 1 } else { below }
}

fn Model.positions(self, segment: Str) -> List<Int> {
  var found = List<Int>()
  for at, word in @words {
    if word.segment == segment { found.push(at) }
  }

  found
}

fn Model.act(edit self) {
  if edit @stay is some(stay) {
    stay.seconds += min(@now - @last_action, idle_limit)
    @idle += max(@now - @last_action - idle_limit, 0)
  }

  @last_action = @now
}

fn Model.end_stay(edit self) {
  stay = @stay.take() else return
  count = stay.before.size
  for at, word in stay.before {
    var stage: Stage = if word.was_confirmed or word.is_copy { :review } else { :drafting }
    if word.is_copy and (word.is_changed_copy or stay.has_edited) { stage = :repair }
    share = nearest(stay.seconds * (at + 1), count) - nearest(stay.seconds * at, count)
    @seconds.get_or_insert((word.sentence, stage), 0) += share
  }
}

fn Model.begin_stay(edit self, positions: [Int]) {
  @end_stay()
  @stay = Stay { positions, before: positions.map(at => @words[at]) }
}

fn Model.work_in(edit self, positions: [Int], is_edit: Bool) {
  @act()
  visited = @stay?.positions else List<Int>()
  if not positions.any(at => visited.has(at)) {
    @unvisited_actions += 1
    return
  }

  if positions != visited { @begin_stay(positions) }
  if is_edit and edit @stay is some(stay) { stay.has_edited = true }
}

fn Word.with_translation(self, was_confirmed: Bool, is_copy: Bool) -> Word {
  Word { ..self, was_confirmed, is_copy, is_changed_copy: false }
}

fn Model.rename(edit self, positions: [Int], id: Str) {
  for at in positions { @words[at].segment = id }
}

// Takes a step, and returns its event in shorthand, or none if it isn't possible just now.
// `fresh` is an id that hasn't been used.
fn Model.take_step(edit self, step: Step, fresh: Str) -> Text? {
  @now += step.wait
  picked = step.word % @words.size
  id = copy @words[picked].segment
  positions = @positions(id)
  match step.kind {
    :visit => {
      @act()
      @begin_stay(positions)
      "visit {id}"
    }
    :leave => {
      @act()
      @end_stay()
      "leave"
    }
    :edit_text => {
      @work_in(positions, is_edit: true)
      for at in positions { @words[at].is_changed_copy = @words[at].is_copy }
      "edit {id}"
    }
    :confirm => {
      @work_in(positions, is_edit: false)
      for at in positions {
        @words[at] = @words[at].with_translation(was_confirmed: true, is_copy: false)
      }

      "confirm {id}"
    }
    :suggest => "suggest {id}"
    :auto_copy => {
      from = copy (try @words.first_where(word => word.segment != id)).segment
      for at in positions {
        @words[at] = @words[at].with_translation(was_confirmed: false, is_copy: true)
      }

      filled = positions.map(at => @words[at])
      if edit @stay is some(stay) and stay.positions == positions and not stay.has_edited {
        stay.before = filled
      }

      "copy {from} {id}"
    }
    :split => {
      real = positions.filter(at => not @words[at].is_blank)
      before = real.filter(at => at < picked)
      if before.is_empty() or before.size == real.size { return none }
      left = if step.keeper == :left { copy id } else { "{fresh}a" }
      right = if step.keeper == :right { copy id } else { "{fresh}b" }
      @rename(positions, right)
      @rename(positions.filter(at => at <= before[before.size - 1]), left)
      "split {id} {before.size} {left} {right}"
    }
    :merge => {
      right = copy (try @words.get(positions[0] + positions.size)).segment
      into: Text = match step.keeper {
        :left => id
        :right => right
        :neither => fresh
      }

      @rename(positions + @positions(right), into)
      "merge {id} {right} {into}"
    }
  }
}

// Takes the session's steps in a new model and a new ledger.
fn play(session: Session) -> (Model, Ledger) {
  var model = Model { words: [] }
  for sentence, count in session.sentences {
    word = Word { sentence, segment: "{sentence + 1}", is_blank: count == 0 }
    model.words.grow_by(max(count, 1), word)
  }

  job = quote_of(session.sentences.map(count => (Int(count), "new")))
  var ledger = Ledger.new(job, idle_limit)
  for at, step in session.steps {
    shorthand = model.take_step(step, "s{at}") else continue
    ledger.apply(event_of("{model.now} {shorthand}"))
  }

  model.end_stay()
  (model, ledger)
}

fn expect_same_work(session: Session) {
  (model, ledger) = play(session)
  work = ledger.finish()
  var seconds = Map<(Int, Stage), Int>()
  for charge in work.charges {
    seconds.get_or_insert((Int(charge.sentence), charge.stage), 0) += charge.seconds
  }

  expect seconds == model.seconds
  expect work.idle == model.idle
  expect work.unvisited_actions == model.unvisited_actions
  unfinished =
    model.words.filter(word => word.is_changed_copy or not (word.was_confirmed or word.is_copy))
  expect work.unfinished == Set.of(unfinished.map(word => Size(word.sentence)))
}

fn expect_same_segments(session: Session) {
  (model, ledger) = play(session)
  expect ledger.document.segments.size == Set.of(model.words.map(word => word.segment)).size
  for id, segment in ledger.document.segments {
    positions = model.positions(id)
    held = segment.pieces.flat_map(piece => {
      List.filled(max(piece.words, 1), (Int(piece.sentence), piece.words == 0))
    })

    expect held == positions.map(at => (model.words[at].sentence, model.words[at].is_blank))

    // The claims about visits and neighbors rest on these spans.
    expect segment.start == positions[0] and segment.end == positions[0] + positions.size
  }
}

fn expect_same_time_without_reshaping(session: Session) {
  steps = session.steps.map(step => {
    if step.kind is :split | :merge { Step { ..step, kind: :suggest } } else { step }
  })

  expect play(session).1.finish().charges.sum(charge => charge.seconds)
    == play(Session { ..session, steps }).1.finish().charges.sum(charge => charge.seconds)
}

// Generated sessions are mostly short. These are long enough to reshape a segment many times, and
// often stay on one word, so that several events meet in one visit.
fn long_session(seed: u64) -> Session {
  var rng = random.new(seed), steps = List<Step>(), word: Position = 0
  for _ in 0..80 {
    if rng.below(2) == 0 { word = rng.below(16) }
    kind = Kind.all[rng.below(Kind.all.size)]
    steps.push(Step { wait: rng.below(31), kind, word, keeper: Keeper.all[rng.below(3)] })
  }

  Session { sentences: [rng.below(5), rng.below(5), rng.below(5), rng.below(5)], steps }
}

test "each sentence's time in each stage matches the model" (session: Session) {
  expect_same_work(session)
}

test "each segment holds the words that the model's does" (session: Session) {
  expect_same_segments(session)
}

test "the same session with no splits or merges takes as long" (session: Session) {
  expect_same_time_without_reshaping(session)
}

test "long sessions match the model too" (seed: u64) {
  session = long_session(seed)
  expect_same_work(session)
  expect_same_segments(session)
  expect_same_time_without_reshaping(session)
}
