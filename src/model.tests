// Compares the ledger and the history with a slow model that's written from README.md. The model
// keeps a record for each word, and has no pieces or spans.
import random
import ./fixtures { event_of, events_of, quote_of, squeezed_lines, work_of }
import ./folders { Folder }
import ./history { History }
import ./ledger { Ledger, Work }
import ./quote { Quote }
import ./stopwatch { Limits, Seconds }
import ./switching
import ./visits { Charge, Stage }

const idle_limit = 20

type WordCount = Int where 0 <= it <= 4
type Position = Int where 0 <= it < 16
type Wait = Int where 0 <= it <= 30

// It may be either side of the idle limit.
type GlanceLimit = Int where 1 <= it <= 40

type Kind = visit | leave | edit_text | confirm | suggest | auto_copy | split | merge

// Which side of a split or a merge keeps its id. With `gone`, an id that's no longer in use comes
// back.
type Keeper = left | right | neither | gone

// `word` picks the segment that holds it, and wraps round if the text is shorter.
data Step { wait: Wait, kind: Kind, word: Position, keeper: Keeper }

// `sentences` has the number of words in each.
data Session { sentences: [WordCount; 4], steps: List<Step> }

// When a split or a merge happened, and how many lines and events there were straight after it.
data Reshaping { at: Int = 0, lines: Int = 0, events: Int = 0 }

// A sentence with no words has one record, which is blank. Its segment's id may be used again, so
// each segment also has a name that never is.
data Word {
  sentence: Int,
  segment: Text,
  name: Text,
  made_from: Set<Text> = Set(),  // the names of all the segments that became this one
  made_by: Reshaping = Reshaping {},
  is_blank: Bool,
  was_confirmed: Bool = false,
  is_copy: Bool = false,
  is_changed_copy: Bool = false,
}

// `before` has the visited words as they were when she arrived, and `line` is where the visit is
// among the model's lines. `ticks` has the time of each second that counted.
data Stay {
  name: Text,  // of the segment
  before: List<Word>,
  line: Int,
  ticks: List<Int> = [],
  has_edited: Bool = false,
  has_worked_here: Bool = false,  // she has edited or confirmed this segment
  has_worked: Bool = false,       // she has edited or confirmed something, anywhere in the job
}

// Something that happened, and how the history of each sentence that it touched should put it.
data Line { at: Int, texts: Map<Int, Text> }

// A visit, an edit or a confirmation in another job, which was given before or after this one.
data Elsewhere { at: Int, is_later_job: Bool }

data Model {
  words: List<Word>,
  elsewhere: List<Elsewhere>,
  glance_limit: Seconds?,
  replaced_ids: List<Text> = [],
  now: Int = 0,
  last_action: Int = 0,
  stay: Stay? = none,
  seconds: Map<(Int, Stage), Int> = Map(),
  ticks: List<Int> = [],  // the time of each second that counted, in any stay
  over_idle_limit: Int = 0,
  glances: List<List<Int>> = [],  // the time of each second that each would have counted
  unvisited_actions: Int = 0,
  lines: List<Line> = [],
  log: List<Text> = [],
  log_with_every_visit: List<Text> = [],  // as from an editor that logs one after a split or merge
}

// Rounds a fraction to the nearest whole number, or to the even one at a tie.
fn nearest(numerator: Int, denominator: Int) -> Int {
  below = numerator / denominator
  twice_over = 2 * (numerator % denominator)
  is_up = twice_over > denominator or (twice_over == denominator and below % 2 == 1)
  if is_up { below + 1 } else { below }
}

fn Model.positions(self, segment: Str) -> List<Int> {
  var found = List<Int>()
  for at, word in @words {
    if word.segment == segment { found.push(at) }
  }

  found
}

fn Model.tell(edit self, positions: [Int], id: Str, text: Str) {
  texts = Map.of(positions, at => (@words[at].sentence, "[{id}] {text}"))
  @lines.push(Line { at: @now, texts })
}

fn length_text(seconds: Int) -> Text {
  if seconds < 3600 { return "{seconds / 60}:{(seconds % 60).zero_pad(2)}" }
  "{seconds / 3600}:{(seconds % 3600 / 60).zero_pad(2)}:{(seconds % 60).zero_pad(2)}"
}

fn Model.act(edit self) {
  cuts = @elsewhere.filter(other => {
    other.at > @last_action or (other.at == @last_action and other.is_later_job)
  })

  end = min(@now, cuts.map(other => other.at).min() else @now)
  if edit @stay is some(stay) {
    for tick in @last_action..min(end, @last_action + idle_limit) { stay.ticks.push(tick) }
    @over_idle_limit += max(end - @last_action - idle_limit, 0)
  }

  @last_action = @now
}

fn Model.end_stay(edit self) {
  stay = @stay.take() else return
  count = stay.before.size
  seconds = stay.ticks.size
  @ticks += stay.ticks
  var shares = Map<(Int, Stage), Int>()
  for at, word in stay.before {
    var stage: Stage = if word.was_confirmed or word.is_copy { :review } else { :drafting }
    if word.is_copy and (word.is_changed_copy or stay.has_edited) { stage = :repair }
    share = nearest(seconds * (at + 1), count) - nearest(seconds * at, count)
    @seconds.get_or_insert((word.sentence, stage), 0) += share
    shares.get_or_insert((word.sentence, stage), 0) += share
  }

  for sentence in @lines[stay.line].texts.keys() {
    parts = Stage.all.filter_map(
      stage => shares.get((sentence, stage)).map(share => "{length_text(share)} {stage}")
    )
    edit text = @lines[stay.line].texts[sentence]
    text.add(parts.join(", "))
    if stay.before.any(word => word.sentence != sentence) {
      own = stay.before.count(word => word.sentence == sentence and not word.is_blank)
      text.add(" (the share of its {own.with_noun("word")})")
    }
  }
}

// Forgets the stay that a logged `visit` or `leave` is about to end, if it was only a glance.
fn Model.drop_glance(edit self) {
  stay = copy @stay else return
  limit = @glance_limit else return
  if stay.has_worked or @now - @lines[stay.line].at > limit { return }

  @glances.push(stay.ticks)
  @lines[stay.line].texts = Map()
  @stay = none
}

fn Model.begin_stay(edit self, positions: [Int]) {
  @end_stay()
  before = positions.map(at => @words[at])
  @stay = Stay { name: before[0].name, before, line: @lines.size }
  @tell(positions, @words[positions[0]].segment, "visited: ")
}

// She has been in this segment ever since it was made, though no visit was logged.
fn Model.begin_unlogged_stay(edit self, positions: [Int]) {
  Word { segment, made_by, .. } = copy @words[positions[0]]
  edit stay = @stay else panic("only a stay leads to another")
  since = stay.ticks.filter(tick => tick >= made_by.at)
  stay.ticks.retain(tick => tick < made_by.at)
  @begin_stay(positions)

  line = @lines.remove(@lines.size - 1)
  @lines.insert(made_by.lines, Line { ..line, at: made_by.at })
  @stay = @stay.map(begun => Stay { ..begun, line: made_by.lines, ticks: since, has_worked: true })
  @log_with_every_visit.insert(made_by.events, "{made_by.at} visit {segment}")
}

fn Model.work_in(edit self, positions: [Int], is_edit: Bool) {
  @act()
  if edit @stay is some(stay) { stay.has_worked = true }
  Word { name, made_from, .. } = copy @words[positions[0]]
  if @stay is some(stay) and made_from.has(stay.name) {
    @begin_unlogged_stay(positions)
  } else if @stay?.name != name {
    @unvisited_actions += 1
    return
  }

  if edit @stay is some(stay) {
    stay.has_worked_here = true
    if is_edit { stay.has_edited = true }
  }
}

fn Word.with_translation(self, was_confirmed: Bool, is_copy: Bool) -> Word {
  Word { ..self, was_confirmed, is_copy, is_changed_copy: false }
}

fn Word.is_unfinished(self) -> Bool { @is_changed_copy or not (@was_confirmed or @is_copy) }

// Puts words in a new segment. The split or merge is the next line, and the next event.
fn Model.rename(edit self, positions: [Int], id: Str, name: Str) {
  made_by = Reshaping { at: @now, lines: @lines.size + 1, events: @log_with_every_visit.size + 1 }
  var made_from = Set<Text>()
  for at in positions {
    made_from.add(@words[at].name)
    made_from.add_all(@words[at].made_from)
    @replaced_ids.push_unique(@words[at].segment)
  }

  for at in positions {
    @words[at] = Word { ..@words[at], segment: id, name, made_from, made_by }
  }
}

fn Model.gone_id(self) -> Text? {
  copy @replaced_ids.last_where(id => @positions(id).is_empty())
}

// Takes a step, and returns its event in shorthand, or none if it isn't possible just now.
// `fresh` is an id that hasn't been used.
fn Model.take_step(edit self, step: Step, fresh: Str) -> Text? {
  @now += step.wait
  picked = step.word % @words.size
  id = copy @words[picked].segment
  positions = @positions(id)
  match step.kind {
    :visit => {
      @act()
      @drop_glance()
      @begin_stay(positions)
      "visit {id}"
    }
    :leave => {
      @act()
      @drop_glance()
      @end_stay()
      "leave"
    }
    :edit_text => {
      @work_in(positions, is_edit: true)
      for at in positions { @words[at].is_changed_copy = @words[at].is_copy }
      @tell(positions, id, "edited")
      "edit {id}"
    }
    :confirm => {
      @work_in(positions, is_edit: false)
      for at in positions {
        @words[at] = @words[at].with_translation(was_confirmed: true, is_copy: false)
      }

      @tell(positions, id, "confirmed")
      "confirm {id}"
    }
    :suggest => {
      @tell(positions, id, "100% match suggested")
      "suggest {id}"
    }
    :auto_copy => {
      from = copy (try @words.first_where(word => word.segment != id)).segment
      for at in positions {
        @words[at] = @words[at].with_translation(was_confirmed: false, is_copy: true)
      }

      filled = positions.map(at => @words[at])
      if edit @stay is some(stay) and stay.name == filled[0].name and not stay.has_worked_here {
        stay.before = filled
      }

      @tell(@positions(from), from, "copied automatically to {id}")
      @tell(positions, id, "copied automatically from {from}")
      "copy {from} {id}"
    }
    :split => {
      // She may split before anything but the segment's start. The log gives only a number of
      // words.
      if picked == positions[0] { return none }
      before = positions.filter(at => at < picked and not @words[at].is_blank)
      last_on_left = before.last() else positions[0]
      left: Text = match step.keeper {
        :left => id
        :gone => @gone_id() else "{fresh}a"
        :right | :neither => "{fresh}a"
      }

      right = if step.keeper == :right { copy id } else { "{fresh}b" }
      @rename(positions.filter(at => at <= last_on_left), left, "{fresh}a")
      @rename(positions.filter(at => at > last_on_left), right, "{fresh}b")
      @tell(positions, id, "split after word {before.size} into {left} and {right}")
      "split {id} {before.size} {left} {right}"
    }
    :merge => {
      right = copy (try @words.get(positions[0] + positions.size)).segment
      into: Text = match step.keeper {
        :left => id
        :right => right
        :neither => fresh
        :gone => @gone_id() else fresh
      }

      @rename(positions + @positions(right), into, fresh)
      @tell(@positions(into), into, "merged from {id} and {right}")
      "merge {id} {right} {into}"
    }
  }
}

// Returns a sentence's history after its title, with one space between columns.
fn Model.story(self, sentence: Int) -> List<Text> {
  times = Stage.all.map(stage => length_text(@seconds.get((sentence, stage)) else 0))
  var summary = "Drafting {times[0]}, review {times[1]}, repair {times[2]}"
  if Stage.all.all(stage => not @seconds.has((sentence, stage))) { summary = "Never visited" }
  if @words.any(word => word.sentence == sentence and word.is_unfinished()) {
    summary.add(", still unconfirmed")
  }

  var story: List<Text> = [summary]
  own = @lines.filter(line => line.texts.has(sentence))
  for run in own.chunks_by(line => line.texts[sentence][..]) {
    at = run[0].at
    time = [at / 3600, at / 60 % 60, at % 60].map(part => part.zero_pad(2)).join(":")
    repeats = if run.size > 1 { " ({run.size} times)" } else { "" }
    story.push("1970-01-01 {time} UTC {run[0].texts[sentence]}{repeats}")
  }

  story
}

fn limits_with(glance_limit: Seconds?) -> Limits {
  Limits { idle: idle_limit, glance: glance_limit }
}

data Played { model: Model, job: Quote, ledger: Ledger, history: History }

// Takes the session's steps in the model and in the program. Only the model is told of
// `elsewhere`.
fn play(
  session: Session,
  glance_limit: Seconds? = none,
  elsewhere: List<Elsewhere> = [],
) -> Played {
  var model = Model { words: [], elsewhere, glance_limit }
  for sentence, count in session.sentences {
    id = "{sentence + 1}"
    word = Word { sentence, segment: id, name: id, is_blank: count == 0 }
    model.words.grow_by(max(count, 1), word)
  }

  job = quote_of(session.sentences.map(count => (Int(count), "new")))
  var ledger = Ledger.new(job, limits_with(glance_limit)), history = History.new(job)
  for at, step in session.steps {
    action = model.take_step(step, "s{at}") else continue
    shorthand = "{model.now} {action}"
    model.log.push(shorthand)
    model.log_with_every_visit.push(shorthand)
    event = event_of(shorthand)
    ledger.apply(event)
    history.record(ledger, event)
  }

  model.end_stay()
  Played { model, job, ledger, history }
}

fn expect_work_of(model: Model, work: Work) {
  var seconds = Map<(Int, Stage), Int>()
  for charge in work.charges {
    seconds.get_or_insert((Int(charge.sentence), charge.stage), 0) += charge.seconds
  }

  expect seconds == model.seconds
  expect work.left_out.over_idle_limit == model.over_idle_limit
  expect work.left_out.glances.count == model.glances.size
  expect work.left_out.glances.seconds == model.glances.sum(ticks => ticks.size)
  expect work.unvisited_actions == model.unvisited_actions
  unfinished = model.words.filter(word => word.is_unfinished())
  expect work.unfinished == Set.of(unfinished.map(word => Size(word.sentence)))
}

fn expect_same_work(session: Session, glance_limit: Seconds? = none) {
  Played { model, ledger, .. } = play(session, glance_limit)
  expect_work_of(model, ledger.finish())
}

fn expect_same_segments(session: Session) {
  Played { model, ledger, .. } = play(session)
  expect ledger.document.segments.size == Set.of(model.words.map(word => word.segment)).size
  for id, segment in ledger.document.segments {
    positions = model.positions(id)
    held = segment.pieces.flat_map(piece => {
      List.filled(max(piece.words, 1), (Int(piece.sentence), piece.words == 0))
    })

    expect held == positions.map(at => (model.words[at].sentence, model.words[at].is_blank))

    // The claims about neighbors rest on these spans.
    expect segment.start == positions[0] and segment.end == positions[0] + positions.size
  }
}

fn expect_same_history(session: Session, glance_limit: Seconds? = none) {
  Played { model, job, ledger, history } = play(session, glance_limit)
  for sentence in 0..job.sentences.size {
    lines = squeezed_lines(history.render(job, ledger.finish(), [sentence]))
    expect lines[1..] == model.story(sentence)
  }
}

fn expect_same_time_without_reshaping(session: Session, glance_limit: Seconds? = none) {
  steps = session.steps.map(step => {
    if step.kind is :split | :merge { Step { ..step, kind: :suggest } } else { step }
  })

  totals = [session, Session { ..session, steps }].map(each => {
    play(each, glance_limit).ledger.finish().charges.sum(charge => charge.seconds)
  })

  expect totals[0] == totals[1]
}

// A logged visit would interrupt a long pause, so here no pause is too long.
fn expect_same_charges_with_every_visit_logged(session: Session) {
  Played { model, job, .. } = play(session)
  if model.log.is_empty() { return }
  works = [model.log, model.log_with_every_visit].map(log => {
    work = work_of(job, log.join(","), Limits { idle: model.now })
    Work { ..work, charges: work.charges.map(charge => Charge { ..charge, event_number: 0 }) }
  })

  expect works[0] == works[1]
}

// Generated sessions are mostly short. These are long enough to reshape a segment many times, and
// often stay on one word, so that several events meet in one visit.
fn long_session(seed: u64, kinds: [Kind] = Kind.all) -> Session {
  var rng = random.new(seed), steps = List<Step>(), word: Position = 0
  for _ in 0..80 {
    if rng.below(2) == 0 { word = rng.below(16) }
    kind = kinds[rng.below(kinds.size)]
    keeper = Keeper.all[rng.below(Keeper.all.size)]
    steps.push(Step { wait: rng.below(31), kind, word, keeper })
  }

  Session { sentences: [rng.below(5), rng.below(5), rng.below(5), rng.below(5)], steps }
}

test "each sentence's time in each stage matches the model" (session: Session) {
  expect_same_work(session)
}

test "each segment holds the words that the model's does" (session: Session) {
  expect_same_segments(session)
}

test "each sentence's history is the model's" (session: Session) { expect_same_history(session) }

test "a session takes as long without its splits and merges" (session: Session) {
  expect_same_time_without_reshaping(session)
}

test "it makes no difference whether a visit is logged after a split or merge" (session: Session) {
  expect_same_charges_with_every_visit_logged(session)
}

test "long sessions match the model" (seed: u64) {
  session = long_session(seed)
  expect_same_work(session)
  expect_same_segments(session)
  expect_same_history(session)
  expect_same_time_without_reshaping(session)
  expect_same_charges_with_every_visit_logged(session)
}

test "long chains of splits, merges and copies in one visit match the model" (seed: u64) {
  var kinds = List<Kind>()
  kinds.extend(Kind.all)
  for _ in 0..3 { kinds.extend([Kind.split, :merge, :auto_copy]) }

  session = long_session(seed, kinds)
  expect_same_work(session)
  expect_same_history(session)
  expect_same_charges_with_every_visit_logged(session)
}

// Leaving out glances takes away whole charges, whose time is in the note, and changes no others.
fn expect_only_glances_left_out(all: Work, kept: Work) {
  visits = Set.of(kept.charges.map(charge => charge.event_number))
  expect kept.charges == all.charges.filter(charge => visits.has(charge.event_number))
  expect kept.charges.sum(charge => charge.seconds) + kept.left_out.glances.seconds
    == all.charges.sum(charge => charge.seconds)
  expect Set.of(all.charges.map(charge => charge.event_number)).size
    == visits.size + kept.left_out.glances.count
  expect kept.unfinished == all.unfinished
  expect kept.left_out.over_idle_limit == all.left_out.over_idle_limit
    and kept.unvisited_actions == all.unvisited_actions
}

fn expect_same_with_glance_limit(session: Session, limit: GlanceLimit) {
  expect_same_work(session, limit)
  expect_same_history(session, limit)
  expect_same_time_without_reshaping(session, limit)
  expect_only_glances_left_out(play(session).ledger.finish(), play(session, limit).ledger.finish())
}

test "glances are left out as the model leaves them out" (session: Session, limit: GlanceLimit) {
  expect_same_with_glance_limit(session, limit)
}

test "long sessions that leave out glances match the model" (seed: u64, limit: GlanceLimit) {
  expect_same_with_glance_limit(long_session(seed), limit)
}

// Returns the actions that can cut a pause in one job short, given all the jobs' logs.
fn others_of(job: Int, folders: [Folder]) -> List<Elsewhere> {
  var found = List<Elsewhere>()
  for other, folder in folders {
    for event in folder.events {
      if other != job and event.action is :visit(_) | :edit_text(_) | :confirm(_) {
        found.push(Elsewhere { at: event.at.seconds(), is_later_job: other > job })
      }
    }
  }

  found
}

// All the sessions start together, so their logs overlap.
fn expect_same_pooled_work(sessions: [Session], glance_limit: Seconds? = none) {
  alone = sessions.map(session => play(session, glance_limit))
  folders = alone.map(played => {
    Folder { name: "job", quote: played.job, events: events_of(played.model.log.join(",")) }
  })

  var ticks = List<Int>()
  with_no_glance_limit = switching.replay(folders, limits_with(none))
  for at, job in switching.replay(folders, limits_with(glance_limit)) {
    model = play(sessions[at], glance_limit, others_of(at, folders)).model
    expect_work_of(model, job.work)
    expect_only_glances_left_out(with_no_glance_limit[at].work, job.work)
    ticks += model.ticks + model.glances.join([])

    // Pooling adds no time to a job, and the last note has all that it takes away.
    separate = alone[at].ledger.finish()
    expect job.work.charges.sum(charge => charge.seconds) + job.work.left_out.after_switching
      == separate.charges.sum(charge => charge.seconds)
    if sessions.size == 1 { expect job.work == separate }
  }

  // The rules themselves count no second twice.
  expect Set.of(ticks).size == ticks.size
}

type Sessions = List<Session> where it.size <= 3

test "jobs that are open at once match the model, and share no second" (sessions: Sessions) {
  expect_same_pooled_work(sessions)
}

// With waits in tens of seconds, many actions tie.
fn long_sessions(seeds: [u64], has_ties: Bool) -> List<Session> {
  var sessions = seeds.map(seed => long_session(seed))
  if has_ties {
    for edit session in sessions {
      for edit step in session.steps { step.wait -= step.wait % 10 }
    }
  }

  sessions
}

test "long sessions match the model, pooled alone or with others" (
  seeds: [u64; 3],
  has_ties: Bool,
) {
  sessions = long_sessions(seeds, has_ties)
  for count in 1..=3 { expect_same_pooled_work(sessions[..count]) }
}

test "pools that leave out glances match the model" (
  seeds: [u64; 3],
  has_ties: Bool,
  limit: GlanceLimit,
) {
  sessions = long_sessions(seeds, has_ties)
  for count in 1..=3 { expect_same_pooled_work(sessions[..count], limit) }
}
