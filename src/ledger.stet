// Replays the editor's log, and keeps account of where each second of work went.
import ./document { Document, Segment, Status, can_merge, can_split, is_unfinished, words_in }
import ./events { Action, AutoCopy, Event, InvalidEvent }
import ./quote { Quote, quoted_words }
import ./stopwatch { Glances, Seconds, Stopwatch, ends_glance }
import ./visits { Charge, Reshaping, Visit, holds, seconds_of }

pub type Ledger {
  pub readonly document: Document,
  pub readonly stopwatch: Stopwatch,
  pub readonly visit: Visit? = none,  // the one that's under way, which hasn't been charged yet
  pub readonly charges: List<Charge> = [],
  pub readonly event_count: Int = 0,
  pub readonly latest: Moment? = none,
  pub readonly unvisited_actions: Int = 0,  // edits and confirmations in a segment she wasn't in
}
  // Each second that she worked is charged once, or will be when the visit ends.
  claim @charges.sum(charge => charge.seconds) + (@visit?.seconds else 0) == @stopwatch.worked
  claim (@visit is none) == (@stopwatch.last_action is none)
  claim if @stopwatch.has_just_arrived { (@visit?.seconds else 0) == 0 }

  // An id stops being hers when its segment is gone, so one that takes it over earns nothing by it.
  claim if @visit is some(visit) {
    every id: Text {
      if is_hers(id, visit) { @document.segments.has(id) }
    }
  }

  // No event changes how many of a sentence's words are in the editor.
  claim every method {
    every sentence: Int {
      words_in(@document.segments, sentence) == words_in(old @document.segments, sentence)
    }
  }

// What the whole log comes to.
pub data Work {
  charges: List<Charge>,
  idle: Seconds,
  lost: Seconds,  // what was left out because she had moved to another job
  glances: Glances,
  unvisited_actions: Int,
  unfinished: Set<Size>,  // sentences with words that are still unconfirmed or under repair
}

spec fn is_visiting(visit: Visit?, sentence: Int) -> Bool {
  visit is some(current) and holds(current.segment, sentence)
}

// Says whether an action takes her to a sentence: she visits a segment that holds it, or she works
// in one that holds it and that her own segment became.
spec fn takes_her_to(sentence: Int, action: Action, visit: Visit?, document: Document) -> Bool {
  match action {
    :visit(place) => document.segments.get(place.segment) is some(to) and holds(to, sentence)
    :edit_text(place) | :confirm(place) => document.segments.get(place.segment) is some(to)
      and holds(to, sentence)
      and visit is some(current)
      and current.became.has(place.segment)
    else => false
  }
}

// Says whether `charges` are the `earlier` ones, and then each piece's share of a visit's time.
spec fn is_visit_charged(charges: [Charge], earlier: List<Charge>, visit: Visit?) -> Bool {
  seconds = charges.sum(charge => charge.seconds) - earlier.sum(charge => charge.seconds)
  visit is some(ended)
    and seconds >= 0
    and charges == earlier + Visit { ..ended, seconds }.charges()
}

spec fn has_same_words(segment: Segment, other: Segment) -> Bool {
  segment.pieces.size == other.pieces.size and every at, piece in segment.pieces {
    piece.sentence == other.pieces[at].sentence and piece.words == other.pieces[at].words
  }
}

// Says whether an id stands for the segment that she's visiting, or else for one that it became.
spec fn is_hers(id: Text, visit: Visit) -> Bool {
  if visit.became.is_empty() { id == visit.id } else { visit.became.has(id) }
}

spec fn replaced_by(action: Action) -> List<Text> {
  match action {
    :split(split) => [split.segment]
    :merge(merge) => [merge.left, merge.right]
    else => []
  }
}

spec fn made_by(action: Action) -> List<Text> {
  match action {
    :split(split) => [split.left, split.right]
    :merge(merge) => [merge.into]
    else => []
  }
}

// Only a claim calls this, since a claim can't call a method that edits.
pub fn after_observing(take stopwatch: Stopwatch, event: Event) -> Stopwatch {
  _ = stopwatch.observe(event)
  stopwatch
}

pub fn Ledger.new(quote: Quote, idle_limit: Seconds, glance_limit: Seconds? = none) -> Ledger {
  claim result.charges.is_empty() and result.visit is none
  claim result.stopwatch.idle_limit == idle_limit
  claim result.stopwatch == Stopwatch.new(idle_limit, glance_limit)
  claim every sentence: Int {
    words_in(result.document.segments, sentence) == quoted_words(quote, sentence)
  }

  Ledger { document: Document.new(quote), stopwatch: Stopwatch.new(idle_limit, glance_limit) }
}

table after_edit(status: Status) -> Status {
  :unconfirmed          => :unconfirmed
  :copied or :repairing => :repairing
  :confirmed            => :confirmed
}

fn Ledger.visit_to(self, id: Str, at: Moment) -> Visit {
  Visit { event_number: @event_count, at, id, segment: @document.segment(id) }
}

// Charges any visit that's under way, unless it was a glance, and puts `next` in its place.
fn Ledger.move(edit self, event: Event, take next: Visit?) {
  proved require if next is some(visit) {
    event.action is :visit(_)
      and visit.seconds == 0
      and visit.became.is_empty()
      and @document.segments.has(visit.id)
  } else {
    event.action is :leave
  }

  pause = @stopwatch.observe(event)
  if not pause.was_glance and edit @visit is some(ended) {
    ended.seconds += pause.worked
    @charges.append(ended.charges())
  }

  @visit = next
}

// Notes an edit or a confirmation. An editor needn't log a visit when the segment that she's in is
// split or merged, so her first action in what it became shows that she has been there since. An
// action anywhere else, such as "replace all", is no visit.
fn Ledger.work_in(edit self, id: Str, event: Event) {
  proved require event.action is :edit_text(_) | :confirm(_)

  segment = @document.segment(id)
  pause = @stopwatch.observe(event)
  if edit @visit is some(current) { current.seconds += pause.worked }

  if @visit is some(visit) and visit.became.get(id) is some(made) {
    since: Seconds = visit.seconds - made.seconds
    @charges.append(Visit { ..visit, seconds: made.seconds }.charges())
    @visit = Visit { event_number: made.event_number, at: made.at, id, segment, seconds: since }
  }

  if edit @visit is some(current) and current.is_to(id) {
    if event.action is :edit_text(_) { current.has_edited = true }
    if event.action is :confirm(_) { current.has_confirmed = true }
  } else {
    @unvisited_actions += 1
  }
}

// Splits or merges segments, and tells any visit that's under way which ids have replaced which.
fn Ledger.reshape(edit self, event: Event) {
  var replaced = List<Text>(), made = List<Text>()
  if event.action is :split(split) {
    @document.split(split)
    (replaced, made) = ([split.segment], [split.left, split.right])
  } else if event.action is :merge(merge) {
    @document.merge(merge)
    (replaced, made) = ([merge.left, merge.right], [merge.into])
  }

  edit visit = @visit else return
  seconds = visit.seconds + @stopwatch.pause_so_far(event.at)
  visit.follow(replaced, made, Reshaping { event_number: @event_count, at: event.at, seconds })
}

fn mark_as_copied(edit segment: Segment) {
  for edit piece in segment.pieces { piece.status = :copied }
}

fn Ledger.receive_copy(edit self, auto_copy: AutoCopy) {
  _ = @document.segment(auto_copy.from)
  if auto_copy.from == auto_copy.to {
    fail InvalidEvent { reason: "segment \"{auto_copy.to}\" can't be copied to itself" }
  }

  @document.update_status(auto_copy.to, _ => :copied)

  // Some editors fill a segment as she enters it, and then the visit is to the copy. Once she has
  // worked there, a copy comes too late to change what the visit was.
  if edit @visit is some(visit) and visit.is_to(auto_copy.to) {
    if not (visit.has_edited or visit.has_confirmed) { mark_as_copied(edit visit.segment) }
  }
}

spec fn is_possible(action: Action, document: Document) -> Bool {
  match action {
    :leave => true
    :visit(place) | :edit_text(place) | :confirm(place) => document.segments.has(place.segment)
    :suggestion(offer) => document.segments.has(offer.segment)
    :auto_copy(copied) => copied.from != copied.to
      and document.segments.has(copied.from)
      and document.segments.has(copied.to)
    :split(split) => can_split(document, split)
    :merge(merge) => can_merge(document, merge)
  }
}

pub fn Ledger.apply(edit self, event: Event) {
  // An event is refused exactly when it's out of order, or couldn't have happened.
  claim fails
    == ((old @latest is some(latest) and event.at < latest)
      or not is_possible(event.action, old @document))
  claim if succeeds { @latest == event.at }

  // Every event is timed in the same way, however the segments have been split or merged.
  claim if succeeds { @stopwatch == after_observing(old @stopwatch, event) }
  claim if old @stopwatch.cut_at is none { @stopwatch.cut_at is none }

  // Splits, merges, copies and suggestions add no time, and move none.
  claim if event.action is :split(_) | :merge(_) | :auto_copy(_) | :suggestion(_) {
    @stopwatch == old @stopwatch and @charges == old @charges
  }

  // Nothing is charged but the visit that was under way, and that's shared by word count.
  claim @charges == old @charges or is_visit_charged(@charges, old @charges, old @visit)

  // A glance is charged to no sentence, and any other visit is charged when she moves on.
  claim if ends_glance(event, old @stopwatch) {
    @charges == old @charges
  } else if succeeds and event.action is :visit(_) | :leave and old @visit is not none {
    is_visit_charged(@charges, old @charges, old @visit)
  }

  // A sentence earns time only while she's visiting it, and only her own action takes her there.
  claim every sentence: Int {
    if not is_visiting(old @visit, sentence) {
      seconds_of(@charges, sentence) == seconds_of(old @charges, sentence)
    }
  }

  claim every sentence: Int {
    if is_visiting(@visit, sentence) and not is_visiting(old @visit, sentence) {
      takes_her_to(sentence, event.action, old @visit, old @document)
    }
  }

  // A visit takes her to that segment alone, so she stops visiting whatever she was in before.
  claim if succeeds and event.action is :visit(place) {
    @visit is some(now) and (old @document).segments.get(place.segment) == now.segment
  }

  claim if succeeds and event.action is :leave { @visit is none }

  // A visit keeps the words that share its time, unless she has gone on to a whole segment.
  claim if succeeds and old @visit is some(before) and @visit is some(now) {
    has_same_words(now.segment, before.segment)
      or (event.action is :visit(place) | :edit_text(place) | :confirm(place)
        and (old @document).segments.get(place.segment) == now.segment)
  }

  // A segment that she visits gets none of the time from before she arrived.
  claim if succeeds and event.action is :visit(place) {
    @visit is some(now) and now.id == place.segment and now.seconds == 0 and now.became.is_empty()
  }

  // Her edit or confirmation begins a visit exactly when it's in something that her segment became.
  // That visit has the time since the segment was made.
  claim if succeeds and event.action is :edit_text(place) | :confirm(place) {
    if old @visit is some(before) and @visit is some(now) {
      so_far = before.seconds + @stopwatch.worked - old @stopwatch.worked
      if before.became.get(place.segment) is some(made) {
        now.id == place.segment
          and (old @document).segments.get(place.segment) == now.segment
          and now.seconds == so_far - made.seconds
          and now.became.is_empty()
      } else {
        now.id == before.id
          and now.segment == before.segment
          and now.seconds == so_far
          and now.became == before.became
      }
    }
  }

  // What her segment became is whatever a chain of splits and merges has made from it, and nothing
  // else. Each notes how long the visit had lasted when it was made.
  claim if succeeds and event.action is :split(_) | :merge(_) | :auto_copy(_) | :suggestion(_) {
    if old @visit is some(before) and @visit is some(now) {
      is_reshaped = any id in replaced_by(event.action) { is_hers(id, before) }
      now.id == before.id and every id: Text {
        if is_reshaped and made_by(event.action).has(id) {
          now.became.get(id)?.seconds == now.seconds + @stopwatch.pause_so_far(event.at)
        } else if is_reshaped and replaced_by(event.action).has(id) {
          not now.became.has(id)
        } else {
          now.became.get(id) == before.became.get(id)
        }
      }
    }
  }

  if @latest is some(latest) and event.at < latest {
    fail InvalidEvent { reason: "its time is earlier than the event before it" }
  }

  @latest = event.at
  @event_count += 1
  match event.action {
    :visit(place) => @move(event, @visit_to(place.segment, event.at))
    :leave => @move(event, none)
    :edit_text(place) => {
      @work_in(place.segment, event)
      @document.update_status(place.segment, after_edit)
    }
    :confirm(place) => {
      @work_in(place.segment, event)
      @document.update_status(place.segment, _ => :confirmed)
    }
    :suggestion(suggestion) => _ = @document.segment(suggestion.segment)
    :auto_copy(auto_copy) => @receive_copy(auto_copy)
    :split(_) | :merge(_) => @reshape(event)
  }
}

// Notes that she has moved to another job, so nothing more counts until her next action in this
// one.
pub fn Ledger.cut_short(edit self, at: Moment) { @stopwatch.cut_short(at) }

// A visit that's still under way when the log ends counts up to her last action.
pub fn Ledger.finish(self) -> Work {
  claim every sentence: Size {
    result.unfinished.has(sentence) == is_unfinished(@document, sentence)
  }

  claim result.charges.sum(charge => charge.seconds) == @stopwatch.worked
  claim result.glances == @stopwatch.glances
  claim result.charges == @charges or is_visit_charged(result.charges, @charges, @visit)
  claim every sentence: Int {
    if not is_visiting(@visit, sentence) {
      seconds_of(result.charges, sentence) == seconds_of(@charges, sentence)
    }
  }

  Work {
    charges: if @visit is some(visit) { @charges + visit.charges() } else { @charges },
    idle: @stopwatch.idle,
    lost: @stopwatch.lost,
    glances: @stopwatch.glances,
    unvisited_actions: @unvisited_actions,
    unfinished: @document.unfinished_sentences(),
  }
}
