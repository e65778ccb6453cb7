// Replays the editor's log, and keeps account of where each second of work went.
import ./document { Document, Segment, Status, is_unfinished, words_in }
import ./events { AutoCopy, Event, InvalidEvent }
import ./ledger_rules {
  has_stayed, is_hers, is_refused, is_visit_charged, is_visiting, keeps_its_rule, takes_her_to,
}
import ./never_run/observing { after_observing }
import ./quote { Quote, quoted_words }
import ./stopwatch { LeftOut, Limits, Seconds, Stopwatch }
import ./visits { Charge, Reshaping, Visit, seconds_of }

pub type Ledger {
  pub readonly document: Document,
  pub readonly stopwatch: Stopwatch,
  pub readonly visit: Visit? = none,  // the one that's under way, which hasn't been charged yet
  pub readonly charges: List<Charge> = [],
  pub readonly event_count: Int = 0,
  pub readonly latest: Moment? = none,
  pub readonly unvisited_actions: Int = 0,  // edits and confirmations in a segment she wasn't in
}
  // Each second that she worked is charged once, or will be when the visit ends.
  claim @charges.sum(charge => charge.seconds) + (@visit?.seconds else 0) == @stopwatch.worked
  claim (@visit is none) == (@stopwatch.last_action is none)
  claim if @stopwatch.has_just_arrived { (@visit?.seconds else 0) == 0 }

  // An id stops being hers when its segment is gone, so one that takes it over earns nothing by it.
  claim if @visit is some(visit) {
    every id: Text {
      if is_hers(id, visit) { @document.segments.has(id) }
    }
  }

  // No event changes how many of a sentence's words are in the editor.
  claim every method {
    every sentence: Int {
      words_in(@document.segments, sentence) == words_in(old @document.segments, sentence)
    }
  }

// What the whole log comes to.
pub data Work {
  charges: List<Charge>,
  left_out: LeftOut,
  unvisited_actions: Int,
  unfinished: Set<Size>,  // sentences with words that are still unconfirmed or under repair
}

pub fn Ledger.new(quote: Quote, limits: Limits) -> Ledger {
  claim result.charges.is_empty() and result.visit is none
  claim result.stopwatch.limits == limits
  claim result.stopwatch == Stopwatch.new(limits)
  claim every sentence: Int {
    words_in(result.document.segments, sentence) == quoted_words(quote, sentence)
  }

  Ledger { document: Document.new(quote), stopwatch: Stopwatch.new(limits) }
}

table after_edit(status: Status) -> Status {
  :unconfirmed          => :unconfirmed
  :copied or :repairing => :repairing
  :confirmed            => :confirmed
}

fn Ledger.visit_to(self, id: Str, at: Moment) -> Visit {
  Visit { event_number: @event_count, at, id, segment: @document.segment(id) }
}

// Charges any visit that's under way, unless it was a glance, and puts `next` in its place.
fn Ledger.move(edit self, event: Event, take next: Visit?) {
  proved require if next is some(visit) {
    event.action is :visit(_)
      and visit.seconds == 0
      and visit.became.is_empty()
      and @document.segments.has(visit.id)
  } else {
    event.action is :leave
  }

  pause = @stopwatch.observe(event)
  if not pause.was_glance and edit @visit is some(ended) {
    ended.seconds += pause.worked
    @charges.append(ended.charges())
  }

  @visit = next
}

// Notes an edit or a confirmation. An editor needn't log a visit when the segment that she's in is
// split or merged, so her first action in what it became shows that she has been there since. An
// action anywhere else, such as "replace all", is no visit.
fn Ledger.work_in(edit self, id: Str, event: Event) {
  proved require event.action is :edit_text(_) | :confirm(_)

  segment = @document.segment(id)
  pause = @stopwatch.observe(event)
  if edit @visit is some(current) { current.seconds += pause.worked }

  if @visit is some(visit) and visit.became.get(id) is some(made) {
    since: Seconds = visit.seconds - made.seconds
    @charges.append(Visit { ..visit, seconds: made.seconds }.charges())
    @visit = Visit { event_number: made.event_number, at: made.at, id, segment, seconds: since }
  }

  if edit @visit is some(current) and current.is_to(id) {
    if event.action is :edit_text(_) { current.has_edited = true }
    if event.action is :confirm(_) { current.has_confirmed = true }
  } else {
    @unvisited_actions += 1
  }
}

// Splits or merges segments, and tells any visit that's under way which ids have replaced which.
fn Ledger.reshape(edit self, event: Event) {
  proved require event.action is :split(_) | :merge(_)
  claim if succeeds { has_stayed(event, old self, self) }

  seconds = (@visit?.seconds else 0) + @stopwatch.pause_so_far(event.at)
  reshaping = Reshaping { event_number: @event_count, at: event.at, seconds }
  if event.action is :split(split) {
    @document.split(split)
    visits.follow(edit @visit, [split.segment], [split.left, split.right], reshaping)
  } else if event.action is :merge(merge) {
    @document.merge(merge)
    visits.follow(edit @visit, [merge.left, merge.right], [merge.into], reshaping)
  }
}

fn mark_as_copied(edit segment: Segment) {
  for edit piece in segment.pieces { piece.status = :copied }
}

fn Ledger.receive_copy(edit self, auto_copy: AutoCopy) {
  _ = @document.segment(auto_copy.from)
  if auto_copy.from == auto_copy.to {
    fail InvalidEvent { reason: "segment \"{auto_copy.to}\" can't be copied to itself" }
  }

  @document.update_status(auto_copy.to, _ => :copied)

  // Some editors fill a segment as she enters it, and then the visit is to the copy. Once she has
  // worked there, a copy comes too late to change what the visit was.
  if edit @visit is some(visit) and visit.is_to(auto_copy.to) {
    if not (visit.has_edited or visit.has_confirmed) { mark_as_copied(edit visit.segment) }
  }
}

pub fn Ledger.apply(edit self, event: Event) {
  claim fails == is_refused(event, old self)
  claim if succeeds { keeps_its_rule(event, old self, self) }
  claim if succeeds { @latest == event.at }
  claim if fails { @stopwatch == old @stopwatch and @charges == old @charges }

  // Every event is timed in the same way, however the segments have been split or merged.
  claim if succeeds { @stopwatch == after_observing(old @stopwatch, event) }
  claim if old @stopwatch.cut_at is none { @stopwatch.cut_at is none }

  // A sentence earns time only while she's visiting it, and only her own action takes her there.
  claim every sentence: Int {
    if not is_visiting(old @visit, sentence) {
      seconds_of(@charges, sentence) == seconds_of(old @charges, sentence)
        and if is_visiting(@visit, sentence) {
          takes_her_to(sentence, event.action, old @visit, old @document)
        }
    }
  }

  if @latest is some(latest) and event.at < latest {
    fail InvalidEvent { reason: "its time is earlier than the event before it" }
  }

  @latest = event.at
  @event_count += 1
  match event.action {
    :visit(place) => @move(event, @visit_to(place.segment, event.at))
    :leave => @move(event, none)
    :edit_text(place) => {
      @work_in(place.segment, event)
      @document.update_status(place.segment, after_edit)
    }
    :confirm(place) => {
      @work_in(place.segment, event)
      @document.update_status(place.segment, _ => :confirmed)
    }
    :suggestion(suggestion) => _ = @document.segment(suggestion.segment)
    :auto_copy(auto_copy) => @receive_copy(auto_copy)
    :split(_) | :merge(_) => @reshape(event)
  }
}

// Notes that she has moved to another job, so nothing more counts until her next action in this
// one.
pub fn Ledger.cut_short(edit self, at: Moment) { @stopwatch.cut_short(at) }

// A visit that's still under way when the log ends counts up to her last action.
pub fn Ledger.finish(self) -> Work {
  claim every sentence: Size {
    result.unfinished.has(sentence) == is_unfinished(@document, sentence)
  }

  claim result.charges.sum(charge => charge.seconds) == @stopwatch.worked
  claim result.left_out == @stopwatch.left_out
  claim result.charges == @charges or is_visit_charged(result.charges, @charges, @visit)
  claim every sentence: Int {
    if not is_visiting(@visit, sentence) {
      seconds_of(result.charges, sentence) == seconds_of(@charges, sentence)
    }
  }

  Work {
    charges: if @visit is some(visit) { @charges + visit.charges() } else { @charges },
    left_out: @stopwatch.left_out,
    unvisited_actions: @unvisited_actions,
    unfinished: @document.unfinished_sentences(),
  }
}
