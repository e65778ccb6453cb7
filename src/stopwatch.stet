// Measures working time. It knows nothing of segments, so their shapes can't affect the total.
import ./events { Action, Event }

pub type Seconds = Int where it >= 0

pub data Limits {
  idle: Seconds,            // the most that one pause between her actions can count for
  glance: Seconds? = none,  // the longest that a glance lasts, if any are left out
}

// The visits that she only stepped past, and the time that they would otherwise have counted.
pub data Glances { count: Int = 0, seconds: Seconds = 0 }

fn Glances.add(edit self, more: Glances) {
  @count += more.count
  @seconds += more.seconds
}

// The time during her visits that isn't counted as work.
pub data LeftOut {
  over_idle_limit: Seconds = 0,  // the ends of long pauses
  after_switching: Seconds = 0,  // what would have counted if she hadn't moved to another job
  glances: Glances = Glances {},
}

pub fn LeftOut.add(edit self, more: LeftOut) {
  @over_idle_limit += more.over_idle_limit
  @after_switching += more.after_switching
  @glances.add(more.glances)
}

pub type Stopwatch {
  pub readonly limits: Limits,
  pub readonly last_action: Moment? = none,     // none while she's in no segment
  pub readonly has_just_arrived: Bool = false,  // her last action was a visit
  pub readonly cut_at: Moment? = none,          // when she moved to another job, if not back since
  pub readonly worked: Seconds = 0,
  pub readonly left_out: LeftOut = LeftOut {},
}

pub spec fn is_running(stopwatch: Stopwatch) -> Bool {
  stopwatch.last_action is not none and stopwatch.cut_at is none
}

// Says whether all that the stopwatch has been told of had happened by `now`.
pub spec fn is_as_of(stopwatch: Stopwatch, now: Moment) -> Bool {
  end = stopwatch.cut_at else now
  (stopwatch.last_action else end) <= end <= now
}

// What the pause that's under way will count for so far.
pub spec fn counted_by(stopwatch: Stopwatch, now: Moment) -> Int {
  min(seconds_since(stopwatch.last_action, stopwatch.cut_at else now), stopwatch.limits.idle)
}

// The seconds worked or spent in glances by `now`, including those of the pause that's under way.
pub spec fn earned_by(stopwatch: Stopwatch, now: Moment) -> Int {
  stopwatch.worked + stopwatch.left_out.glances.seconds + counted_by(stopwatch, now)
}

pub fn Stopwatch.new(limits: Limits) -> Stopwatch {
  claim result.worked == 0 and result.last_action is none and result.limits == limits
  claim result.cut_at is none and result.left_out == LeftOut {}

  Stopwatch { limits }
}

// Splits and merges aren't timed actions. If they were, one in a long pause would restart the
// idle limit, and so add to the time worked.
table is_timed(action: Action) -> Bool {
  :visit(_) or :leave or :edit_text(_) or :confirm(_)       => true
  :suggestion(_) or :auto_copy(_) or :split(_) or :merge(_) => false
}

// Ends the pause since her last action, because she has moved to another job. Any visit stays open.
pub fn Stopwatch.cut_short(edit self, at: Moment) {
  if @cut_at is none { @cut_at = at }
}

// Returns the seconds that count so far in the pause since her last action.
pub fn Stopwatch.pause_so_far(self, now: Moment) -> Seconds {
  previous = @last_action else return 0
  min((@cut_at else now).seconds() - previous.seconds(), @limits.idle)
}

spec fn seconds_since(start: Moment?, end: Moment) -> Int {
  end.seconds() - (start else end).seconds()
}

// Says whether she moves on within the glance limit of a visit, with no action of hers in between.
pub spec fn ends_glance(event: Event, stopwatch: Stopwatch) -> Bool {
  event.action is :visit(_) | :leave
    and stopwatch.last_action is not none
    and stopwatch.has_just_arrived
    and stopwatch.limits.glance is some(limit)
    and seconds_since(stopwatch.last_action, event.at) <= limit
}

// Says whether this event ends a visit that was only a glance. With no edit or confirmation in it,
// a glance is a single pause. It's measured in full, whatever the idle limit or a cut leaves of it.
fn Stopwatch.is_glance_ended_by(self, event: Event) -> Bool {
  limit = @limits.glance else return false
  arrival = @last_action else return false
  @has_just_arrived
    and event.action is :visit(_) | :leave
    and event.at.seconds() - arrival.seconds() <= limit
}

// What an event shows about the time since her last action. A glance has no seconds of work.
pub data Pause { worked: Seconds = 0, was_glance: Bool = false }

// Events have to come in order of time.
pub fn Stopwatch.observe(edit self, event: Event) -> Pause {
  claim @worked == old @worked + result.worked
  claim result.worked <= @limits.idle
  claim result.was_glance == ends_glance(event, old self)
  claim if event.action is :split(_) | :merge(_) | :auto_copy(_) | :suggestion(_) {
    result.worked == 0 and self == old self
  }

  // A pause lasts until this action, unless it was cut short. It counts in full, up to the limit,
  // and the rest of it is left out. In a glance, what would have counted is set aside.
  claim @limits == old @limits
  claim if event.action is :visit(_) | :leave | :edit_text(_) | :confirm(_) {
    waited = seconds_since(old @last_action, old @cut_at else event.at)
    counted = min(waited, @limits.idle)
    uncut = min(seconds_since(old @last_action, event.at), @limits.idle)
    (was, now) = (old @left_out, @left_out)
    now.over_idle_limit == was.over_idle_limit + waited - counted
      and (@last_action else event.at) == event.at
      and @cut_at is none
      and @has_just_arrived == (event.action is :visit(_))
      and if ends_glance(event, old self) {
        result.worked == 0
          and now.after_switching == was.after_switching
          and now.glances.count == was.glances.count + 1
          and now.glances.seconds == was.glances.seconds + counted
      } else {
        result.worked == counted
          and now.after_switching == was.after_switching + uncut - counted
          and now.glances == was.glances
      }
  }

  claim if old @last_action is none { result.worked == 0 }
  claim (@last_action is none) == match event.action {
    :visit(_) => false
    :leave => true
    else => old @last_action is none
  }

  if not is_timed(event.action) { return Pause {} }
  is_glance = @is_glance_ended_by(event)
  @has_just_arrived = event.action is :visit(_)
  end = @cut_at.take() else event.at
  previous = @last_action else {
    if event.action is :visit(_) { @last_action = event.at }
    return Pause {}
  }

  // Each time is cut to a whole second, and not each pause, so that no fractions are lost.
  pause: Seconds = end.seconds() - previous.seconds()
  counted = min(pause, @limits.idle)
  @left_out.over_idle_limit += pause - counted
  @last_action = if event.action is :leave { none } else { event.at }

  // Switching takes nothing from a glance, since it wouldn't have counted anyway.
  if is_glance {
    @left_out.glances.add(Glances { count: 1, seconds: counted })
    return Pause { was_glance: true }
  }

  @worked += counted
  @left_out.after_switching += min(event.at.seconds() - previous.seconds(), @limits.idle) - counted
  Pause { worked: counted }
}
