// Replays several jobs' logs side by side, so that time in one isn't also counted in another.
import ./events { Action, Event }
import ./folders { Folder }
import ./ledger { Ledger }
import ./never_run/observing { after_observing }
import ./pool { Job }
import ./stopwatch { Limits, Stopwatch, earned_by, is_as_of, is_running }

// A `leave` says that she has stopped work on one job, and not that she was in it until then.
table moves_her_there(action: Action) -> Bool {
  :visit(_) or :edit_text(_) or :confirm(_)                           => true
  :leave or :suggestion(_) or :auto_copy(_) or :split(_) or :merge(_) => false
}

// Each job's ledger. `current` is the position of the one that she last worked in.
type Desk { ledgers: List<Ledger>, current: Size = 0 }
  // Time passes in at most one job.
  claim every job, ledger in @ledgers { job == @current or not is_running(ledger.stopwatch) }

spec fn total_earned(ledgers: [Ledger], now: Moment) -> Int {
  ledgers.sum(ledger => earned_by(ledger.stopwatch, now))
}

// However short the stretch between two moments, the jobs together earn no more than its length.
proof fn time_passes_once(desk: Desk, from: Moment, to: Moment) {
  require from <= to
  claim total_earned(desk.ledgers, to) - total_earned(desk.ledgers, from)
    <= to.seconds() - from.seconds()
}

spec fn is_same_but_for_cut(after: Stopwatch, before: Stopwatch) -> Bool {
  after.limits == before.limits
    and after.last_action == before.last_action
    and after.has_just_arrived == before.has_just_arrived
    and after.worked == before.worked
    and after.left_out == before.left_out
}

fn Desk.apply(edit self, job: Size, event: Event) {
  proved require every ledger in @ledgers { is_as_of(ledger.stopwatch, event.at) }
  claim every ledger in @ledgers { is_as_of(ledger.stopwatch, event.at) }
  claim @ledgers.size == (old @ledgers).size
  claim @current == job or @current == old @current

  // Only the passing of time earns anything, so an event can't bring back a second that was left
  // out, or one that another job has had.
  claim every at, ledger in @ledgers {
    earned_by(ledger.stopwatch, event.at) == earned_by((old @ledgers)[at].stopwatch, event.at)
  }

  // Her visit, edit or confirmation stops the time in every other job, and no other event does.
  // It doesn't end her visit there.
  claim every other, ledger in @ledgers {
    before = (old @ledgers)[other]
    is_work = event.action is :visit(_) | :edit_text(_) | :confirm(_)
    other == job
      or (is_running(ledger.stopwatch) == (is_running(before.stopwatch) and not is_work)
        and identical(ledger.visit, before.visit)
        and identical(ledger.charges, before.charges))
  }

  // The event's own job times it as usual, and the others can only have a pause cut short.
  claim @ledgers[job].stopwatch == after_observing((old @ledgers)[job].stopwatch, event)
  claim every other, ledger in @ledgers {
    other == job or is_same_but_for_cut(ledger.stopwatch, (old @ledgers)[other].stopwatch)
  }

  if job != @current and moves_her_there(event.action) {
    @ledgers[@current].cut_short(event.at)
    @current = job
  }

  @ledgers[job].apply(event) catch _ { panic("each log has been replayed alone") }
}

// Where an event is among the folders.
data Place { job: Size, event: Size, at: Moment }

// The sort is stable, so at a tie each log keeps its order, and the job given later comes last.
fn in_order_of_time(folders: [Folder]) -> List<Place> {
  claim result.size == folders.sum(folder => folder.events.size)
  claim every place in result {
    folders.get(place.job) is some(folder) and folder.events.get(place.event)?.at == place.at
  }

  claim every next in 1..result.size { result[next - 1].at <= result[next].at }

  var places = List<Place>()
  for job, folder in folders {
    for event, logged in folder.events { places.push(Place { job, event, at: logged.at }) }
  }

  places.sort_by_int(place => place.at.micros())
  places
}

spec fn all_happen_between(folders: [Folder], start: Moment, end: Moment) -> Bool {
  start <= end and every folder in folders {
    every event in folder.events { start <= event.at <= end }
  }
}

pub fn replay(folders: [Folder], limits: Limits) -> List<Job> {
  claim result.size == folders.size
  claim every at, job in result {
    job.folder == folders[at].name and job.quote == folders[at].quote
  }

  // She's never shown to have worked for longer than it took all of her logs to happen.
  claim every start: Moment, end: Moment {
    if all_happen_between(folders, start, end) {
      result.sum(job => job.work.charges.sum(charge => charge.seconds))
        <= end.seconds() - start.seconds()
    }
  }

  claim before Ledger.finish(ledger) { ledger.stopwatch.limits == limits }
  claim if succeeds { Ledger.apply never failed }

  // Nothing is cut from a job that's pooled alone.
  claim if folders.size == 1 { Ledger.cut_short never called }

  var ledgers = List<Ledger>()
  for folder in folders { ledgers.push(Ledger.new(folder.quote, limits)) }

  var desk = Desk { ledgers }
  places = in_order_of_time(folders)
  spec began = places.first()?.at else Moment.epoch()
  spec var now = began
  for done, place in places {
    invariant now == if done == 0 { began } else { places[done - 1].at }
    invariant every ledger in desk.ledgers { is_as_of(ledger.stopwatch, now) }
    invariant every ledger in desk.ledgers { ledger.stopwatch.limits == limits }
    invariant total_earned(desk.ledgers, now) <= now.seconds() - began.seconds()

    proof time_passes_once(desk, now, place.at)
    desk.apply(place.job, folders[place.job].events[place.event])
    spec now = place.at
  }

  prove every start: Moment, end: Moment {
    if all_happen_between(folders, start, end) {
      now.seconds() - began.seconds() <= end.seconds() - start.seconds()
    }
  }

  var jobs = List<Job>()
  for at, folder in folders {
    invariant jobs.sum(job => job.work.charges.sum(charge => charge.seconds))
      <= total_earned(desk.ledgers[..at], now)

    jobs.push(Job { folder: folder.name, quote: folder.quote, work: desk.ledgers[at].finish() })
  }

  jobs
}
