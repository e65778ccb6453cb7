// Replays several jobs' logs side by side, so that time in one isn't also counted in another.
import ./events { Action, Event }
import ./folders { Folder }
import ./ledger { Ledger }
import ./pool { Job }
import ./stopwatch { Seconds }

// A `leave` says that she has stopped work on one job, and not that she was in it until then.
table moves_her_there(action: Action) -> Bool {
  :visit(_) or :edit_text(_) or :confirm(_)                           => true
  :leave or :suggestion(_) or :auto_copy(_) or :split(_) or :merge(_) => false
}

// Each job's ledger. `current` is the position of the one that she last worked in.
type Desk { ledgers: List<Ledger>, current: Size = 0 }

// Events have to come in order of time.
fn Desk.apply(edit self, job: Size, event: Event) {
  if job != @current and moves_her_there(event.action) {
    @ledgers[@current].cut_short(event.at)
    @current = job
  }

  @ledgers[job].apply(event) catch _ { panic("each log has been replayed alone") }
}

// Where an event is among the folders.
data Place { job: Size, event: Size, at: Moment }

// The sort is stable, so at a tie each log keeps its order, and the job given later comes last.
fn in_order_of_time(folders: [Folder]) -> List<Place> {
  var places = List<Place>()
  for job, folder in folders {
    for event, logged in folder.events { places.push(Place { job, event, at: logged.at }) }
  }

  places.sort_by_int(place => place.at.micros())
  places
}

pub fn replay(folders: [Folder], idle_limit: Seconds) -> List<Job> {
  var desk = Desk { ledgers: folders.map(folder => Ledger.new(folder.quote, idle_limit)) }
  for place in in_order_of_time(folders) {
    desk.apply(place.job, folders[place.job].events[place.event])
  }

  var jobs = List<Job>()
  for at, folder in folders {
    jobs.push(Job { folder: folder.name, quote: folder.quote, work: desk.ledgers[at].finish() })
  }

  jobs
}
