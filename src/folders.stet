// What each job's folder holds, and whether several of them can be pooled.
import ./events { Event }
import ./quote { Amount, Quote }

// `name` is as she typed it. A ledger has accepted all of the events.
pub data Folder { name: Text, quote: Quote, events: List<Event> }

pub data Clash { reason: Text }

// What a job shares with its backups, whose prices may differ and whose logs may be shorter.
data Identity { start: Moment?, sentences: List<(Text, Int)> }

fn Folder.identity(self) -> Identity {
  Identity {
    start: @events.first()?.at,
    sentences: @quote.sentences.map(sentence => (sentence.id, Int(sentence.words))),
  }
}

fn check_currencies(folders: [Folder]) {
  first = folders.first() else return
  other = folders.first_where(folder => folder.quote.currency != first.quote.currency) else return
  fail Clash {
    reason: "{first.name} is in {first.quote.currency}, "
      + "but {other.name} is in {other.quote.currency}",
  }
}

fn check_repeats(folders: [Folder]) {
  var seen = Map<Identity, Size>()
  for at, folder in folders {
    identity = folder.identity()
    if seen.get(identity) is some(earlier) {
      fail Clash { reason: "{folders[earlier].name} and {folder.name} are the same job" }
    }

    seen[identity] = at
  }
}

// Every pooled total of words or fees is at most this one, so this rules out their overflow.
fn check_price(folders: [Folder]) {
  var total: Amount = 0
  for folder in folders {
    words = folder.quote.sentences.sum(sentence => sentence.words)
    total = total.checked_add(folder.quote.fee(words, 100))
      else fail Clash { reason: "the jobs' total price is too large to work with" }
  }
}

pub fn check(folders: [Folder]) {
  check_currencies(folders)
  check_repeats(folders)
  check_price(folders)
}
