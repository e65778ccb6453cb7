// What each job's folder holds, and whether several of them can be pooled.
import ./events { Event }
import ./quote { Amount, Quote }

// `name` is as she typed it. A ledger has accepted all of the events.
pub data Folder { name: Text, quote: Quote, events: List<Event> }

pub data Clash { reason: Text }

// What a job shares with its backups, whose prices may differ and whose logs may be shorter.
data Identity { start: Moment?, sentences: List<(Text, Int)> }

spec fn is_identity(identity: Identity, folder: Folder) -> Bool {
  identity.start == folder.events.first()?.at
    and identity.sentences.size == folder.quote.sentences.size
    and every at, sentence in folder.quote.sentences {
      identity.sentences[at].0 == sentence.id and identity.sentences[at].1 == sentence.words
    }
}

fn Folder.identity(self) -> Identity {
  claim is_identity(result, self)

  Identity {
    start: @events.first()?.at,
    sentences: @quote.sentences.map(sentence => (sentence.id, Int(sentence.words))),
  }
}

spec fn has_one_currency(folders: [Folder]) -> Bool {
  every folder in folders { folder.quote.currency == folders[0].quote.currency }
}

fn check_currencies(folders: [Folder]) {
  claim succeeds == has_one_currency(folders)

  first = folders.first() else return
  other = folders.first_where(folder => folder.quote.currency != first.quote.currency) else return
  fail Clash {
    reason: "{first.name} is in {first.quote.currency}, "
      + "but {other.name} is in {other.quote.currency}",
  }
}

spec fn is_same_job(one: Folder, other: Folder) -> Bool {
  one.events.first()?.at == other.events.first()?.at
    and one.quote.sentences.size == other.quote.sentences.size
    and every at, sentence in one.quote.sentences {
      sentence.id == other.quote.sentences[at].id
        and sentence.words == other.quote.sentences[at].words
    }
}

spec fn has_repeat(folders: [Folder]) -> Bool {
  any at, folder in folders {
    any earlier in 0..at { is_same_job(folders[earlier], folder) }
  }
}

fn check_repeats(folders: [Folder]) {
  claim fails == has_repeat(folders)

  var seen = Map<Identity, Size>()
  for at, folder in folders {
    invariant every known, earlier in seen { earlier < at and is_identity(known, folders[earlier]) }
    invariant every earlier in 0..at {
      any known, _ in seen { is_identity(known, folders[earlier]) }
    }

    invariant not has_repeat(folders[..at])

    identity = folder.identity()
    if seen.get(identity) is some(earlier) {
      fail Clash { reason: "{folders[earlier].name} and {folder.name} are the same job" }
    }

    seen[identity] = at
  }
}

// In an Amount's units.
spec fn full_price(quote: Quote) -> Int {
  claim result >= 0

  quote.sentences.sum(sentence => sentence.words) * quote.word_rate.units * 10_000
}

spec fn has_price_that_fits(folders: [Folder]) -> Bool {
  folders.sum(folder => full_price(folder.quote)) <= Int.max_value()
}

// Every pooled total of words or fees is at most this one, so this rules out their overflow.
fn check_price(folders: [Folder]) {
  claim succeeds == has_price_that_fits(folders)

  var total: Amount = 0
  for at, folder in folders {
    invariant total.units == folders[..at].sum(done => full_price(done.quote))

    words = folder.quote.sentences.sum(sentence => sentence.words)
    total = total.checked_add(folder.quote.fee(words, 100))
      else fail Clash { reason: "the jobs' total price is too large to work with" }
  }
}

pub fn check(folders: [Folder]) {
  claim succeeds
    == (has_one_currency(folders) and not has_repeat(folders) and has_price_that_fits(folders))

  check_currencies(folders)
  check_repeats(folders)
  check_price(folders)
}
