// Tells the story of each source sentence, through whatever segments held its words.
import printf { replace_control_chars }
import time
import unicode
import ./display { clock, percent_text }
import ./document { Document }
import ./events { Event }
import ./ledger { Ledger, Work }
import ./quote { Quote }
import ./tally { Times }
import ./visits { Charge, Stage }

// `count` is how many times it happened in a row, starting `at`.
data Entry { event_number: Int, at: Moment, segment_id: Text, text: Text, count: Int = 1 }

// Holds everything but visits, which are only known in full from the ledger's charges.
pub type History { by_sentence: List<List<Entry>> }

pub fn History.new(quote: Quote) -> History {
  History { by_sentence: List.filled(quote.sentences.size, List<Entry>()) }
}

// Adds an entry to each sentence that has words in any of these segments.
fn History.add(edit self, document: Document, segment_ids: [Str], entry: Entry) {
  var sentences = Set<Size>()
  for id in segment_ids {
    segment = document.segment(id) catch _ { panic("the ledger has checked the event's ids") }
    for piece in segment.pieces { sentences.add(piece.sentence) }
  }

  for sentence in sentences { @by_sentence[sentence].push(entry) }
}

// Records the event that the ledger has just applied.
pub fn History.record(edit self, ledger: Ledger, event: Event) {
  document = ledger.document
  now = Entry { event_number: ledger.event_count, at: event.at, segment_id: "", text: "" }
  match event.action {
    :visit(_) | :leave => {}
    :edit_text(place) => @add(document, [place.segment], now.about(place.segment, "edited"))
    :confirm(place) => @add(document, [place.segment], now.about(place.segment, "confirmed"))
    :suggestion(offer) => {
      kind =
        offer.similarity.map(similarity => "{percent_text(similarity.percent)} match") else "text"
      @add(document, [offer.segment], now.about(offer.segment, "{kind} suggested"))
    }
    :auto_copy(copied) => {
      @add(document, [copied.from], now.about(copied.from, "copied automatically to {copied.to}"))
      @add(document, [copied.to], now.about(copied.to, "copied automatically from {copied.from}"))
    }
    :split(split) => {
      text = "split after word {split.after_word} into {split.left} and {split.right}"
      @add(document, [split.left, split.right], now.about(split.segment, text))
    }
    :merge(merge) => {
      text = "merged from {merge.left} and {merge.right}"
      @add(document, [merge.into], now.about(merge.into, text))
    }
  }
}

fn Entry.about(self, segment_id: Str, text: Str) -> Entry { Entry { ..self, segment_id, text } }

// Describes a sentence's part of one visit, which has a charge for each of its pieces.
fn visit_entry(charges: [Charge]) -> Entry {
  var parts = List<Text>()
  for stage in Stage.all {
    in_stage = charges.filter(charge => charge.stage == stage)
    if in_stage.is_empty() { continue }
    parts.push("{clock(in_stage.sum(charge => charge.seconds))} {stage}")
  }

  first = charges[0]
  words = charges.sum(charge => charge.words).with_noun("word")
  share = if first.is_estimate { " (the share of its {words})" } else { "" }
  Entry {
    event_number: first.event_number,
    at: first.at,
    segment_id: first.segment_id,
    text: "visited: {parts.join(", ")}{share}",
  }
}

// Puts a sentence's visits among its other entries, and folds repeats, such as a run of edits.
fn timeline(charges: [Charge], others: [Entry]) -> List<Entry> {
  var entries = copy others
  for visit in charges.chunks_by(charge => charge.event_number) { entries.push(visit_entry(visit)) }

  // The sort is stable, so a visit comes after the split or merge that began it.
  entries.sort_by_int(entry => entry.event_number)

  var folded = List<Entry>()
  for run in entries.chunks_by(entry => (entry.segment_id[..], entry.text[..])) {
    folded.push(Entry { ..run[0], count: run.size })
  }

  folded
}

fn Entry.cells(self) -> List<Text> {
  of_day = time.time_of_day(@at)
  moment = "{of_day.hour.zero_pad(2)}:{of_day.minute.zero_pad(2)}:{of_day.second.zero_pad(2)}"
  repeats = if @count > 1 { " ({@count} times)" } else { "" }
  ["  {time.date(@at)} {moment} UTC", "[{@segment_id}]", "{@text}{repeats}"]
}

fn heading(quote: Quote, position: Size, charges: [Charge], is_unfinished: Bool) -> Text {
  sentence = quote.sentences[position]
  band = quote.bands[sentence.band]
  var times = Times {}
  for charge in charges { times.add(charge) }

  title = "Sentence {sentence.id}: {sentence.words.with_noun("word")}, quoted as {band.name}, "
    + "which pays {percent_text(band.pays_percent)}"
  spent = if charges.is_empty() {
    "Never visited"
  } else {
    "Drafting {clock(times.drafting)}, review {clock(times.review)}, repair {clock(times.repair)}"
  }

  "{replace_control_chars(title)}\n  {spent}{if is_unfinished { ", still unconfirmed" } else { "" }}\n"
}

// `wanted` has the positions in the quote of the sentences to show.
pub fn History.render(self, quote: Quote, work: Work, wanted: [Size]) -> Text {
  var charges = List.filled(quote.sentences.size, List<Charge>())
  for charge in work.charges { charges[charge.sentence].push(charge) }

  stories = wanted.map(at => {
    rows = timeline(charges[at], @by_sentence[at]).map(entry => entry.cells())
    heading(quote, at, charges[at], work.unfinished.has(at)) + unicode.format_table(rows, [])
  })

  stories.join("\n")
}
