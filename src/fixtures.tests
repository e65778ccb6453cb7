// Quotes, logs and helpers for the other tests to share.
import json
import time
import ./events { Action, AutoCopy, Event, InSegment, Merge, Split, Suggestion }
import ./folders { Folder }
import ./ledger { Ledger, Work }
import ./quote { Percent, Quote, Rate }
import ./similarity { Similarity }
import ./stopwatch { Limits }

// Returns a quote file in euros. The bands have these names and percentages. The sentences have
// these words and bands, and their ids count from "1".
pub fn quote_file(bands: [(Str, Percent)], sentences: [(Int, Str)], rate: Rate = 0.1) -> Text {
  listed = bands.map(((name, pays)) => "\{\"name\":\"{name}\",\"pays_percent\":{pays}}").join(",")
  var entries = List<Text>()
  for at, (words, band) in sentences {
    entries.push("\{\"id\":\"{at + 1}\",\"words\":{words},\"band\":\"{band}\"}")
  }

  "\{\"currency\":\"EUR\",\"word_rate\":{rate},\"bands\":[{listed}],\"sentences\":[{entries.join(",")}]}"
}

pub const usual_bands: List<(Str, Percent)> = [("new", 100), ("fuzzy", 50)]

pub const small_quote = quote_file(usual_bands, [(10, "new"), (20, "fuzzy")])
pub const dearer_quote = quote_file(usual_bands, [(20, "new"), (20, "fuzzy")], rate: 0.12)
pub const even_quote = quote_file(usual_bands, [(10, "new"), (10, "fuzzy")])
pub const longer_quote = quote_file(usual_bands, [(10, "new"), (10, "fuzzy"), (20, "new")])

// Returns a quote with the usual bands.
pub fn quote_of(sentences: [(Int, Str)]) -> Quote {
  quote.parse(quote_file(usual_bands, sentences))
}

// Reads an event in shorthand, such as "30 split 1 4 a b", whose first word is a time in seconds.
pub fn event_of(shorthand: Str) -> Event {
  words = shorthand.words().list()
  action: Action = match words[1..] {
    ["visit", segment] => :visit(InSegment { segment })
    ["leave"] => :leave
    ["edit", segment] => :edit_text(InSegment { segment })
    ["confirm", segment] => :confirm(InSegment { segment })
    ["suggest", segment] =>
      :suggestion(Suggestion { segment, similarity: Similarity { percent: 100 } })
    ["suggest_text", segment] => :suggestion(Suggestion { segment, similarity: none })
    ["copy", from, to] => :auto_copy(AutoCopy { from, to })
    ["split", segment, after, left, right] =>
      :split(Split { segment, after_word: number(after), left, right })
    ["merge", left, right, into] => :merge(Merge { left, right, into })
    else => panic("the shorthand is misspelled")
  }

  Event { at: Moment.from_seconds(number(words[0])), action }
}

fn number(text: Str) -> Int {
  text.to_int() else panic("the shorthand needs a number here")
}

// Reads events in shorthand, separated by commas.
pub fn events_of(log: Str) -> List<Event> {
  if log.is_empty() { [] } else { log.split(',').map(shorthand => event_of(shorthand)) }
}

pub const day = "2027-01-04"

// Returns a log file of events in shorthand, whose times count from 09:00 on this date.
pub fn log_file(date: Str, log: Str) -> Text {
  start = time.parse("{date}T09:00:00Z") else panic("the date is misspelled")
  lines = events_of(log).map(event => {
    at = start + (event.at - Moment.epoch())
    "\{\"at\":\"{at}\",{json.encode(event.action).trim_prefix("\{")}\n"
  })

  lines.join("")
}

pub const usual_limits = Limits { idle: 300 }

// Replays events in shorthand.
pub fn work_of(job: Quote, log: Str, limits: Limits = usual_limits) -> Work {
  var ledger = Ledger.new(job, limits)
  for event in events_of(log) { ledger.apply(event) }
  ledger.finish()
}

// Returns a job's folder, given its quote file and its events in shorthand.
pub fn folder_of(name: Str, quoted: Str, log: Str) -> Folder {
  Folder { name, quote: quote.parse(quoted), events: events_of(log) }
}

// Returns the lines of some output with no indent, and with one space between columns.
pub fn squeezed_lines(output: Str) -> List<Text> {
  output.lines().map(line => line.words().list().join(" "))
}

pub fn squeezed(output: Str) -> Text { squeezed_lines(output).join("\n") }
