// Compares whole reports with a slow model that's written from README.md and NOTES.md. The model
// finds each rounded figure by counting up to it, and shares no arithmetic with the program.
import ./fixtures { quote_file }
import ./ledger { Work }
import ./quote { Amount, Percent }
import ./report
import ./visits { Charge, Stage }

// A word's full price is 10 cents, so the model counts money in 10,000ths of a cent.
const cent = 10_000

table Pays  | hundredths: Int | text: Str {
  full      | 10_000          | "100%"
  also_full | 10_000          | "100%"
  nearly    | 9_999           | "99.99%"
  half      | 5_000           | "50%"
  third     | 3_333           | "33.33%"
  free      | 0               | "0%"
}

type BandNumber = Int where 0 <= it < 3
type WordCount = Int where 0 <= it <= 12
type Time = Int where 0 <= it <= 40
type WholeRate = Int where 1 <= it <= 200

// `times` has the seconds of drafting, review and repair.
data Sentence { band: BandNumber, words: WordCount, times: [Time; 3], is_finished: Bool = true }
type Sentences = List<Sentence> where it.size <= 6
data Job { bands: [Pays; 3], sentences: Sentences, hourly: WholeRate? }

data Totals { words: Int, fee: Int, times: List<Int>, seconds: Int }

fn Job.totals(self, is_wanted: fn(Sentence) -> Bool) -> Totals {
  chosen = @sentences.filter(is_wanted)
  times = List.filled_by(3, stage => chosen.sum(sentence => Int(sentence.times[stage])))
  Totals {
    words: chosen.sum(sentence => Int(sentence.words)),
    fee: chosen.sum(sentence => sentence.words * 10 * @bands[sentence.band].hundredths),
    times,
    seconds: times.sum(),
  }
}

fn Job.in_band(self, band: Int) -> Totals {
  @totals(each => each.is_finished and each.band == band)
}

fn Job.full_rate(self) -> Totals {
  @totals(each => each.is_finished and @bands[each.band].text == "100%")
}

// Returns a fee, and the seconds that it should pay for.
fn Job.benchmark(self) -> (Int, Int)? {
  if @hourly is some(rate) { return (rate * 100 * cent, 3600) }
  full = @full_rate()
  if full.words > 0 and full.seconds > 0 { (full.fee, full.seconds) } else { none }
}

fn covers(fee: Int, seconds: Int, benchmark: (Int, Int)) -> Bool {
  fee * benchmark.1 >= benchmark.0 * seconds
}

// Returns the least number from 0 up that's enough. It takes long steps first, only to save time.
fn least(is_enough: fn(Int) -> Bool) -> Int {
  var number = 0
  while not is_enough(number + 1000) { number += 1000 }
  while not is_enough(number) { number += 1 }
  number
}

fn money(cents: Int) -> Text { "{(cents / 100).with_commas()}.{(cents % 100).zero_pad(2)}" }

// Writes a fee that's divided by `parts`, to the nearest cent, and up at a tie.
fn nearest_cent(fee: Int, parts: Int) -> Text {
  money(least(cents => (2 * cents + 1) * cent * parts > 2 * fee))
}

fn minutes(seconds: Int) -> Text { "{seconds / 60}:{(seconds % 60).zero_pad(2)}" }

fn time_cells(row: Totals) -> Text {
  "{row.words} {row.times.map(minutes).join(" ")} {minutes(row.seconds)}"
}

fn Job.time_line(self, name: Str, row: Totals) -> Text {
  full = @full_rate()
  pace = if row.words == 0 { "-" } else { "{(F64(row.seconds) / F64(row.words)).to_fixed(1)}s" }
  var effort = "-"
  if row.words > 0 and full.words > 0 and full.seconds > 0 {
    effort =
      "{least(percent => percent * full.seconds * row.words >= 100 * row.seconds * full.words)}%"
  }

  "{name} {time_cells(row)} {pace} {effort}"
}

fn Job.pay_line(self, name: Str, pays: Str, row: Totals) -> Text {
  hourly = if row.seconds == 0 { "-" } else { nearest_cent(row.fee * 3600, row.seconds) }
  var verdict = "- -"
  if @benchmark() is some(benchmark) and (row.words > 0 or row.seconds > 0) {
    short = least(cents => covers(row.fee + cents * cent, row.seconds, benchmark))
    verdict = if short == 0 { "- covered" } else { "{money(short)} UNDERPAID" }
  }

  "{name} {pays} {nearest_cent(row.fee, 1)} {hourly} {verdict}"
}

fn Job.conclusion(self) -> List<Text> {
  if not @sentences.any(each => each.is_finished) {
    return ["No sentence is finished, so there's no verdict."]
  }

  benchmark = @benchmark()
    else return ["No full-rate words were timed, so there's no verdict. Give a rate with --hourly."]

  done = @totals(each => each.is_finished)
  if done.words == 0 and done.seconds == 0 {
    return ["No words are finished, so there's no verdict."]
  }

  var found = List<Text>()
  for band, pays in @bands {
    row = @in_band(band)
    if covers(row.fee, row.seconds, benchmark) { continue }
    if row.words == 0 {
      found.push("b{band} took time, and has no words to pay for it.")
    } else {
      needed = least(percent => covers(row.words * 1000 * percent, row.seconds, benchmark))
      found.push("b{band} pays {pays.text} of the word rate, and needed {needed}%.")
    }
  }

  source = if @hourly is none { "what the full-rate sentences earned" } else { "your own rate" }
  heading = "Against {nearest_cent(benchmark.0 * 3600, benchmark.1)} an hour, which is {source}"
  found.insert(0, if found.is_empty() { "{heading}, no band is underpaid." } else { "{heading}:" })
  found
}

// The model's report, with one space between columns.
fn Job.expected(self) -> List<Text> {
  var times: List<Text> = [
    "Time (effort is time per word, where full-rate sentences are 100%)",
    "Band Words Drafting Review Repair Total Per word Effort",
  ]
  var fees: List<Text> = [
    "Pay (the full rate is 0.1 EUR a word)",
    "Band Pays Fee Per hour Short by Verdict",
  ]
  for band, pays in @bands {
    times.push(@time_line("b{band}", @in_band(band)))
    fees.push(@pay_line("b{band}", pays.text, @in_band(band)))
  }

  left = @sentences.count(each => not each.is_finished)
  judged = if left == 0 { "Whole job" } else { "Finished" }
  times.push(@time_line(judged, @totals(each => each.is_finished)))
  fees.push(@pay_line(judged, "-", @totals(each => each.is_finished)))

  var ending = @conclusion()
  if left > 0 {
    rest = @totals(each => not each.is_finished)
    whole = @totals(_ => true)
    times += ["Unfinished {time_cells(rest)} - -", "Whole job {time_cells(whole)} - -"]
    fees.push("Unfinished - {nearest_cent(rest.fee, 1)} - - -")
    fees.push("Whole job - {nearest_cent(whole.fee, 1)} - - -")
    count = if left == 1 { "1 sentence" } else { "{left} sentences" }
    ending += ["", "Note: {count} still unconfirmed, and left out of the bands."]
  }

  times + [""] + fees + [""] + ending
}

// The program's report, in the same form.
fn Job.printed(self) -> List<Text> {
  names = ["b0", "b1", "b2"]
  bands = List.filled_by(3, band => (names[band][..], Percent.units(@bands[band].hundredths)))
  job = quote.parse(
    quote_file(bands, @sentences.map(each => (Int(each.words), names[each.band][..])))
  )

  var charges = List<Charge>(), unfinished = Set<Size>()
  for at, sentence in @sentences {
    if not sentence.is_finished { unfinished.add(at) }
    for stage in Stage.all {
      charges.push(Charge {
        event_number: at,
        at: Moment.epoch(),
        segment_id: "",
        sentence: at,
        words: sentence.words,
        stage,
        seconds: sentence.times[Int(stage)],
        is_estimate: false,
      })
    }
  }

  work = Work { charges, idle: 0, lost: 0, unvisited_actions: 0, unfinished }
  text = report.render(job, work, @hourly.map(rate => Amount.units(rate * 100_000_000)))
  text.lines().map(line => line.words().list().join(" "))
}

test "every figure and verdict in the report matches the model" (job: Job) {
  expect job.printed() == job.expected()

  done = Job { ..job, sentences: job.sentences.map(each => Sentence { ..each, is_finished: true }) }
  expect done.printed() == done.expected()
}

test "so they do around a tie, whichever bands make up the full rate" {
  bands: [Pays; 3] = [:full, each(Pays.all), each(Pays.all)]
  sentences: List<Sentence> = [
    Sentence { band: 0, words: 6, times: [30, 6, 0] },
    Sentence { band: 1, words: 2, times: [0, 0, each(0, 4, 6, 7, 12, 13)] },
    Sentence { band: 2, words: each(0, 5), times: [9, 4, 2] },
  ]
  job = Job { bands, sentences, hourly: each(none, some(60)) }
  expect job.printed() == job.expected()
}

// Returns the bands' rows and the conclusion.
fn Job.judgments(self) -> List<Text> {
  others = ["", "Finished", "Unfinished", "Whole", "Note:"]
  @printed().filter(line => not others.has(line.cut(' ').0))
}

// This needs no model. Whatever the unfinished sentences hold, they can't sway a verdict.
test "the bands are judged as if only the finished sentences had been quoted" (job: Job) {
  finished = Job { ..job, sentences: job.sentences.filter(each => each.is_finished) }
  expect job.judgments() == finished.judgments()
}
