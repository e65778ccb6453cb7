// Compares whole reports with a slow model that's written from README.md and NOTES.md. The model
// finds each rounded figure by counting up to it, and shares no arithmetic with the program.
import ./fixtures { quote_file, squeezed_lines }
import ./ledger { Work }
import ./pool
import ./pool_report
import ./quote { Amount, Percent, Rate }
import ./report
import ./stopwatch { LeftOut }
import ./visits { Charge, Stage }

// A word's full price is whole cents, so the model counts money in 10,000ths of a cent.
const cent = 10_000

table Pays  | hundredths: Int | text: Str {
  full      | 10_000          | "100%"
  also_full | 10_000          | "100%"
  nearly    | 9_999           | "99.99%"
  half      | 5_000           | "50%"
  third     | 3_333           | "33.33%"
  free      | 0               | "0%"
}

type BandNumber = Int where 0 <= it < 3
type WordCount = Int where 0 <= it <= 12
type Time = Int where 0 <= it <= 40
type WordRate = Int where 8 <= it <= 12  // in cents
type WholeRate = Int where 1 <= it <= 200

// `times` has the seconds of drafting, review and repair.
data Sentence { band: BandNumber, words: WordCount, times: [Time; 3], is_finished: Bool = true }
type Sentences = List<Sentence> where it.size <= 6

// The bands are named "b0", "b1" and "b2", going round from `first_name`.
data Job {
  bands: [Pays; 3],
  sentences: Sentences,
  word_rate: WordRate = 10,
  first_name: BandNumber = 0,
}

type Jobs = List<Job> where 1 <= it.size <= 4

// What a command is given. `report` takes one job, and `pool` any number.
data Request { jobs: Jobs, hourly: WholeRate?, is_pool: Bool = false }

data Band { name: Text, pays: Text }

fn Job.band(self, number: Int) -> Band {
  Band { name: "b{(@first_name + number) % 3}", pays: @bands[number].text }
}

// `price` is the fee with no discount.
data Totals { words: Int = 0, fee: Int = 0, price: Int = 0, times: [Int; 3], seconds: Int = 0 }

fn Request.totals(self, is_wanted: fn(Sentence, Band) -> Bool) -> Totals {
  var totals = Totals { times: [0; 3] }
  for job in @jobs {
    for sentence in job.sentences {
      if not is_wanted(sentence, job.band(sentence.band)) { continue }
      totals.words += sentence.words
      totals.fee += sentence.words * job.word_rate * job.bands[sentence.band].hundredths
      totals.price += sentence.words * job.word_rate * cent
      for stage, seconds in sentence.times { totals.times[stage] += seconds }
    }
  }

  Totals { ..totals, seconds: totals.times.sum() }
}

fn Request.finished(self) -> Totals { @totals((each, _) => each.is_finished) }

fn Request.in_band(self, wanted: Band) -> Totals {
  @totals((each, band) => each.is_finished and band == wanted)
}

fn Request.full_rate(self) -> Totals {
  @totals((each, band) => each.is_finished and band.pays == "100%")
}

fn Request.bands(self) -> List<Band> {
  var bands = List<Band>()
  for job in @jobs {
    for number in 0..3 { bands.push_unique(job.band(number)) }
  }

  bands
}

// Returns a fee, and the seconds that it should pay for.
fn Request.benchmark(self) -> (Int, Int)? {
  if @hourly is some(rate) { return (rate * 100 * cent, 3600) }
  full = @full_rate()
  if full.words > 0 and full.seconds > 0 { (full.fee, full.seconds) } else { none }
}

fn covers(fee: Int, seconds: Int, benchmark: (Int, Int)) -> Bool {
  fee * benchmark.1 >= benchmark.0 * seconds
}

// Returns the least number from 0 up that's enough. It takes long steps first, only to save time.
fn least(is_enough: fn(Int) -> Bool) -> Int {
  var number = 0
  while not is_enough(number + 1000) { number += 1000 }
  while not is_enough(number) { number += 1 }
  number
}

fn money(cents: Int) -> Text { "{(cents / 100).with_commas()}.{(cents % 100).zero_pad(2)}" }

// Writes a fee that's divided by `parts`, to the nearest cent, and up at a tie.
fn nearest_cent(fee: Int, parts: Int) -> Text {
  money(least(cents => (2 * cents + 1) * cent * parts > 2 * fee))
}

fn minutes(seconds: Int) -> Text { "{seconds / 60}:{(seconds % 60).zero_pad(2)}" }

fn time_cells(row: Totals) -> Text {
  "{row.words} {row.times.map(minutes).join(" ")} {minutes(row.seconds)}"
}

fn Request.time_line(self, name: Str, row: Totals) -> Text {
  full = @full_rate()
  pace = if row.words == 0 { "-" } else { "{(F64(row.seconds) / F64(row.words)).to_fixed(1)}s" }
  var effort = "-"
  if row.words > 0 and full.words > 0 and full.seconds > 0 {
    effort =
      "{least(percent => percent * full.seconds * row.words >= 100 * row.seconds * full.words)}%"
  }

  "{name} {time_cells(row)} {pace} {effort}"
}

fn fee_cells(row: Totals) -> Text {
  hourly = if row.seconds == 0 { "-" } else { nearest_cent(row.fee * 3600, row.seconds) }
  "{nearest_cent(row.fee, 1)} {hourly}"
}

fn Request.pay_line(self, name: Str, pays: Str, row: Totals) -> Text {
  var verdict = "- -"
  if @benchmark() is some(benchmark) and (row.words > 0 or row.seconds > 0) {
    short = least(cents => covers(row.fee + cents * cent, row.seconds, benchmark))
    verdict = if short == 0 { "- covered" } else { "{money(short)} UNDERPAID" }
  }

  "{name} {pays} {fee_cells(row)} {verdict}"
}

fn Request.alone(self, job: Job) -> Request { Request { jobs: [job], hourly: @hourly } }

// Reads the band's verdict from its line in each job's own report.
fn Request.ending(self, band: Band) -> Text {
  lines = @jobs.map(job => @alone(job).pay_line("", "", @alone(job).in_band(band)))
  underpaid = lines.count(line => line.ends_with("UNDERPAID"))
  judged = underpaid + lines.count(line => line.ends_with("covered"))
  if not @is_pool or judged == 0 { return "" }
  " It was underpaid in {underpaid} of {judged} {if judged == 1 { "job" } else { "jobs" }}."
}

fn Request.conclusion(self) -> List<Text> {
  if not @jobs.any(job => job.sentences.any(each => each.is_finished)) {
    return ["No sentence is finished, so there's no verdict."]
  }

  benchmark = @benchmark()
    else return ["No full-rate words were timed, so there's no verdict. Give a rate with --hourly."]

  if @finished().words == 0 and @finished().seconds == 0 {
    return ["No words are finished, so there's no verdict."]
  }

  var found = List<Text>()
  for band in @bands() {
    row = @in_band(band)
    if covers(row.fee, row.seconds, benchmark) { continue }
    var finding = "took time, and has no words to pay for it."
    if row.words > 0 {
      needed = least(percent => covers(row.price / 100 * percent, row.seconds, benchmark))
      finding = "pays {band.pays} of the word rate, and needed {needed}%."
    }

    found.push("{band.name} {finding}{@ending(band)}")
  }

  source = if @hourly is none { "what the full-rate sentences earned" } else { "your own rate" }
  heading = "Against {nearest_cent(benchmark.0 * 3600, benchmark.1)} an hour, which is {source}"
  found.insert(0, if found.is_empty() { "{heading}, no band is underpaid." } else { "{heading}:" })
  found
}

fn Job.rate_text(self) -> Text { "0.{@word_rate.zero_pad(2)}".trim_suffix("0") }

fn Request.jobs_table(self) -> List<Text> {
  var lines: List<Text> = [
    "Jobs (finished sentences only)",
    "Job Word rate Words Total Fee Per hour",
  ]
  for at, job in @jobs {
    row = @alone(job).finished()
    lines.push("job{at} {job.rate_text()} {row.words} {minutes(row.seconds)} {fee_cells(row)}")
  }

  lines + [""]
}

// The model's report, with one space between columns.
fn Request.expected(self) -> List<Text> {
  var times: List<Text> = [
    "Time (effort is time per word, where full-rate sentences are 100%)",
    "Band Words Drafting Review Repair Total Per word Effort",
  ]
  var fees: List<Text> = [
    "Pay (the full rate is {@jobs[0].rate_text()} EUR a word)",
    "Band Pays Fee Per hour Short by Verdict",
  ]
  var last = "Whole job"
  if @is_pool {
    times = @jobs_table() + times
    fees[0] = "Pay (in EUR, at each job's own word rate)"
    last = "All jobs"
  }

  for band in @bands() {
    has_namesake = @bands().any(other => other.name == band.name and other != band)
    name = if has_namesake { "{band.name} at {band.pays}" } else { copy band.name }
    times.push(@time_line(name, @in_band(band)))
    fees.push(@pay_line(name, band.pays, @in_band(band)))
  }

  left = @jobs.sum(job => job.sentences.count(each => not each.is_finished))
  judged = if left == 0 { copy last } else { "Finished" }
  times.push(@time_line(judged, @finished()))
  fees.push(@pay_line(judged, "-", @finished()))

  var ending = @conclusion()
  if left > 0 {
    rest = @totals((each, _) => not each.is_finished)
    whole = @totals((_, _) => true)
    times += ["Unfinished {time_cells(rest)} - -", "{last} {time_cells(whole)} - -"]
    fees.push("Unfinished - {nearest_cent(rest.fee, 1)} - - -")
    fees.push("{last} - {nearest_cent(whole.fee, 1)} - - -")
    count = if left == 1 { "1 sentence" } else { "{left} sentences" }
    ending += ["", "Note: {count} still unconfirmed, and left out of the bands."]
  }

  times + [""] + fees + [""] + ending
}

// The job as the program holds it.
fn Job.loaded(self, folder: Str) -> pool.Job {
  names = List.filled_by(3, band => @band(band).name)
  bands = List.filled_by(3, band => (names[band][..], Percent.units(@bands[band].hundredths)))
  sentences = @sentences.map(each => (Int(each.words), names[each.band][..]))
  quoted = quote.parse(quote_file(bands, sentences, Rate.units(@word_rate * 100)))

  var charges = List<Charge>(), unfinished = Set<Size>()
  for at, sentence in @sentences {
    if not sentence.is_finished { unfinished.add(at) }
    for stage in Stage.all {
      charges.push(Charge {
        event_number: at,
        at: Moment.epoch(),
        segment_id: "",
        sentence: at,
        words: sentence.words,
        stage,
        seconds: sentence.times[Int(stage)],
        is_estimate: false,
      })
    }
  }

  work = Work { charges, left_out: LeftOut {}, unvisited_actions: 0, unfinished }
  pool.Job { folder, quote: quoted, work }
}

// The program's report, in the same form as the model's.
fn Request.printed(self) -> List<Text> {
  jobs = List.filled_by(@jobs.size, at => @jobs[at].loaded("job{at}"))
  hourly = @hourly.map(rate => Amount.units(rate * 100_000_000))
  text = if @is_pool {
    pool_report.render(jobs, hourly)
  } else {
    report.render(jobs[0].quote, jobs[0].work, hourly)
  }

  squeezed_lines(text)
}

fn Request.with_sentences(self, change: fn([Sentence]) -> List<Sentence>) -> Request {
  Request { ..self, jobs: @jobs.map(job => Job { ..job, sentences: change(job.sentences) }) }
}

fn expect_same_report(request: Request) {
  expect request.printed() == request.expected()

  done = request.with_sentences(all => all.map(each => Sentence { ..each, is_finished: true }))
  expect done.printed() == done.expected()
}

test "every figure and verdict in the report matches the model" (job: Job, hourly: WholeRate?) {
  expect_same_report(Request { jobs: [job], hourly })
}

test "the report matches the model around a tie, whichever bands make up the full rate" {
  bands: [Pays; 3] = [:full, each(Pays.all), each(Pays.all)]
  sentences: List<Sentence> = [
    Sentence { band: 0, words: 6, times: [30, 6, 0] },
    Sentence { band: 1, words: 2, times: [0, 0, each(0, 4, 6, 7, 12, 13)] },
    Sentence { band: 2, words: each(0, 5), times: [9, 4, 2] },
  ]
  request = Request { jobs: [Job { bands, sentences }], hourly: each(none, some(60)) }
  expect request.printed() == request.expected()
}

test "a pool's report matches the model, whether or not its jobs share bands" (
  jobs: Jobs,
  hourly: WholeRate?,
) {
  expect_same_report(Request { jobs, hourly, is_pool: true })

  alike = jobs.map(job => Job { ..job, bands: [:full, :half, jobs[0].bands[2]], first_name: 0 })
  expect_same_report(Request { jobs: alike, hourly, is_pool: true })
}

// Returns the bands' rows and the conclusion, and any table of jobs.
fn Request.judgments(self) -> List<Text> {
  others = ["", "Finished", "Unfinished", "Whole", "All", "Note:"]
  @printed().filter(line => not others.has(line.cut(' ').0))
}

// This needs no model. Whatever the unfinished sentences hold, they can't sway a verdict.
fn expect_only_finished_judged(request: Request) {
  finished = request.with_sentences(all => all.filter(each => each.is_finished))
  expect request.judgments() == finished.judgments()
}

test "the bands are judged as if only the finished sentences had been quoted" (
  job: Job,
  hourly: WholeRate?,
) {
  expect_only_finished_judged(Request { jobs: [job], hourly })
}

test "a pool's bands are judged as if only the finished sentences had been quoted" (
  jobs: Jobs,
  hourly: WholeRate?,
) {
  expect_only_finished_judged(Request { jobs, hourly, is_pool: true })
}

test "a job pooled alone has its report's figures and verdicts" (job: Job, hourly: WholeRate?) {
  alone = Request { jobs: [job], hourly }
  pooled = Request { ..alone, is_pool: true }.printed()[4..].map(line => {
    line.trim_suffix(" It was underpaid in 1 of 1 job.")
      .replace("All jobs", "Whole job")
      .replace(
        "in EUR, at each job's own word rate",
        "the full rate is {job.rate_text()} EUR a word",
      )
  })

  expect pooled == alone.printed()
}
