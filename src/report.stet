// The report that sets each band's time beside its fee.
import printf { replace_control_chars }
import ./display { clock, number_table, percent_text, rate_text }
import ./ledger { Work }
import ./pay { Benchmark, HourlyRate, is_benchmark, is_needed, is_underpaid }
import ./quote { Band, Percent, Quote }
import ./stopwatch { Glances, Seconds }
import ./tally {
  Progress, Tally, all_seconds, all_words, are_band_tallies, at_full_rate, band_fee, band_seconds,
  band_words, seconds_in,
}

// A line of both tables: a band, or a total, which has no one percentage. A row that has
// unfinished sentences isn't judged, since its time isn't yet all that its fee has to pay for.
pub data Row { name: Text, pays: Percent? = none, tally: Tally, is_judged: Bool = true }

const blank = "-"

// Returns the cells under "Per word" and "Effort".
fn pace_cells(tally: Tally, full_rate: Tally) -> List<Text> {
  Tally { words, times, .. } = tally
  [
    if words == 0 { blank } else { "{(F64(times.total()) / F64(words)).to_fixed(1)}s" },
    pay.effort_percent(tally, full_rate).map(effort => "{effort}%") else blank,
  ]
}

pub const time_heading = "Time (effort is time per word, where full-rate sentences are 100%)\n"

pub fn time_table(rows: [Row], full_rate: Tally) -> Text {
  var lines: List<List<Text>> = [
    ["Band", "Words", "Drafting", "Review", "Repair", "Total", "Per word", "Effort"],
  ]
  for row in rows {
    Tally { words, times, .. } = row.tally
    cells: List<Text> = [
      row.name,
      words.with_commas(),
      clock(times.drafting),
      clock(times.review),
      clock(times.repair),
      clock(times.total()),
    ]
    lines.push(
      cells + if row.is_judged { pace_cells(row.tally, full_rate) } else { [blank, blank] }
    )
  }

  number_table(lines, 7)
}

pub fn fee_cell(tally: Tally) -> Text { pay.to_cents(tally.fee).text().with_commas() }

pub fn per_hour_cell(tally: Tally) -> Text {
  pay.per_hour(tally.fee, tally.times.total()).map(rate => rate.text().with_commas()) else blank
}

// Returns the cells under "Short by" and "Verdict".
fn verdict_cells(tally: Tally, benchmark: Benchmark?) -> List<Text> {
  claim if succeeds {
    result.size == 2 and (result[1] == "UNDERPAID") == is_underpaid(tally, benchmark)
  }

  // She's never told that a fee covered her time when there was nothing to judge it by.
  claim if succeeds and benchmark is none { result[1] == blank }
  claim if succeeds and tally.words == 0 and seconds_in(tally) == 0 { result[1] == blank }

  against = benchmark else return [blank, blank]
  match pay.verdict(tally, against) {
    none => [blank, blank]
    some(:covered) => [blank, "covered"]
    some(:underpaid) => {
      shortfall = against.shortfall(tally.fee, tally.times.total())
      [shortfall.text().with_commas(), "UNDERPAID"]
    }
  }
}

pub fn pay_table(rows: [Row], benchmark: Benchmark?) -> Text {
  // Each row has a line under the headings, which ends in UNDERPAID exactly when it's underpaid.
  // One that isn't judged has no verdict at all.
  claim if succeeds {
    last number_table(_, _) returned printed and result == printed
  }

  claim before number_table(cells, _) {
    cells.size == rows.size + 1 and every at, row in rows {
      line = cells[at + 1]
      line.size == 6
        and line[0] == row.name
        and if row.is_judged {
          (line[5] == "UNDERPAID") == is_underpaid(row.tally, benchmark)
        } else {
          line[3] == blank and line[4] == blank and line[5] == blank
        }
    }
  }

  var lines: List<List<Text>> = [["Band", "Pays", "Fee", "Per hour", "Short by", "Verdict"]]
  for row in rows {
    var cells: List<Text> = [row.name, row.pays.map(percent_text) else blank, fee_cell(row.tally)]
    if row.is_judged {
      cells.push(per_hour_cell(row.tally))
      cells += verdict_cells(row.tally, benchmark)
    } else {
      cells += [blank, blank, blank]
    }

    lines.push(cells)
  }

  number_table(lines, 4)
}

// What an underpaid band should have paid, as a percentage. It's none if the band has no words.
pub data Finding { band: Size, needed: i128? }

// Returns a finding for each band that's underpaid, given a tally for each band.
fn findings(tallies: [Tally], benchmark: Benchmark) -> List<Finding> {
  claim result.map(finding => Int(finding.band))
    == range_list(0, tallies.size).filter(band => is_underpaid(tallies[band], benchmark))

  claim every finding in result {
    finding.band < tallies.size and match finding.needed {
      some(needed) => is_needed(needed, tallies[finding.band], benchmark)
      none => tallies[finding.band].full_price == 0
    }
  }

  var found = List<Finding>()
  for band, tally in tallies {
    if pay.verdict(tally, benchmark) == :underpaid {
      found.push(Finding { band, needed: benchmark.break_even_percent(tally) })
    }
  }

  found
}

pub fn Finding.sentence(self, bands: [Band]) -> Text {
  band = bands[@band]
  name = replace_control_chars(band.name)
  needed = @needed else return "{name} took time, and has no words to pay for it."
  "{name} pays {percent_text(band.pays_percent)} of the word rate, and needed {needed}%."
}

fn findings_text(
  tallies: [Tally],
  benchmark: Benchmark,
  is_own_rate: Bool,
  describe: fn(Finding) -> Text,
) -> Text {
  hourly = pay.per_hour(benchmark.fee, benchmark.seconds) else panic("a benchmark takes time")
  source = if is_own_rate { "your own rate" } else { "what the full-rate sentences earned" }
  heading = "Against {hourly.text().with_commas()} an hour, which is {source}"

  lines = findings(tallies, benchmark).map(finding => "  {describe(finding)}\n").join("")
  if lines.is_empty() { "{heading}, no band is underpaid.\n" } else { "{heading}:\n{lines}" }
}

// Says which bands are underpaid, or why there's no verdict.
pub fn conclusion(
  tallies: [Tally],
  benchmark: Benchmark?,
  is_own_rate: Bool,
  has_finished: Bool,
  describe: fn(Finding) -> Text,
) -> Text {
  if not has_finished { return "No sentence is finished, so there's no verdict.\n" }
  against = benchmark
    else return "No full-rate words were timed, so there's no verdict. Give a rate with --hourly.\n"
  if tallies.all(each => each.is_empty()) {
    return "No words are finished, so there's no verdict.\n"
  }

  findings_text(tallies, against, is_own_rate, describe)
}

// What makes the figures less sure than they look, totaled over some jobs.
pub data Caveats {
  unfinished: Int = 0,
  estimated: Seconds = 0,
  idle: Seconds = 0,
  glances: Glances = Glances {},
  unvisited_actions: Int = 0,
  lost: Seconds = 0,
}

pub fn Caveats.add(edit self, work: Work) {
  @unfinished += work.unfinished.size
  @estimated += work.charges.sum(charge => if charge.is_estimate { charge.seconds } else { 0 })
  @idle += work.idle
  @glances.add(work.glances)
  @unvisited_actions += work.unvisited_actions
  @lost += work.lost
}

pub fn Caveats.notes(self) -> Text {
  var text = ""
  if @unfinished > 0 {
    sentences = @unfinished.with_noun("sentence")
    text.add("Note: {sentences} still unconfirmed, and left out of the bands.\n")
  }

  if @estimated > 0 {
    text.add("Note: {clock(@estimated)} in merged sentences was shared out by word count.\n")
  }

  if @idle > 0 {
    text.add("Note: {clock(@idle)} of long pauses was left out.\n")
  }

  if @glances.count > 0 {
    glances = @glances.count.with_noun("glance")
    text.add("Note: {clock(@glances.seconds)} in {glances} was left out.\n")
  }

  if @unvisited_actions > 0 {
    actions = @unvisited_actions.with_noun("edit or confirmation", "edits or confirmations")
    text.add("Note: {actions} came with no visit, and earned that segment no time.\n")
  }

  if @lost > 0 {
    text.add("Note: {clock(@lost)} was left out after you moved to another job.\n")
  }

  text
}

// Says whether this is the benchmark for a job: her own rate, or else what the finished
// sentences earned in all the bands that pay 100%.
spec fn is_job_benchmark(
  chosen: Benchmark?,
  quote: Quote,
  work: Work,
  hourly: HourlyRate?,
) -> Bool {
  is_benchmark(
    chosen,
    hourly,
    at_full_rate(quote.bands, band => band_fee(quote, work, :finished, band)),
    at_full_rate(quote.bands, band => band_seconds(quote, work, :finished, band)),
  )
}

// Says whether a tally has the words, fee and time of all the sentences that have this progress.
spec fn is_total(tally: Tally, quote: Quote, work: Work, progress: Progress) -> Bool {
  tally.words == all_words(quote, work, progress)
    and tally.fee.units
      == range_list(0, quote.bands.size).sum(band => band_fee(quote, work, progress, band))
    and seconds_in(tally) == all_seconds(work, progress)
}

// Says whether there's a row for each band, with its own finished sentences, and then one for them
// all. Those are judged. The two that follow, if any sentence is unfinished, are not.
spec fn are_job_rows(rows: [Row], quote: Quote, work: Work) -> Bool {
  bands = quote.bands.size
  rows.size == bands + (if work.unfinished.is_empty() { 1 } else { 3 })
    and every at, row in rows { row.is_judged == (at <= bands) }
    and every band in 0..bands {
      rows[band].name == quote.bands[band].name
        and rows[band].tally.words == band_words(quote, work, :finished, band)
        and rows[band].tally.fee.units == band_fee(quote, work, :finished, band)
        and seconds_in(rows[band].tally) == band_seconds(quote, work, :finished, band)
    }
    and is_total(rows[bands].tally, quote, work, :finished)
    and rows[rows.size - 1].name == "Whole job"
    and (work.unfinished.is_empty()
      or (rows[bands].name == "Finished"
        and rows[bands + 1].name == "Unfinished"
        and is_total(rows[bands + 1].tally, quote, work, :unfinished)))
}

// Says whether the bands' rows and any for unfinished sentences add up to all the quoted words and
// all her time, and the last row has all of those and the whole fee.
spec fn has_everything_once(rows: [Row], quote: Quote, work: Work) -> Bool {
  bands = quote.bands.size
  if rows.size <= bands { return false }

  rest = rows.get(bands + 1)?.tally else Tally {}
  whole = rows[rows.size - 1].tally
  whole.words == quote.sentences.sum(each => each.words)
    and seconds_in(whole) == work.charges.sum(charge => charge.seconds)
    and rows[..bands].sum(row => row.tally.words) + rest.words == whole.words
    and rows[..bands].sum(row => seconds_in(row.tally)) + seconds_in(rest) == seconds_in(whole)
    and rows[..bands].sum(row => row.tally.fee.units) + rest.fee.units == whole.fee.units
}

// Returns the rows that end both tables while any sentence is unfinished.
pub fn progress_rows(finished: Tally, unfinished: Tally, last_name: Str) -> List<Row> {
  [
    Row { name: "Finished", tally: finished },
    Row { name: "Unfinished", tally: unfinished, is_judged: false },
    Row { name: last_name, tally: tally.combine([finished, unfinished]), is_judged: false },
  ]
}

// `tallies` has each band's finished sentences.
fn job_rows(quote: Quote, work: Work, tallies: [Tally]) -> List<Row> {
  proved require are_band_tallies(tallies, quote, work, :finished)
  proved require tallies.sum(each => each.words) == all_words(quote, work, :finished)
  proved require tallies.sum(each => seconds_in(each)) == all_seconds(work, :finished)
  claim are_job_rows(result, quote, work)
  claim has_everything_once(result, quote, work)

  var rows = List<Row>()
  for at, band in quote.bands {
    invariant rows.size == at and every done, row in rows {
      row.is_judged and row.name == quote.bands[done].name and row.tally == tallies[done]
    }

    rows.push(Row { name: band.name, pays: band.pays_percent, tally: tallies[at] })
  }

  proof tally.progress_divides_job(quote, work)
  finished = tally.combine(tallies)
  prove is_total(finished, quote, work, :finished)
  if work.unfinished.is_empty() { return rows + [Row { name: "Whole job", tally: finished }] }

  unfinished = tally.combine(tally.by_band(quote, work, :unfinished))
  prove is_total(unfinished, quote, work, :unfinished)
  rows + progress_rows(finished, unfinished, "Whole job")
}

pub fn is_any_finished(quote: Quote, work: Work) -> Bool {
  for sentence in 0..quote.sentences.size {
    if not work.unfinished.has(sentence) { return true }
  }

  false
}

pub fn render(quote: Quote, work: Work, hourly: HourlyRate?) -> Text {
  // The verdicts and the findings are about this job's own figures, and use the same benchmark.
  claim before pay_table(judged, against) {
    are_job_rows(judged, quote, work)
      and has_everything_once(judged, quote, work)
      and is_job_benchmark(against, quote, work, hourly)
  }

  // The time table has the same rows, and measures effort against finished full-rate sentences.
  claim before time_table(shown, pace) {
    are_job_rows(shown, quote, work)
      and has_everything_once(shown, quote, work)
      and pace.words == at_full_rate(quote.bands, band => band_words(quote, work, :finished, band))
      and seconds_in(pace)
        == at_full_rate(quote.bands, band => band_seconds(quote, work, :finished, band))
  }

  // She's never told that no band is underpaid when there was nothing to judge.
  claim before findings_text(judged, _, _, _) {
    any sentence in 0..quote.sentences.size { not work.unfinished.has(sentence) }
      and any each in judged { each.words > 0 or seconds_in(each) > 0 }
  }

  claim before findings(judged, against) {
    are_band_tallies(judged, quote, work, :finished)
      and is_job_benchmark(against, quote, work, hourly)
  }

  tallies = tally.by_band(quote, work, :finished)
  full_rate = tally.full_rate(quote.bands, tallies)
  benchmark = pay.benchmark(hourly, full_rate)
  rows = job_rows(quote, work, tallies)
  var caveats = Caveats {}
  caveats.add(work)

  rate = "{rate_text(quote.word_rate)} {replace_control_chars(quote.currency)}"
  sections: List<Text> = [
    time_heading + time_table(rows, full_rate),
    "Pay (the full rate is {rate} a word)\n" + pay_table(rows, benchmark),
    conclusion(
      tallies,
      benchmark,
      is_own_rate: hourly is not none,
      has_finished: is_any_finished(quote, work),
      describe: finding => finding.sentence(quote.bands),
    ),
    caveats.notes(),
  ]
  sections.filter(section => not section.is_empty()).join("\n")
}
