// The report that sets each band's time beside its fee.
import printf { replace_control_chars }
import ./display { clock, number_table, percent_text }
import ./ledger { Work }
import ./pay { Benchmark, HourlyRate, earns_less, is_benchmark, is_needed }
import ./quote { Percent, Quote }
import ./tally { Tally, are_band_tallies, at_full_rate, band_fee, band_seconds, seconds_in }

// A line of both tables: a band, or the whole job, which has no one percentage.
data Row { name: Text, pays: Percent?, tally: Tally }

const blank = "-"

fn time_table(rows: [Row], full_rate: Tally) -> Text {
  var lines: List<List<Text>> = [
    ["Band", "Words", "Drafting", "Review", "Repair", "Total", "Per word", "Effort"],
  ]
  for row in rows {
    Tally { words, times, .. } = row.tally
    lines.push([
      row.name,
      words.with_commas(),
      clock(times.drafting),
      clock(times.review),
      clock(times.repair),
      clock(times.total()),
      if words == 0 { blank } else { "{(F64(times.total()) / F64(words)).to_fixed(1)}s" },
      pay.effort_percent(row.tally, full_rate).map(effort => "{effort}%") else blank,
    ])
  }

  number_table(lines, 7)
}

spec fn is_underpaid(tally: Tally, benchmark: Benchmark?) -> Bool {
  benchmark is some(against) and earns_less(tally.fee.units, seconds_in(tally), against)
}

// Returns the cells under "Short by" and "Verdict".
fn verdict_cells(tally: Tally, benchmark: Benchmark?) -> List<Text> {
  claim if succeeds {
    result.size == 2 and (result[1] == "UNDERPAID") == is_underpaid(tally, benchmark)
  }

  // She's never told that a fee covered her time when there was nothing to judge it by.
  claim if succeeds and benchmark is none { result[1] == blank }

  against = benchmark else return [blank, blank]
  if tally.words == 0 and tally.times.total() == 0 { return [blank, blank] }
  shortfall = against.shortfall(tally.fee, tally.times.total())
  if shortfall > 0 { [shortfall.text().with_commas(), "UNDERPAID"] } else { [blank, "covered"] }
}

fn pay_table(rows: [Row], benchmark: Benchmark?) -> Text {
  // Each row has a line under the headings, which ends in UNDERPAID exactly when it's underpaid.
  claim if succeeds {
    last number_table(_, _) returned printed and result == printed
  }

  claim before number_table(cells, _) {
    cells.size == rows.size + 1 and every at, row in rows {
      line = cells[at + 1]
      line.size == 6
        and line[0] == row.name
        and (line[5] == "UNDERPAID") == is_underpaid(row.tally, benchmark)
    }
  }

  var lines: List<List<Text>> = [["Band", "Pays", "Fee", "Per hour", "Short by", "Verdict"]]
  for row in rows {
    per_hour = pay.per_hour(row.tally.fee, row.tally.times.total())
    cells: List<Text> = [
      row.name,
      row.pays.map(percent_text) else blank,
      pay.to_cents(row.tally.fee).text().with_commas(),
      per_hour.map(rate => rate.text().with_commas()) else blank,
    ]
    lines.push(cells + verdict_cells(row.tally, benchmark))
  }

  number_table(lines, 4)
}

// What an underpaid band should have paid, as a percentage. It's none if the band has no words.
data Finding { band: Size, needed: i128? }

// Returns a finding for each band that's underpaid, given all the tallies from `by_band`.
fn findings(quote: Quote, tallies: [Tally], benchmark: Benchmark) -> List<Finding> {
  claim if succeeds {
    result.map(finding => Int(finding.band))
      == range_list(0, tallies.size).filter(band => is_underpaid(tallies[band], benchmark))
  }

  claim if succeeds {
    every finding in result {
      finding.band < tallies.size and match finding.needed {
        some(needed) => is_needed(needed, quote, tallies[finding.band], benchmark)
        none => tallies[finding.band].words == 0
      }
    }
  }

  var found = List<Finding>()
  for band, tally in tallies {
    if benchmark.shortfall(tally.fee, tally.times.total()) > 0 {
      found.push(Finding { band, needed: benchmark.break_even_percent(quote, tally) })
    }
  }

  found
}

fn Finding.line(self, quote: Quote) -> Text {
  band = quote.bands[@band]
  name = replace_control_chars(band.name)
  needed = @needed else return "  {name} took time, and has no words to pay for it.\n"
  "  {name} pays {percent_text(band.pays_percent)} of the word rate, and needed {needed}%.\n"
}

fn conclusion(quote: Quote, tallies: [Tally], benchmark: Benchmark, is_own_rate: Bool) -> Text {
  hourly = pay.per_hour(benchmark.fee, benchmark.seconds) else panic("a benchmark takes time")
  source = if is_own_rate { "your own rate" } else { "what the full-rate sentences earned" }
  heading = "Against {hourly.text().with_commas()} an hour, which is {source}"

  lines = findings(quote, tallies, benchmark).map(finding => finding.line(quote)).join("")
  if lines.is_empty() { "{heading}, no band is underpaid.\n" } else { "{heading}:\n{lines}" }
}

// Lists whatever makes the figures less sure than they look.
fn caveats(work: Work) -> Text {
  var text = ""
  if not work.unfinished.is_empty() {
    text.add("Note: {work.unfinished.size.with_noun("sentence")} still unconfirmed. ")
    text.add("The fees are for the whole job, so the hourly figures may be too high.\n")
  }

  estimated = work.charges.sum(charge => if charge.is_estimate { charge.seconds } else { 0 })
  if estimated > 0 {
    text.add("Note: {clock(estimated)} in merged sentences was shared out by word count.\n")
  }

  if work.idle > 0 {
    text.add("Note: {clock(work.idle)} of long pauses was left out.\n")
  }

  if work.unvisited_actions > 0 {
    actions = work.unvisited_actions.with_noun("edit or confirmation", "edits or confirmations")
    text.add("Note: {actions} came with no visit, and earned that segment no time.\n")
  }

  text
}

// Says whether this is the benchmark for a job: her own rate, or else what was earned in all the
// bands that pay 100%.
spec fn is_job_benchmark(
  chosen: Benchmark?,
  quote: Quote,
  work: Work,
  hourly: HourlyRate?,
) -> Bool {
  is_benchmark(
    chosen,
    hourly,
    at_full_rate(quote, band => band_fee(quote, band)),
    at_full_rate(quote, band => band_seconds(quote, work.charges, band)),
  )
}

// Says whether there's a row for each band, with its own fee and time, and then one for them all.
spec fn are_job_rows(rows: [Row], quote: Quote, work: Work) -> Bool {
  bands = quote.bands.size
  rows.size == bands + 1
    and every band in 0..bands {
      rows[band].name == quote.bands[band].name
        and rows[band].tally.fee.units == band_fee(quote, band)
        and seconds_in(rows[band].tally) == band_seconds(quote, work.charges, band)
    }
    and rows[bands].tally.fee.units == range_list(0, bands).sum(band => band_fee(quote, band))
    and seconds_in(rows[bands].tally) == work.charges.sum(charge => charge.seconds)
}

pub fn render(quote: Quote, work: Work, hourly: HourlyRate?) -> Text {
  // The verdicts and the findings are about this job's own figures, and use the same benchmark.
  claim before pay_table(judged, against) {
    are_job_rows(judged, quote, work) and is_job_benchmark(against, quote, work, hourly)
  }

  claim before findings(priced, judged, against) {
    priced == quote
      and are_band_tallies(judged, quote, work.charges)
      and is_job_benchmark(against, quote, work, hourly)
  }

  tallies = tally.by_band(quote, work.charges)
  full_rate = tally.full_rate(quote, tallies)
  benchmark = pay.benchmark(hourly, full_rate)

  var rows = List<Row>()
  for at, band in quote.bands {
    rows.push(Row { name: band.name, pays: band.pays_percent, tally: tallies[at] })
  }

  rows.push(Row { name: "Whole job", pays: none, tally: tally.combine(tallies) })

  rate = "{quote.word_rate.text().without_trailing_zeros()} {replace_control_chars(quote.currency)}"
  sections: List<Text> = [
    "Time (effort is time per word, where full-rate sentences are 100%)\n"
      + time_table(rows, full_rate),
    "Pay (the full rate is {rate} a word)\n" + pay_table(rows, benchmark),
    match benchmark {
      some(against) => conclusion(quote, tallies, against, is_own_rate: hourly is not none)
      none => "No full-rate words were timed, so there's no verdict. Give a rate with --hourly.\n"
    },
    caveats(work),
  ]
  sections.filter(section => not section.is_empty()).join("\n")
}
