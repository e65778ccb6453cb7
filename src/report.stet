// The report that sets each band's time beside its fee.
import printf { replace_control_chars }
import ./display { clock, number_table, percent_text }
import ./ledger { Work }
import ./pay { Benchmark, HourlyRate }
import ./quote { Percent, Quote }
import ./tally { Tally }

// A line of both tables: a band, or the whole job, which has no one percentage.
data Row { name: Text, pays: Percent?, tally: Tally }

const blank = "-"

fn time_table(rows: [Row], full_rate: Tally) -> Text {
  var lines: List<List<Text>> = [
    ["Band", "Words", "Drafting", "Review", "Repair", "Total", "Per word", "Effort"],
  ]
  for row in rows {
    Tally { words, times, .. } = row.tally
    lines.push([
      row.name,
      words.with_commas(),
      clock(times.drafting),
      clock(times.review),
      clock(times.repair),
      clock(times.total()),
      if words == 0 { blank } else { "{(F64(times.total()) / F64(words)).to_fixed(1)}s" },
      pay.effort_percent(row.tally, full_rate).map(effort => "{effort}%") else blank,
    ])
  }

  number_table(lines, 7)
}

// Returns the cells under "Short by" and "Verdict".
fn verdict_cells(tally: Tally, benchmark: Benchmark?) -> List<Text> {
  against = benchmark else return [blank, blank]
  if tally.words == 0 and tally.times.total() == 0 { return [blank, blank] }
  shortfall = against.shortfall(tally.fee, tally.times.total())
  if shortfall > 0 { [shortfall.text().with_commas(), "UNDERPAID"] } else { [blank, "covered"] }
}

fn pay_table(rows: [Row], benchmark: Benchmark?) -> Text {
  var lines: List<List<Text>> = [["Band", "Pays", "Fee", "Per hour", "Short by", "Verdict"]]
  for row in rows {
    per_hour = pay.per_hour(row.tally.fee, row.tally.times.total())
    cells: List<Text> = [
      row.name,
      row.pays.map(percent_text) else blank,
      pay.to_cents(row.tally.fee).text().with_commas(),
      per_hour.map(rate => rate.text().with_commas()) else blank,
    ]
    lines.push(cells + verdict_cells(row.tally, benchmark))
  }

  number_table(lines, 4)
}

fn conclusion(quote: Quote, tallies: [Tally], benchmark: Benchmark, is_own_rate: Bool) -> Text {
  hourly = pay.per_hour(benchmark.fee, benchmark.seconds) else panic("a benchmark takes time")
  source = if is_own_rate { "your own rate" } else { "what the full-rate sentences earned" }
  heading = "Against {hourly.text().with_commas()} an hour, which is {source}"

  var findings = ""
  for at, tally in tallies {
    if benchmark.shortfall(tally.fee, tally.times.total()) == 0 { continue }
    band = quote.bands[at]
    name = replace_control_chars(band.name)
    findings.add(match benchmark.break_even_percent(quote, tally) {
      some(needed) =>
        "  {name} pays {percent_text(band.pays_percent)} of the word rate, and needed {needed}%.\n"
      none => "  {name} took time, and has no words to pay for it.\n"
    })
  }

  if findings.is_empty() { "{heading}, no band is underpaid.\n" } else { "{heading}:\n{findings}" }
}

// Lists whatever makes the figures less sure than they look.
fn caveats(work: Work) -> Text {
  var text = ""
  if not work.unfinished.is_empty() {
    text.add("Note: {work.unfinished.size.with_noun("sentence")} still unconfirmed. ")
    text.add("The fees are for the whole job, so the hourly figures may be too high.\n")
  }

  estimated = work.charges.sum(charge => if charge.is_estimate { charge.seconds } else { 0 })
  if estimated > 0 {
    text.add("Note: {clock(estimated)} in merged sentences was shared out by word count.\n")
  }

  if work.idle > 0 {
    text.add("Note: {clock(work.idle)} of long pauses was left out.\n")
  }

  if work.unvisited_actions > 0 {
    actions = work.unvisited_actions.with_noun("edit or confirmation", "edits or confirmations")
    text.add("Note: {actions} came with no visit, and earned that segment no time.\n")
  }

  text
}

pub fn render(quote: Quote, work: Work, hourly: HourlyRate?) -> Text {
  tallies = tally.by_band(quote, work.charges)
  full_rate = tally.full_rate(quote, tallies)
  benchmark = pay.benchmark(hourly, full_rate)

  var rows = List<Row>()
  for at, band in quote.bands {
    rows.push(Row { name: band.name, pays: band.pays_percent, tally: tallies[at] })
  }

  rows.push(Row { name: "Whole job", pays: none, tally: tally.combine(tallies) })

  rate = "{quote.word_rate.text().without_trailing_zeros()} {replace_control_chars(quote.currency)}"
  sections: List<Text> = [
    "Time (effort is time per word, where full-rate sentences are 100%)\n"
      + time_table(rows, full_rate),
    "Pay (the full rate is {rate} a word)\n" + pay_table(rows, benchmark),
    match benchmark {
      some(against) => conclusion(quote, tallies, against, is_own_rate: hourly is not none)
      none => "No full-rate words were timed, so there's no verdict. Give a rate with --hourly.\n"
    },
    caveats(work),
  ]
  sections.filter(section => not section.is_empty()).join("\n")
}
