// The report on several jobs together.
import printf { replace_control_chars }
import ./display { clock, number_table, percent_text, rate_text }
import ./pay { HourlyRate, Verdict }
import ./pool { Job }
import ./quote { Band }
import ./report { Caveats, Row }
import ./tally { Tally }

fn jobs_table(jobs: [Job]) -> Text {
  var lines: List<List<Text>> = [["Job", "Word rate", "Words", "Total", "Fee", "Per hour"]]
  for job in jobs {
    finished = tally.combine(job.by_band(:finished))
    lines.push([
      job.folder,
      rate_text(job.quote.word_rate),
      finished.words.with_commas(),
      clock(finished.times.total()),
      report.fee_cell(finished),
      report.per_hour_cell(finished),
    ])
  }

  number_table(lines, 5)
}

// A name that has several percentages is shown with each.
fn row_names(bands: [Band]) -> List<Text> {
  var uses = Map<Text, Int>()
  for band in bands { uses.increment(band.name) }
  bands.map(band => if uses[band.name] == 1 {
    Text(band.name)
  } else {
    "{band.name} at {percent_text(band.pays_percent)}"
  })
}

// `tallies` has each band's finished sentences.
fn pool_rows(jobs: [Job], bands: [Band], tallies: [Tally]) -> List<Row> {
  names = row_names(bands)
  var rows = List<Row>()
  for at, band in bands {
    rows.push(Row { name: names[at], pays: band.pays_percent, tally: tallies[at] })
  }

  finished = tally.combine(tallies)
  if jobs.all(job => job.work.unfinished.is_empty()) {
    return rows + [Row { name: "All jobs", tally: finished }]
  }

  unfinished = tally.combine(pool.by_band(jobs, :unfinished).values())
  rows + report.progress_rows(finished, unfinished, "All jobs")
}

// Returns the end of a band's finding, given its verdict in each job where it has one.
fn job_count(verdicts: [Verdict]) -> Text {
  underpaid = verdicts.count(verdict => verdict == :underpaid)
  " It was underpaid in {underpaid.with_commas()} of {verdicts.size.with_noun("job")}."
}

// The jobs all have to be in one currency.
pub fn render(jobs: [Job], hourly: HourlyRate?) -> Text {
  require not jobs.is_empty()

  pooled = pool.by_band(jobs, :finished)
  bands = pooled.keys()
  tallies = pooled.values()
  full_rate = tally.full_rate(bands, tallies)
  benchmark = pay.benchmark(hourly, full_rate)
  rows = pool_rows(jobs, bands, tallies)
  verdicts = pool.verdicts(jobs, hourly)
  var caveats = Caveats {}
  for job in jobs { caveats.add(job.work) }

  currency = replace_control_chars(jobs[0].quote.currency)
  sections: List<Text> = [
    "Jobs (finished sentences only)\n" + jobs_table(jobs),
    report.time_heading + report.time_table(rows, full_rate),
    "Pay (in {currency}, at each job's own word rate)\n" + report.pay_table(rows, benchmark),
    report.conclusion(
      tallies,
      benchmark,
      is_own_rate: hourly is not none,
      has_finished: jobs.any(job => report.is_any_finished(job.quote, job.work)),
      describe: finding => {
        ending = verdicts.get(bands[finding.band]).map(each => job_count(each)) else ""
        finding.sentence(bands) + ending
      },
    ),
    caveats.notes(),
  ]
  sections.filter(section => not section.is_empty()).join("\n")
}
