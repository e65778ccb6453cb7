// The report on several jobs together.
import printf { replace_control_chars }
import ./caveats { Caveats }
import ./display { clock, number_table, percent_text, rate_text }
import ./findings
import ./pay { HourlyRate, Verdict, is_benchmark }
import ./pool { Job, is_listed, is_pooled }
import ./quote { Band }
import ./summary { Labels, Summary }
import ./tables { Row }
import ./tally { Progress, Tally, all_seconds, all_words, at_full_rate, seconds_in }

fn jobs_table(jobs: [Job]) -> Text {
  var lines: List<List<Text>> = [["Job", "Word rate", "Words", "Total", "Fee", "Per hour"]]
  for job in jobs {
    finished = tally.combine(job.by_band(:finished))
    lines.push([
      job.folder,
      rate_text(job.quote.word_rate),
      finished.words.with_commas(),
      clock(finished.times.total()),
      tables.fee_cell(finished),
      tables.per_hour_cell(finished),
    ])
  }

  number_table(lines, 5)
}

// A name that has several percentages is shown with each.
fn row_names(bands: [Band]) -> List<Text> {
  claim result.size == bands.size

  var uses = Map<Text, Int>()
  for band in bands { uses.increment(band.name) }
  bands.map(band => if uses[band.name] == 1 {
    Text(band.name)
  } else {
    "{band.name} at {percent_text(band.pays_percent)}"
  })
}

// Says whether a tally has the words and the time of all the sentences that have this progress.
spec fn is_total(words: Int, seconds: Int, jobs: [Job], progress: Progress) -> Bool {
  words == jobs.sum(job => all_words(job.quote, job.work, progress))
    and seconds == jobs.sum(job => all_seconds(job.work, progress))
}

// Says whether there's a judged row for each band, and one for them all. The bands' rows and any
// for unfinished sentences add up to the last, which has every job's words and all the counted
// time.
spec fn are_pool_rows(rows: [Row], jobs: [Job], tallies: [Tally]) -> Bool {
  bands = tallies.size
  has_unfinished = any job in jobs { not job.work.unfinished.is_empty() }
  if rows.size != bands + (if has_unfinished { 3 } else { 1 }) { return false }

  finished = rows[bands].tally
  rest = rows.get(bands + 1)?.tally else Tally {}
  whole = rows[rows.size - 1].tally
  (every at, row in rows { row.is_judged == (at <= bands) })
    and (every band, tally in tallies { rows[band].tally == tally })
    and finished.words == tallies.sum(each => each.words)
    and finished.fee.units == tallies.sum(each => each.fee.units)
    and seconds_in(finished) == tallies.sum(each => seconds_in(each))
    and is_total(rest.words, seconds_in(rest), jobs, :unfinished)
    and finished.words + rest.words == whole.words
    and seconds_in(finished) + seconds_in(rest) == seconds_in(whole)
    and whole.words == jobs.sum(job => job.quote.sentences.sum(each => each.words))
    and seconds_in(whole) == jobs.sum(job => job.work.charges.sum(charge => charge.seconds))
}

proof fn progress_divides_jobs(jobs: [Job]) {
  claim jobs.sum(job => all_words(job.quote, job.work, :finished))
      + jobs.sum(job => all_words(job.quote, job.work, :unfinished))
    == jobs.sum(job => job.quote.sentences.sum(each => each.words))
  claim jobs.sum(job => all_seconds(job.work, :finished))
      + jobs.sum(job => all_seconds(job.work, :unfinished))
    == jobs.sum(job => job.work.charges.sum(charge => charge.seconds))
  claim if jobs.all(job => job.work.unfinished.is_empty()) { is_total(0, 0, jobs, :unfinished) }

  if jobs.last() is some(job) {
    tally.progress_divides_job(job.quote, job.work)
    progress_divides_jobs(jobs[..jobs.size - 1])
  }
}

// Returns the end of a band's finding, given its verdict in each job where it has one.
fn job_count(verdicts: [Verdict]) -> Text {
  underpaid = verdicts.count(verdict => verdict == :underpaid)
  " It was underpaid in {underpaid.with_commas()} of {verdicts.size.with_noun("job")}."
}

// Says whether these are the bands that the jobs list, and each one's finished sentences.
spec fn are_pooled(bands: [Band], tallies: [Tally], jobs: [Job]) -> Bool {
  tallies.size == bands.size
    and (every band: Band { bands.has(band) == is_listed(band, jobs) })
    and every at, band in bands { is_pooled(tallies[at], band, jobs, :finished) }
}

fn summarize(jobs: [Job]) -> Summary {
  var caveats = Caveats {}
  for job in jobs { caveats.add(job.work) }

  var unfinished: Tally? = none
  if jobs.any(job => not job.work.unfinished.is_empty()) {
    unfinished = tally.combine(pool.by_band(jobs, :unfinished).values())
  }

  pooled = pool.by_band(jobs, :finished)
  Summary {
    bands: pooled.keys(),
    finished: pooled.values(),
    unfinished,
    is_any_finished: jobs.any(job => tally.is_any_finished(job.quote, job.work)),
    caveats,
  }
}

// The jobs all have to be in one currency.
pub fn render(jobs: [Job], hourly: HourlyRate?) -> Text {
  require not jobs.is_empty()

  // The verdicts are about the pooled bands, and the benchmark is her own rate, or else what the
  // bands that pay 100% earned.
  claim before tables.pay_table(judged, against) {
    (last Summary.rows(_, _) returned made and judged == made)
      and last summarize(_) returned pooled
      and are_pooled(pooled.bands, pooled.finished, jobs)
      and are_pool_rows(judged, jobs, pooled.finished)
      and is_benchmark(
        against,
        hourly,
        at_full_rate(pooled.bands, band => pooled.finished[band].fee.units),
        at_full_rate(pooled.bands, band => seconds_in(pooled.finished[band])),
      )
  }

  // The time table has the same rows, and the findings the same tallies and benchmark.
  claim before tables.time_table(shown, _) {
    last Summary.rows(_, _) returned made and shown == made
  }

  claim before findings.find_underpaid(judged, against) {
    (last summarize(_) returned pooled and judged == pooled.finished)
      and (last tables.pay_table(_, used) returned _ and used == against)
      and any each in judged { each.words > 0 or seconds_in(each) > 0 }
  }

  pooled = summarize(jobs)
  currency = replace_control_chars(jobs[0].quote.currency)
  labels = Labels {
    bands: row_names(pooled.bands),
    total: "All jobs",
    pay_heading: "Pay (in {currency}, at each job's own word rate)",
  }

  proof progress_divides_jobs(jobs)
  verdicts = pool.verdicts(jobs, hourly)
  judged = pooled.render(labels, hourly, band => verdicts.get(band).map(job_count) else "")
  "Jobs (finished sentences only)\n{jobs_table(jobs)}\n{judged}"
}
