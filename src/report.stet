// The report on one job.
import printf { replace_control_chars }
import ./caveats { Caveats }
import ./display { rate_text }
import ./findings
import ./ledger { Work }
import ./pay { Benchmark, HourlyRate, is_benchmark }
import ./quote { Quote }
import ./summary { Labels, Summary, are_rows_of }
import ./tables { Row }
import ./tally {
  Progress, Tally, all_seconds, all_words, are_band_tallies, at_full_rate, band_fee, band_seconds,
  band_words, seconds_in,
}

// Says whether this is the benchmark for a job: her own rate, or else what the finished
// sentences earned in all the bands that pay 100%.
spec fn is_job_benchmark(
  chosen: Benchmark?,
  quote: Quote,
  work: Work,
  hourly: HourlyRate?,
) -> Bool {
  is_benchmark(
    chosen,
    hourly,
    at_full_rate(quote.bands, band => band_fee(quote, work, :finished, band)),
    at_full_rate(quote.bands, band => band_seconds(quote, work, :finished, band)),
  )
}

// Says whether a tally has the words, fee and time of all the sentences that have this progress.
spec fn is_total(tally: Tally, quote: Quote, work: Work, progress: Progress) -> Bool {
  tally.words == all_words(quote, work, progress)
    and tally.fee.units
      == range_list(0, quote.bands.size).sum(band => band_fee(quote, work, progress, band))
    and seconds_in(tally) == all_seconds(work, progress)
}

// Says whether there's a row for each band, with its own finished sentences, and then one for them
// all. Those are judged. The two that follow, if any sentence is unfinished, are not.
spec fn are_job_rows(rows: [Row], quote: Quote, work: Work) -> Bool {
  bands = quote.bands.size
  rows.size == bands + (if work.unfinished.is_empty() { 1 } else { 3 })
    and every at, row in rows { row.is_judged == (at <= bands) }
    and every band in 0..bands {
      rows[band].name == quote.bands[band].name
        and rows[band].tally.words == band_words(quote, work, :finished, band)
        and rows[band].tally.fee.units == band_fee(quote, work, :finished, band)
        and seconds_in(rows[band].tally) == band_seconds(quote, work, :finished, band)
    }
    and is_total(rows[bands].tally, quote, work, :finished)
    and rows[rows.size - 1].name == "Whole job"
    and (work.unfinished.is_empty()
      or (rows[bands].name == "Finished"
        and rows[bands + 1].name == "Unfinished"
        and is_total(rows[bands + 1].tally, quote, work, :unfinished)))
}

// Says whether the bands' rows and any for unfinished sentences add up to all the quoted words and
// all her time, and the last row has all of those and the whole fee.
spec fn has_everything_once(rows: [Row], quote: Quote, work: Work) -> Bool {
  bands = quote.bands.size
  if rows.size <= bands { return false }

  rest = rows.get(bands + 1)?.tally else Tally {}
  whole = rows[rows.size - 1].tally
  whole.words == quote.sentences.sum(each => each.words)
    and seconds_in(whole) == work.charges.sum(charge => charge.seconds)
    and rows[..bands].sum(row => row.tally.words) + rest.words == whole.words
    and rows[..bands].sum(row => seconds_in(row.tally)) + seconds_in(rest) == seconds_in(whole)
    and rows[..bands].sum(row => row.tally.fee.units) + rest.fee.units == whole.fee.units
}

spec fn is_job_summary(summary: Summary, quote: Quote, work: Work) -> Bool {
  summary.bands == quote.bands
    and are_band_tallies(summary.finished, quote, work, :finished)
    and summary.finished.sum(each => each.words) == all_words(quote, work, :finished)
    and summary.finished.sum(each => seconds_in(each)) == all_seconds(work, :finished)
    and (summary.unfinished is none) == work.unfinished.is_empty()
    and if summary.unfinished is some(rest) { is_total(rest, quote, work, :unfinished) }
}

proof fn summary_has_job_rows(rows: [Row], job: Summary, labels: Labels, quote: Quote, work: Work) {
  require is_job_summary(job, quote, work) and are_rows_of(rows, job, labels)
  require labels.total == "Whole job"
  require every at, band in quote.bands { labels.bands.get(at) == band.name }
  claim are_job_rows(rows, quote, work)
  claim has_everything_once(rows, quote, work)

  tally.progress_divides_job(quote, work)
}

fn summarize(quote: Quote, work: Work) -> Summary {
  claim is_job_summary(result, quote, work)

  var caveats = Caveats {}
  caveats.add(work)

  var unfinished: Tally? = none
  if not work.unfinished.is_empty() {
    unfinished = tally.combine(tally.by_band(quote, work, :unfinished))
  }

  Summary {
    bands: quote.bands,
    finished: tally.by_band(quote, work, :finished),
    unfinished,
    is_any_finished: tally.is_any_finished(quote, work),
    caveats,
  }
}

pub fn render(quote: Quote, work: Work, hourly: HourlyRate?) -> Text {
  // The verdicts and the findings are about this job's own figures, and use the same benchmark.
  claim before tables.pay_table(judged, against) {
    are_job_rows(judged, quote, work)
      and has_everything_once(judged, quote, work)
      and is_job_benchmark(against, quote, work, hourly)
  }

  // The time table has the same rows, and measures effort against finished full-rate sentences.
  claim before tables.time_table(shown, pace) {
    are_job_rows(shown, quote, work)
      and has_everything_once(shown, quote, work)
      and pace.words == at_full_rate(quote.bands, band => band_words(quote, work, :finished, band))
      and seconds_in(pace)
        == at_full_rate(quote.bands, band => band_seconds(quote, work, :finished, band))
  }

  // She's never told that no band is underpaid when there was nothing to judge.
  claim before findings.findings_text(judged, _, _, _) {
    any sentence in 0..quote.sentences.size { not work.unfinished.has(sentence) }
      and any each in judged { each.words > 0 or seconds_in(each) > 0 }
  }

  claim before findings.find_underpaid(judged, against) {
    are_band_tallies(judged, quote, work, :finished)
      and is_job_benchmark(against, quote, work, hourly)
  }

  rate = "{rate_text(quote.word_rate)} {replace_control_chars(quote.currency)}"
  labels = Labels {
    bands: quote.bands.map(band => Text(band.name)),
    total: "Whole job",
    pay_heading: "Pay (the full rate is {rate} a word)",
  }

  job = summarize(quote, work)
  prove every rows: List<Row> {
    if are_rows_of(rows, job, labels) {
      are_job_rows(rows, quote, work) and has_everything_once(rows, quote, work)
    }
  } by {
    summary_has_job_rows(rows, job, labels, quote, work)
  }

  job.render(labels, hourly, ending: _ => "")
}
