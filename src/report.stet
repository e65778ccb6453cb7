// The report on one job.
import printf { replace_control_chars }
import ./caveats { Caveats }
import ./display { rate_text }
import ./findings
import ./ledger { Work }
import ./pay { Benchmark, HourlyRate, is_benchmark }
import ./quote { Quote }
import ./tables { Row }
import ./tally {
  Progress, Tally, all_seconds, all_words, are_band_tallies, at_full_rate, band_fee, band_seconds,
  band_words, seconds_in,
}

// Says whether this is the benchmark for a job: her own rate, or else what the finished
// sentences earned in all the bands that pay 100%.
spec fn is_job_benchmark(
  chosen: Benchmark?,
  quote: Quote,
  work: Work,
  hourly: HourlyRate?,
) -> Bool {
  is_benchmark(
    chosen,
    hourly,
    at_full_rate(quote.bands, band => band_fee(quote, work, :finished, band)),
    at_full_rate(quote.bands, band => band_seconds(quote, work, :finished, band)),
  )
}

// Says whether a tally has the words, fee and time of all the sentences that have this progress.
spec fn is_total(tally: Tally, quote: Quote, work: Work, progress: Progress) -> Bool {
  tally.words == all_words(quote, work, progress)
    and tally.fee.units
      == range_list(0, quote.bands.size).sum(band => band_fee(quote, work, progress, band))
    and seconds_in(tally) == all_seconds(work, progress)
}

// Says whether there's a row for each band, with its own finished sentences, and then one for them
// all. Those are judged. The two that follow, if any sentence is unfinished, are not.
spec fn are_job_rows(rows: [Row], quote: Quote, work: Work) -> Bool {
  bands = quote.bands.size
  rows.size == bands + (if work.unfinished.is_empty() { 1 } else { 3 })
    and every at, row in rows { row.is_judged == (at <= bands) }
    and every band in 0..bands {
      rows[band].name == quote.bands[band].name
        and rows[band].tally.words == band_words(quote, work, :finished, band)
        and rows[band].tally.fee.units == band_fee(quote, work, :finished, band)
        and seconds_in(rows[band].tally) == band_seconds(quote, work, :finished, band)
    }
    and is_total(rows[bands].tally, quote, work, :finished)
    and rows[rows.size - 1].name == "Whole job"
    and (work.unfinished.is_empty()
      or (rows[bands].name == "Finished"
        and rows[bands + 1].name == "Unfinished"
        and is_total(rows[bands + 1].tally, quote, work, :unfinished)))
}

// Says whether the bands' rows and any for unfinished sentences add up to all the quoted words and
// all her time, and the last row has all of those and the whole fee.
spec fn has_everything_once(rows: [Row], quote: Quote, work: Work) -> Bool {
  bands = quote.bands.size
  if rows.size <= bands { return false }

  rest = rows.get(bands + 1)?.tally else Tally {}
  whole = rows[rows.size - 1].tally
  whole.words == quote.sentences.sum(each => each.words)
    and seconds_in(whole) == work.charges.sum(charge => charge.seconds)
    and rows[..bands].sum(row => row.tally.words) + rest.words == whole.words
    and rows[..bands].sum(row => seconds_in(row.tally)) + seconds_in(rest) == seconds_in(whole)
    and rows[..bands].sum(row => row.tally.fee.units) + rest.fee.units == whole.fee.units
}

// Returns the rows that end both tables while any sentence is unfinished.
pub fn progress_rows(finished: Tally, unfinished: Tally, last_name: Str) -> List<Row> {
  [
    Row { name: "Finished", tally: finished },
    Row { name: "Unfinished", tally: unfinished, is_judged: false },
    Row { name: last_name, tally: tally.combine([finished, unfinished]), is_judged: false },
  ]
}

// `tallies` has each band's finished sentences.
fn job_rows(quote: Quote, work: Work, tallies: [Tally]) -> List<Row> {
  proved require are_band_tallies(tallies, quote, work, :finished)
  proved require tallies.sum(each => each.words) == all_words(quote, work, :finished)
  proved require tallies.sum(each => seconds_in(each)) == all_seconds(work, :finished)
  claim are_job_rows(result, quote, work)
  claim has_everything_once(result, quote, work)

  var rows = List<Row>()
  for at, band in quote.bands {
    invariant rows.size == at and every done, row in rows {
      row.is_judged and row.name == quote.bands[done].name and row.tally == tallies[done]
    }

    rows.push(Row { name: band.name, pays: band.pays_percent, tally: tallies[at] })
  }

  proof tally.progress_divides_job(quote, work)
  finished = tally.combine(tallies)
  prove is_total(finished, quote, work, :finished)
  if work.unfinished.is_empty() { return rows + [Row { name: "Whole job", tally: finished }] }

  unfinished = tally.combine(tally.by_band(quote, work, :unfinished))
  prove is_total(unfinished, quote, work, :unfinished)
  rows + progress_rows(finished, unfinished, "Whole job")
}

pub fn is_any_finished(quote: Quote, work: Work) -> Bool {
  for sentence in 0..quote.sentences.size {
    if not work.unfinished.has(sentence) { return true }
  }

  false
}

pub fn render(quote: Quote, work: Work, hourly: HourlyRate?) -> Text {
  // The verdicts and the findings are about this job's own figures, and use the same benchmark.
  claim before tables.pay_table(judged, against) {
    are_job_rows(judged, quote, work)
      and has_everything_once(judged, quote, work)
      and is_job_benchmark(against, quote, work, hourly)
  }

  // The time table has the same rows, and measures effort against finished full-rate sentences.
  claim before tables.time_table(shown, pace) {
    are_job_rows(shown, quote, work)
      and has_everything_once(shown, quote, work)
      and pace.words == at_full_rate(quote.bands, band => band_words(quote, work, :finished, band))
      and seconds_in(pace)
        == at_full_rate(quote.bands, band => band_seconds(quote, work, :finished, band))
  }

  // She's never told that no band is underpaid when there was nothing to judge.
  claim before findings.findings_text(judged, _, _, _) {
    any sentence in 0..quote.sentences.size { not work.unfinished.has(sentence) }
      and any each in judged { each.words > 0 or seconds_in(each) > 0 }
  }

  claim before findings.find_underpaid(judged, against) {
    are_band_tallies(judged, quote, work, :finished)
      and is_job_benchmark(against, quote, work, hourly)
  }

  tallies = tally.by_band(quote, work, :finished)
  full_rate = tally.full_rate(quote.bands, tallies)
  benchmark = pay.benchmark(hourly, full_rate)
  rows = job_rows(quote, work, tallies)
  var caveats = Caveats {}
  caveats.add(work)

  rate = "{rate_text(quote.word_rate)} {replace_control_chars(quote.currency)}"
  sections: List<Text> = [
    tables.time_heading + tables.time_table(rows, full_rate),
    "Pay (the full rate is {rate} a word)\n" + tables.pay_table(rows, benchmark),
    findings.conclusion(
      tallies,
      benchmark,
      is_own_rate: hourly is not none,
      has_finished: is_any_finished(quote, work),
      describe: finding => finding.sentence(quote.bands),
    ),
    caveats.notes(),
  ]
  sections.filter(section => not section.is_empty()).join("\n")
}
