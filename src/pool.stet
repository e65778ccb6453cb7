// Adds up the price bands of several jobs.
import ./ledger { Work }
import ./pay { HourlyRate, Verdict }
import ./quote { Band, Quote }
import ./tally {
  Progress, Tally, all_seconds, all_words, band_fee, band_price, band_seconds, band_words,
  seconds_in,
}

// `folder` is as she typed it.
pub data Job { folder: Text, quote: Quote, work: Work }

pub fn Job.by_band(self, progress: Progress) -> List<Tally> {
  tally.by_band(@quote, @work, progress)
}

// What the claims about a pooled band cover. Money is in an Amount's units.
type Figure = words | seconds | fee | full_price

spec fn figure_in(tally: Tally?, figure: Figure) -> Int {
  found = tally else return 0
  match figure {
    :words => found.words
    :seconds => seconds_in(found)
    :fee => found.fee.units
    :full_price => found.full_price.units
  }
}

spec fn band_figure(job: Job, progress: Progress, band: Int, figure: Figure) -> Int {
  match figure {
    :words => band_words(job.quote, job.work, progress, band)
    :seconds => band_seconds(job.quote, job.work, progress, band)
    :fee => band_fee(job.quote, job.work, progress, band)
    :full_price => band_price(job.quote, job.work, progress, band)
  }
}

// Returns the figure for the position where a quote lists this band, or 0 if it doesn't.
spec fn in_band(bands: [Band], band: Band, figure_at: fn(Int) -> Int) -> Int {
  range_list(0, bands.size).sum(at => if bands.get(at) == band { figure_at(at) } else { 0 })
}

// Says whether a tally has all the jobs' sentences that were quoted in this band and have this
// progress, each at its own job's word rate.
pub spec fn is_pooled(tally: Tally?, band: Band, jobs: [Job], progress: Progress) -> Bool {
  every figure: Figure {
    figure_in(tally, figure) == jobs.sum(job => {
      in_band(job.quote.bands, band, at => band_figure(job, progress, at, figure))
    })
  }
}

pub spec fn is_listed(band: Band, jobs: [Job]) -> Bool {
  any job in jobs { job.quote.bands.has(band) }
}

// Adds one job's tallies to those of the same bands.
fn add(edit pooled: Map<Band, Tally>, bands: [Band], tallies: [Tally]) {
  require tallies.size == bands.size
  claim every band: Band {
    pooled.has(band) == ((old pooled).has(band) or bands.has(band))
  }

  claim every band: Band, figure: Figure {
    added = in_band(bands, band, at => figure_in(tallies.get(at), figure))
    figure_in(pooled.get(band), figure) == figure_in((old pooled).get(band), figure) + added
  }

  claim pooled.values().sum(each => each.words)
    == (old pooled).values().sum(each => each.words) + tallies.sum(each => each.words)
  claim pooled.values().sum(each => seconds_in(each))
    == (old pooled).values().sum(each => seconds_in(each)) + tallies.sum(each => seconds_in(each))

  for done, band in bands {
    invariant every each: Band {
      pooled.has(each) == ((old pooled).has(each) or bands[..done].has(each))
    }

    invariant every each: Band, figure: Figure {
      added = in_band(bands[..done], each, at => figure_in(tallies.get(at), figure))
      figure_in(pooled.get(each), figure) == figure_in((old pooled).get(each), figure) + added
    }

    sum = tally.combine([pooled.get(band) else Tally {}, tallies[done]])
    prove every figure: Figure {
      figure_in(sum, figure)
        == figure_in(pooled.get(band), figure) + figure_in(tallies[done], figure)
    }

    pooled[band] = sum
  }
}

// Returns a tally of the sentences that have this progress, for each band in order of first
// listing. Two jobs' bands are the same if they have the same name and percentage.
pub fn by_band(jobs: [Job], progress: Progress) -> Map<Band, Tally> {
  claim every band: Band { result.has(band) == is_listed(band, jobs) }
  claim every band, each in result { is_pooled(each, band, jobs, progress) }

  // None of their words or seconds is left out.
  claim result.values().sum(each => each.words)
    == jobs.sum(job => all_words(job.quote, job.work, progress))
  claim result.values().sum(each => seconds_in(each))
    == jobs.sum(job => all_seconds(job.work, progress))

  var pooled = Map<Band, Tally>()
  for at, job in jobs {
    invariant every band: Band { pooled.has(band) == is_listed(band, jobs[..at]) }
    invariant every band: Band { is_pooled(pooled.get(band), band, jobs[..at], progress) }

    add(edit pooled, job.quote.bands, job.by_band(progress))
  }

  pooled
}

// Judges each job alone, against her own rate or else its own full-rate sentences. Returns the
// verdicts that each band gets, and leaves out a band that gets none.
pub fn verdicts(jobs: [Job], hourly: HourlyRate?) -> Map<Band, List<Verdict>> {
  var found = Map<Band, List<Verdict>>()
  for job in jobs {
    tallies = job.by_band(:finished)
    benchmark = pay.benchmark(hourly, tally.full_rate(job.quote.bands, tallies))
    for at, band in job.quote.bands {
      verdict = pay.verdict(tallies[at], benchmark) else continue
      found.get_or_insert(band, []).push(verdict)
    }
  }

  found
}
