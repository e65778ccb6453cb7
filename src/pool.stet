// Adds up the price bands of several jobs.
import ./ledger { Work }
import ./pay { HourlyRate, Verdict }
import ./quote { Band, Quote }
import ./tally { Progress, Tally }

// `folder` is as she typed it.
pub data Job { folder: Text, quote: Quote, work: Work }

pub fn Job.by_band(self, progress: Progress) -> List<Tally> {
  tally.by_band(@quote, @work, progress)
}

// Returns a tally of the sentences that have this progress, for each band in order of first
// listing. Two jobs' bands are the same if they have the same name and percentage.
pub fn by_band(jobs: [Job], progress: Progress) -> Map<Band, Tally> {
  var pooled = Map<Band, Tally>()
  for job in jobs {
    tallies = job.by_band(progress)
    for at, band in job.quote.bands {
      edit so_far = pooled.get_or_insert(band, Tally {})
      so_far = tally.combine([so_far, tallies[at]])
    }
  }

  pooled
}

// Judges each job alone, against her own rate or else its own full-rate sentences. Returns the
// verdicts that each band gets, and leaves out a band that gets none.
pub fn verdicts(jobs: [Job], hourly: HourlyRate?) -> Map<Band, List<Verdict>> {
  var found = Map<Band, List<Verdict>>()
  for job in jobs {
    tallies = job.by_band(:finished)
    benchmark = pay.benchmark(hourly, tally.full_rate(job.quote.bands, tallies))
    for at, band in job.quote.bands {
      verdict = pay.verdict(tallies[at], benchmark) else continue
      found.get_or_insert(band, []).push(verdict)
    }
  }

  found
}
