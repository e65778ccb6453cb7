// Adds up the words, time and fee in each price band.
import ./ledger { Work }
import ./quote { Amount, Band, Quote, Words, quoted_words }
import ./stopwatch { Seconds }
import ./visits { Charge }

pub data Times { drafting: Seconds = 0, review: Seconds = 0, repair: Seconds = 0 }

pub fn Times.total(self) -> Seconds { @drafting + @review + @repair }

pub fn Times.add(edit self, charge: Charge) {
  match charge.stage {
    :drafting => @drafting += charge.seconds
    :review => @review += charge.seconds
    :repair => @repair += charge.seconds
  }
}

pub type Fee = Amount where it >= 0

// `full_price` is what the fee would have been with no discount.
pub data Tally { words: Words = 0, times: Times = Times {}, fee: Fee = 0, full_price: Fee = 0 }

// There's nothing to judge in a tally that has neither words nor time.
pub fn Tally.is_empty(self) -> Bool { @words == 0 and @times.total() == 0 }

pub spec fn seconds_in(tally: Tally) -> Int {
  tally.times.drafting + tally.times.review + tally.times.repair
}

// Which sentences to add up. Each is finished or unfinished as a whole.
pub type Progress = finished | unfinished

pub spec fn has_progress(work: Work, sentence: Int, progress: Progress) -> Bool {
  match progress {
    :finished => not work.unfinished.has(sentence)
    :unfinished => work.unfinished.has(sentence)
  }
}

// A band's words, fee and time are those of the sentences that were quoted in it and have this
// progress, and of no other.
spec fn counts_in(quote: Quote, work: Work, progress: Progress, band: Int, sentence: Int) -> Bool {
  quote.sentences.get(sentence) is some(quoted)
    and quoted.band == band
    and has_progress(work, sentence, progress)
}

pub spec fn band_words(quote: Quote, work: Work, progress: Progress, band: Int) -> Int {
  range_list(0, quote.sentences.size).sum(at => {
    if counts_in(quote, work, progress, band, at) { quoted_words(quote, at) } else { 0 }
  })
}

// In an Amount's units.
pub spec fn band_fee(quote: Quote, work: Work, progress: Progress, band: Int) -> Int {
  band_words(quote, work, progress, band) * quote.word_rate.units
    * (quote.bands.get(band)?.pays_percent.units else 0)
}

pub spec fn band_price(quote: Quote, work: Work, progress: Progress, band: Int) -> Int {
  band_words(quote, work, progress, band) * quote.word_rate.units * 10_000
}

pub spec fn band_seconds(quote: Quote, work: Work, progress: Progress, band: Int) -> Int {
  work.charges.sum(each => {
    if counts_in(quote, work, progress, band, each.sentence) { each.seconds } else { 0 }
  })
}

pub spec fn are_band_tallies(
  tallies: [Tally],
  quote: Quote,
  work: Work,
  progress: Progress,
) -> Bool {
  tallies.size == quote.bands.size and every band, tally in tallies {
    tally.words == band_words(quote, work, progress, band)
      and tally.fee.units == band_fee(quote, work, progress, band)
      and tally.full_price.units == band_price(quote, work, progress, band)
      and seconds_in(tally) == band_seconds(quote, work, progress, band)
  }
}

// The words and the time of all the sentences that have this progress, whatever their bands.
pub spec fn all_words(quote: Quote, work: Work, progress: Progress) -> Int {
  range_list(0, quote.sentences.size).sum(at => {
    if has_progress(work, at, progress) { quoted_words(quote, at) } else { 0 }
  })
}

pub spec fn all_seconds(work: Work, progress: Progress) -> Int {
  work.charges.sum(each => if has_progress(work, each.sentence, progress) {
    each.seconds
  } else {
    0
  })
}

// Each word and each second belongs to a sentence that's either finished or not.
pub proof fn progress_divides_job(quote: Quote, work: Work) {
  claim all_words(quote, work, :finished) + all_words(quote, work, :unfinished)
    == quote.sentences.sum(each => each.words)
  claim all_seconds(work, :finished) + all_seconds(work, :unfinished)
    == work.charges.sum(each => each.seconds)
  claim if work.unfinished.is_empty() {
    all_words(quote, work, :unfinished) == 0 and all_seconds(work, :unfinished) == 0
  }
}

fn progress_of(work: Work, sentence: Size) -> Progress {
  if work.unfinished.has(sentence) { :unfinished } else { :finished }
}

pub fn is_any_finished(quote: Quote, work: Work) -> Bool {
  for sentence in 0..quote.sentences.size {
    if not work.unfinished.has(sentence) { return true }
  }

  false
}

// Returns a tally for each of the quote's bands, in order, of the sentences that have this
// progress.
pub fn by_band(quote: Quote, work: Work, progress: Progress) -> List<Tally> {
  claim are_band_tallies(result, quote, work, progress)

  // None of their words or seconds is left out.
  claim result.sum(tally => tally.words) == all_words(quote, work, progress)
  claim result.sum(tally => seconds_in(tally)) == all_seconds(work, progress)

  var tallies = List.filled(quote.bands.size, Tally {})
  for at, sentence in quote.sentences {
    invariant every band, tally in tallies {
      seconds_in(tally) == 0
        and tally.words == range_list(0, at).sum(each => {
          if counts_in(quote, work, progress, band, each) { quoted_words(quote, each) } else { 0 }
        })
    }

    if progress_of(work, at) == progress { tallies[sentence.band].words += sentence.words }
  }

  for at, charge in work.charges {
    invariant every band, tally in tallies {
      tally.words == band_words(quote, work, progress, band)
        and seconds_in(tally) == work.charges[..at].sum(each => {
          if counts_in(quote, work, progress, band, each.sentence) { each.seconds } else { 0 }
        })
    }

    if progress_of(work, charge.sentence) == progress {
      tallies[quote.sentences[charge.sentence].band].times.add(charge)
    }
  }

  for band, edit tally in tallies {
    tally.fee = quote.fee(tally.words, quote.bands[band].pays_percent)
    tally.full_price = quote.fee(tally.words, 100)
  }

  tallies
}

pub fn combine(tallies: [Tally]) -> Tally {
  claim result.words == tallies.sum(each => each.words)
  claim result.fee.units == tallies.sum(each => each.fee.units)
  claim result.full_price.units == tallies.sum(each => each.full_price.units)
  claim seconds_in(result) == tallies.sum(each => seconds_in(each))

  Tally {
    words: tallies.sum(tally => tally.words),
    times: Times {
      drafting: tallies.sum(tally => tally.times.drafting),
      review: tallies.sum(tally => tally.times.review),
      repair: tallies.sum(tally => tally.times.repair),
    },
    fee: tallies.sum(tally => tally.fee),
    full_price: tallies.sum(tally => tally.full_price),
  }
}

// Adds up a figure over all the bands that pay exactly 100%.
pub spec fn at_full_rate(bands: [Band], figure: fn(Int) -> Int) -> Int {
  range_list(0, bands.size).sum(band => {
    if bands.get(band) is some(quoted) and quoted.pays_percent == 100 { figure(band) } else { 0 }
  })
}

// Combines the bands that have no discount, given a tally for each band.
pub fn full_rate(bands: [Band], tallies: [Tally]) -> Tally {
  require tallies.size == bands.size
  claim result.words == at_full_rate(bands, band => tallies[band].words)
  claim result.fee.units == at_full_rate(bands, band => tallies[band].fee.units)
  claim seconds_in(result) == at_full_rate(bands, band => seconds_in(tallies[band]))

  var undiscounted = List<Tally>()
  for at, band in bands {
    if band.is_full_rate() { undiscounted.push(tallies[at]) }
  }

  combine(undiscounted)
}
