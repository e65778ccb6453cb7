// Adds up the words, time and fee in each price band.
import ./quote { Amount, Quote, Words }
import ./stopwatch { Seconds }
import ./visits { Charge }

pub data Times { drafting: Seconds = 0, review: Seconds = 0, repair: Seconds = 0 }

pub fn Times.total(self) -> Seconds { @drafting + @review + @repair }

pub fn Times.add(edit self, charge: Charge) {
  match charge.stage {
    :drafting => @drafting += charge.seconds
    :review => @review += charge.seconds
    :repair => @repair += charge.seconds
  }
}

pub type Fee = Amount where it >= 0

pub data Tally { words: Words = 0, times: Times = Times {}, fee: Fee = 0 }

pub spec fn seconds_in(tally: Tally) -> Int {
  tally.times.drafting + tally.times.review + tally.times.repair
}

spec fn is_quoted_in(quote: Quote, sentence: Int, band: Int) -> Bool {
  quote.sentences.get(sentence) is some(quoted) and quoted.band == band
}

// A band's words, fee and time are those of the sentences that were quoted in it, and of no other.
pub spec fn band_words(quote: Quote, band: Int) -> Int {
  quote.sentences.sum(each => if each.band == band { each.words } else { 0 })
}

// In an Amount's units.
pub spec fn band_fee(quote: Quote, band: Int) -> Int {
  band_words(quote, band) * quote.word_rate.units
    * (quote.bands.get(band)?.pays_percent.units else 0)
}

pub spec fn band_seconds(quote: Quote, charges: [Charge], band: Int) -> Int {
  charges.sum(each => if is_quoted_in(quote, each.sentence, band) { each.seconds } else { 0 })
}

pub spec fn are_band_tallies(tallies: [Tally], quote: Quote, charges: [Charge]) -> Bool {
  tallies.size == quote.bands.size and every band, tally in tallies {
    tally.words == band_words(quote, band)
      and tally.fee.units == band_fee(quote, band)
      and seconds_in(tally) == band_seconds(quote, charges, band)
  }
}

// Returns a tally for each of the quote's bands, in order.
pub fn by_band(quote: Quote, charges: [Charge]) -> List<Tally> {
  claim are_band_tallies(result, quote, charges)

  // No word and no second is left out.
  claim result.sum(tally => tally.words) == quote.sentences.sum(each => each.words)
  claim result.sum(tally => seconds_in(tally)) == charges.sum(each => each.seconds)

  var tallies = List.filled(quote.bands.size, Tally {})
  for sentence in quote.sentences { tallies[sentence.band].words += sentence.words }
  for charge in charges {
    tallies[quote.sentences[charge.sentence].band].times.add(charge)
  }

  for band, edit tally in tallies {
    tally.fee = quote.fee(tally.words, quote.bands[band].pays_percent)
  }

  tallies
}

pub fn combine(tallies: [Tally]) -> Tally {
  claim result.words == tallies.sum(each => each.words)
  claim result.fee.units == tallies.sum(each => each.fee.units)
  claim seconds_in(result) == tallies.sum(each => seconds_in(each))

  Tally {
    words: tallies.sum(tally => tally.words),
    times: Times {
      drafting: tallies.sum(tally => tally.times.drafting),
      review: tallies.sum(tally => tally.times.review),
      repair: tallies.sum(tally => tally.times.repair),
    },
    fee: tallies.sum(tally => tally.fee),
  }
}

// Adds up a figure over all the bands that pay exactly 100%.
pub spec fn at_full_rate(quote: Quote, figure: fn(Int) -> Int) -> Int {
  range_list(0, quote.bands.size).sum(band => {
    if quote.bands.get(band) is some(quoted) and quoted.pays_percent == 100 {
      figure(band)
    } else {
      0
    }
  })
}

// Combines the bands that have no discount, given all the tallies from `by_band`.
pub fn full_rate(quote: Quote, tallies: [Tally]) -> Tally {
  require tallies.size == quote.bands.size
  claim result.words == at_full_rate(quote, band => tallies[band].words)
  claim result.fee.units == at_full_rate(quote, band => tallies[band].fee.units)
  claim seconds_in(result) == at_full_rate(quote, band => seconds_in(tallies[band]))

  var undiscounted = List<Tally>()
  for at, band in quote.bands {
    if band.is_full_rate() { undiscounted.push(tallies[at]) }
  }

  combine(undiscounted)
}
