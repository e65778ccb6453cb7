// Adds up the words, time and fee in each price band.
import ./quote { Amount, Quote, Words }
import ./stopwatch { Seconds }
import ./visits { Charge }

pub data Times { drafting: Seconds = 0, review: Seconds = 0, repair: Seconds = 0 }

pub fn Times.total(self) -> Seconds { @drafting + @review + @repair }

pub fn Times.add(edit self, charge: Charge) {
  match charge.stage {
    :drafting => @drafting += charge.seconds
    :review => @review += charge.seconds
    :repair => @repair += charge.seconds
  }
}

pub data Tally { words: Words = 0, times: Times = Times {}, fee: Amount = 0 }

spec fn is_quoted_in(quote: Quote, sentence: Int, band: Int) -> Bool {
  quote.sentences.get(sentence) is some(quoted) and quoted.band == band
}

// Returns a tally for each of the quote's bands, in order.
pub fn by_band(quote: Quote, charges: [Charge]) -> List<Tally> {
  claim result.size == quote.bands.size

  // A sentence's words, fee and time all count in the band that it was quoted in, and in no other.
  claim every band, tally in result {
    tally.words == quote.sentences.sum(each => if each.band == band { each.words } else { 0 })
  }

  claim every band, tally in result {
    tally.fee.units == tally.words * quote.word_rate.units * quote.bands[band].pays_percent.units
  }

  claim every band, tally in result {
    tally.times.drafting + tally.times.review + tally.times.repair == charges.sum(each => {
      if is_quoted_in(quote, each.sentence, band) { each.seconds } else { 0 }
    })
  }

  // No word and no second is left out.
  claim result.sum(tally => tally.words) == quote.sentences.sum(each => each.words)
  claim result.sum(tally => tally.times.drafting + tally.times.review + tally.times.repair)
    == charges.sum(each => each.seconds)

  var tallies = List.filled(quote.bands.size, Tally {})
  for sentence in quote.sentences { tallies[sentence.band].words += sentence.words }
  for charge in charges {
    tallies[quote.sentences[charge.sentence].band].times.add(charge)
  }

  for band, edit tally in tallies {
    tally.fee = quote.fee(tally.words, quote.bands[band].pays_percent)
  }

  tallies
}

pub fn combine(tallies: [Tally]) -> Tally {
  Tally {
    words: tallies.sum(tally => tally.words),
    times: Times {
      drafting: tallies.sum(tally => tally.times.drafting),
      review: tallies.sum(tally => tally.times.review),
      repair: tallies.sum(tally => tally.times.repair),
    },
    fee: tallies.sum(tally => tally.fee),
  }
}

// Combines the bands that have no discount, given all the tallies from `by_band`.
pub fn full_rate(quote: Quote, tallies: [Tally]) -> Tally {
  var undiscounted = List<Tally>()
  for at, band in quote.bands {
    if band.is_full_rate() { undiscounted.push(tallies[at]) }
  }

  combine(undiscounted)
}
