// The agency's quote: the word rate, the price bands, and the band that each sentence is in.
import json { Json }

pub type Words = Int where it >= 0
pub type Percent = Decimal(2)
pub type Rate = Decimal(4)

// A rate times a percentage has eight decimal places, so a fee of this type is never rounded.
pub type Amount = Decimal(8)

type WordRate = Rate where it > 0, "must be above 0"
type Share = Percent where 0 <= it <= 100, "must be from 0 to 100"
type Name = Text where not it.is_empty(), "can't be empty"

pub data Band { name: Name, pays_percent: Share }

// `band` is a position in the quote's bands.
pub data Sentence { id: Text, words: Words, band: Size }

// Nothing can change a quote once it has been read, so a sentence can't move to another band.
pub type Quote {
  pub readonly currency: Text,
  pub readonly word_rate: WordRate,
  pub readonly bands: List<Band>,
  pub readonly sentences: List<Sentence>,
}
  claim every sentence in @sentences { sentence.band < @bands.size }
  claim every at, sentence in @sentences {
    every earlier in 0..at { @sentences[earlier].id != sentence.id }
  }

// `sentence` is a position in the quote. One that's out of range has no words.
pub spec fn quoted_words(quote: Quote, sentence: Int) -> Int {
  quote.sentences.get(sentence)?.words else 0
}

pub data InvalidQuote { reason: Text }

data QuoteFile {
  currency: Text,
  word_rate: WordRate,
  bands: List<Band>,
  sentences: List<SentenceEntry>,
}

data SentenceEntry { id: Name, words: Words, band: Text }

QuoteFile is Json

// Returns none if the fee is too large for an Amount.
fn price(word_rate: Rate, words: Int, percent: Percent) -> Amount? {
  per_word = try word_rate.units.checked_mul(percent.units)
  Amount.units(try per_word.checked_mul(words))
}

// The fee for some of this quote's words, at a percentage of the word rate that's at most 100.
pub fn Quote.fee(self, words: Words, percent: Percent) -> Amount {
  claim result.units == words * @word_rate.units * percent.units

  price(@word_rate, words, percent) else panic("`parse` checked the whole job's full price")
}

pub fn Band.is_full_rate(self) -> Bool { @pays_percent == 100 }

spec fn has_repeat(names: [Text]) -> Bool {
  any at, name in names {
    any earlier in 0..at { names[earlier] == name }
  }
}

// Returns each name's position, and fails if one is repeated.
fn positions(names: [Text], kind: Str) -> Map<Text, Size> {
  claim fails == has_repeat(names)
  claim if succeeds {
    every name, at in result { at < names.size and names[at] == name }
  }

  claim if succeeds {
    every at, name in names { result.get(name) == at }
  }

  var found = Map<Text, Size>()
  for at, name in names {
    invariant every seen, earlier in found { earlier < at and names[earlier] == seen }

    if found.has(name) {
      fail InvalidQuote { reason: "{kind} \"{name}\" is listed twice" }
    }

    found[name] = at
  }

  found
}

// The full price is counted in an Amount's units, and for at least one word.
spec fn has_price_that_fits(file: QuoteFile) -> Bool {
  max(file.sentences.sum(entry => entry.words), 1) * file.word_rate.units * 10_000
    <= Int.max_value()
}

// Every later total of words or fees is at most the whole job's, so this rules out their overflow.
fn has_usable_totals(file: QuoteFile) -> Bool {
  claim result == has_price_that_fits(file)

  var words = 0
  for entry in file.sentences { words = words.checked_add(entry.words) else return false }
  price(file.word_rate, max(words, 1), 100) is not none
}

spec fn makes_sense(file: QuoteFile) -> Bool {
  has_price_that_fits(file)
    and not has_repeat(file.sentences.map(entry => Text(entry.id)))
    and not has_repeat(file.bands.map(band => Text(band.name)))
    and every entry in file.sentences {
      any band in file.bands { band.name == entry.band }
    }
}

// Says whether a quote has the file's prices, and its sentences in the bands that it names.
spec fn agrees_with(quote: Quote, file: QuoteFile) -> Bool {
  quote.word_rate == file.word_rate
    and quote.bands == file.bands
    and quote.sentences.size == file.sentences.size
    and every at, sentence in quote.sentences {
      sentence.id == file.sentences[at].id
        and sentence.words == file.sentences[at].words
        and quote.bands[sentence.band].name == file.sentences[at].band
    }
}

fn checked(take file: QuoteFile) -> Quote {
  claim succeeds == makes_sense(old file)
  claim if succeeds { agrees_with(result, old file) }

  if not has_usable_totals(file) {
    fail InvalidQuote { reason: "the job's price is too large to work with" }
  }

  _ = positions(file.sentences.map(entry => Text(entry.id)), "sentence")
  bands = positions(file.bands.map(band => Text(band.name)), "band")
  var sentences = List<Sentence>()
  for entry in file.sentences {
    band = bands.get(entry.band) else fail InvalidQuote {
      reason: "sentence \"{entry.id}\" is in band \"{entry.band}\", which isn't listed",
    }

    sentences.push(Sentence { id: entry.id, words: entry.words, band })
  }

  Quote { currency: file.currency, word_rate: file.word_rate, bands: file.bands, sentences }
}

pub fn parse(source: [u8]) -> Quote {
  file = json.decode_strict<QuoteFile>(source) catch e { fail InvalidQuote { reason: "{e}" } }
  checked(file)
}
