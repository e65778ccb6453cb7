// Quotes for the other tests to share.
import ./quote { Quote }

// Returns a quote at 0.10 a word, with the bands "new" (100%) and "fuzzy" (50%). Its sentences have
// these words and bands, and their ids count from "1".
pub fn quote_of(sentences: [(Int, Str)]) -> Quote {
  var entries = List<Text>()
  for at, (words, band) in sentences {
    entries.push("\{\"id\":\"{at + 1}\",\"words\":{words},\"band\":\"{band}\"}")
  }

  bands = `[{"name":"new","pays_percent":100},{"name":"fuzzy","pays_percent":50}]`
  quote.parse(
    "\{\"currency\":\"EUR\",\"word_rate\":0.1,\"bands\":{bands},\"sentences\":[{entries.join(",")}]}"
  )
}
