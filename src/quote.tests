const sample = `
  {
    "currency": "EUR",
    "word_rate": 0.125,
    "bands": [{"name": "new", "pays_percent": 100}, {"name": "fuzzy", "pays_percent": 33.33}],
    "sentences": [{"id": "1", "words": 7, "band": "fuzzy"}, {"id": "2", "words": 0, "band": "new"}]
  }
  `

// Returns why the sample is refused once `from` has been replaced by `to`.
fn refusal(from: Str, to: Str) -> Text {
  _ = parse(sample.replace(from, to)) catch e { return e.reason }
  "accepted"
}

test "each sentence is in the band that it names" {
  expect parse(sample).sentences
    == [Sentence { id: "1", words: 7, band: 1 }, Sentence { id: "2", words: 0, band: 0 }]
}

test "a fee isn't rounded" { expect parse(sample).fee(7, 33.33) == 0.2916375 }

test "names have to be distinct and known" {
  expect refusal(`"id": "2"`, `"id": "1"`) == `sentence "1" is listed twice`
  expect refusal(`"name": "fuzzy"`, `"name": "new"`) == `band "new" is listed twice`
  expect refusal(`"band": "new"`, `"band": "old"`)
    == `sentence "2" is in band "old", which isn't listed`
}

test "numbers have to be in range" {
  expect refusal("0.125", "0") == `"word_rate": must be above 0`
  expect refusal("33.33", "100.01") == `"bands[1].pays_percent": must be from 0 to 100`
  expect refusal(`"words": 7`, `"words": -7`) == `"sentences[0].words": must be at least 0`
  expect refusal(`"words": 0`, "\"words\": {each(Int.max_value(), 1 << 50)}")
    == "the job's price is too large to work with"
}

test "a rate or a percentage with too many places is refused, and not rounded" {
  expect refusal("0.125", "0.12501") == `"word_rate": must have at most 4 digits after the point`
  expect refusal("33.33", "99.999")
    == `"bands[1].pays_percent": must have at most 2 digits after the point`
}

test "a percentage can't be negative, or a name empty" {
  expect refusal("33.33", "-0.01") == `"bands[1].pays_percent": must be from 0 to 100`
  expect refusal(`"id": "2"`, `"id": ""`) == `"sentences[1].id": can't be empty`
  expect refusal(`"name": "new"`, `"name": ""`) == `"bands[0].name": can't be empty`
}

test "an unknown field is refused, even if none is missing" {
  expect refusal(`"words": 7`, `"words": 7, "discount": 5`)
    == `"sentences[0]": line 5: the name at column 41 isn't allowed here`
}

test "a misspelled field is refused" { expect refusal("currency", "curency").contains("curency") }
