import ./fixtures { folder_of, quote_file, usual_bands }
import ./quote { Percent }

const quoted = quote_file(usual_bands, [(10, "new"), (20, "fuzzy")])
const log = "5 suggest 1, 10 visit 1, 20 confirm 1"

// Checks the job above, and then another one.
fn check_with(source: Str, shorthand: Str) {
  check([folder_of("a", quoted, log), folder_of("b", source, shorthand)])
}

test "currencies are compared exactly" {
  expect check_with(quoted.replace("EUR", "eur"), "") fails Clash {
    reason: "a is in EUR, but b is in eur",
  }
}

test "a job is the same whatever its prices, its bands and the rest of its log" {
  repriced = quote_file([("exact", 10)], [(10, "exact"), (20, "exact")], rate: 0.2)
  expect check_with(each(quoted, repriced), each(log, "5 leave")) fails Clash {
    reason: "a and b are the same job",
  }
}

test "a job with another id, word count or order of sentences is another job" {
  other = each(
    quoted.replace(`"id":"2"`, `"id":"3"`),
    quoted.replace(`"words":20`, `"words":21`),
    quote_file([("new", 100)], [(10, "new")]),
    quote_file([("new", 100)], [(20, "new"), (10, "new")])
      .replace(`"1","words":20`, `"2","words":20`)
      .replace(`"2","words":10`, `"1","words":10`),
  )
  expect check_with(other, log) succeeds
}

test "a job whose log starts at another instant, or hasn't started, is another job" {
  expect check_with(quoted, each("10 visit 1, 20 confirm 1", "")) succeeds

  first = folder_of("a", quoted, log)
  later = Folder { ..first, events: [Event { at: first.events[0].at + 1us, action: :leave }] }
  expect check([first, later]) succeeds
}

test "two jobs with the same quote and empty logs are the same job" {
  expect check([
    folder_of("a", quoted, ""),
    folder_of("b", quoted, log),
    folder_of("c", quoted, ""),
  ]) fails Clash { reason: "a and c are the same job" }
}

test "the total price has the limit that one job's has, before any discount" {
  most = 922_337_203_685
  bands: List<(Str, Percent)> = [("free", 0)]
  expect quote.parse(quote_file(bands, [(most, "free")])) succeeds
  expect quote.parse(quote_file(bands, [(most + 1, "free")])) fails quote.InvalidQuote { .. }

  expect check_with(quote_file(bands, [(most - 30, "free")]), "") succeeds
  expect check_with(quote_file(bands, [(most - 29, "free")]), "") fails Clash {
    reason: "the jobs' total price is too large to work with",
  }
}
