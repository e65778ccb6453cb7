import ./fixtures { quote_file, quote_of, work_of }
import ./quote

fn job() -> Quote { quote_of([(10, "new"), (30, "fuzzy"), (10, "fuzzy")]) }

// Replays a log, and takes every sentence to be finished.
fn tallies(log: Str, priced: Quote = job()) -> List<Tally> {
  by_band(priced, Work { ..work_of(priced, log), unfinished: Set() }, :finished)
}

test "a merge across bands leaves each sentence in its own" {
  found = tallies("0 merge 1 2 m, 0 visit m, 80 confirm m, 80 copy m 3, 80 visit 3, 85 edit 3")
  expect found == [
    Tally { words: 10, times: Times { drafting: 20 }, fee: 1, full_price: 1 },
    Tally { words: 40, times: Times { drafting: 60, repair: 5 }, fee: 2, full_price: 4 },
  ]
  expect combine(found)
    == Tally { words: 50, times: Times { drafting: 80, repair: 5 }, fee: 3, full_price: 5 }
  expect full_rate(job().bands, found) == found[0]
}

test "a perfect suggestion doesn't move a new sentence to a cheaper band" {
  expect tallies("0 visit 1, 1 suggest 1, 9 confirm 1") == tallies("0 visit 1, 9 confirm 1")
}

test "every band that pays 100% is pooled as the full rate, and no other" {
  bands = quote_file(
    [("new", 100), ("near", 99.99), ("low", 100), ("free", 0)],
    [(10, "new"), (7, "near"), (30, "low"), (5, "free")],
  )
  pooled = quote.parse(bands)
  log = "0 visit 1, 50 visit 2, 59 visit 3, 149 confirm 3, 149 visit 3, 160 visit 4, 163 leave"
  expect full_rate(pooled.bands, tallies(log, pooled))
    == Tally { words: 40, times: Times { drafting: 140, review: 11 }, fee: 4, full_price: 4 }
}
