import ./tally { Times }

// 100 words in 20 minutes at 0.10 a word, which is 30.00 an hour.
const new_words = Tally { words: 100, times: Times { drafting: 900, review: 300 }, fee: 10 }
const thirty_an_hour = Benchmark { fee: 10, seconds: 1200 }

test "her own rate comes before the full-rate pace" {
  expect benchmark(45, new_words) == Benchmark { fee: 45, seconds: 3600 }
  expect benchmark(none, new_words) == thirty_an_hour
  expect benchmark(none, Tally { words: 100, fee: 10 }) is none
  expect benchmark(none, Tally { times: Times { drafting: 5 } }) is none
}

test "a fee that ties with the benchmark has no shortfall, and a second more has one" {
  expect thirty_an_hour.shortfall(5, 600) == 0
  expect thirty_an_hour.shortfall(5, 601) == 0.01
  expect thirty_an_hour.shortfall(5, 900) == 2.5
  expect thirty_an_hour.shortfall(0, 0) == 0
}

test "a shortfall that can't be held is refused" {
  expect Benchmark { fee: 90_000_000_000, seconds: 1 }.shortfall(0, 1 << 30) fails TooLarge {}
}

test "effort and the break-even percentage are rounded up" {
  (seconds, percent) = each((600, 50), (601, 51), (1500, 125), (0, 0))
  fuzzy = Tally { words: 100, times: Times { repair: seconds }, fee: 5, full_price: 10 }
  expect effort_percent(fuzzy, new_words) == i128(percent)
  expect thirty_an_hour.break_even_percent(fuzzy) == i128(percent)
}

test "there's no ratio without words or time" {
  expect effort_percent(Tally {}, new_words) is none and effort_percent(new_words, Tally {}) is none
  expect thirty_an_hour.break_even_percent(Tally {}) is none
  expect per_hour(10, 0) is none and per_hour(10, 1200) == 30
}

test "half a cent is printed as a whole one" {
  expect to_cents(0.125) == 0.13 and to_cents(0.12499999) == 0.12
  expect per_hour(0.125, 3600) == 0.13
}
