// Compares what a band paid with what its time was worth.
import ./quote { Amount, Percent }
import ./stopwatch { Seconds }
import ./tally { Tally, seconds_in }

pub type Money = Decimal(2)
pub type HourlyRate = Amount where it > 0, "must be above 0"

const units_per_cent = 1_000_000
const seconds_per_hour = 3600

// What her time is worth. It's kept as a fee and a time, so that no verdict rests on rounding.
pub data Benchmark { fee: Amount, seconds: Seconds } where fee > 0 and seconds > 0

pub data TooLarge {}

// Says whether this is the benchmark to judge by, given the full-rate sentences' fee (in an
// Amount's units) and their time.
pub spec fn is_benchmark(
  chosen: Benchmark?,
  hourly: HourlyRate?,
  fee_units: Int,
  seconds: Int,
) -> Bool {
  if hourly is some(rate) {
    return chosen is some(own) and own.fee == rate and own.seconds == 3600
  }

  if fee_units <= 0 or seconds == 0 { return chosen is none }
  chosen is some(earned) and earned.fee.units == fee_units and earned.seconds == seconds
}

// Returns her own hourly rate if she gave one, or else what the full-rate sentences earned. Returns
// none if there are no such sentences, or they took no time.
pub fn benchmark(hourly: HourlyRate?, full_rate: Tally) -> Benchmark? {
  claim is_benchmark(result, hourly, full_rate.fee.units, seconds_in(full_rate))

  if hourly is some(fee) { return Benchmark { fee, seconds: seconds_per_hour } }
  seconds = full_rate.times.total()
  if full_rate.fee > 0 and seconds > 0 { Benchmark { fee: full_rate.fee, seconds } } else { none }
}

// Says whether a fee, in an Amount's units, is less per hour than the benchmark.
pub spec fn earns_less(fee_units: Int, seconds: Int, benchmark: Benchmark) -> Bool {
  fee_units * benchmark.seconds < benchmark.fee.units * seconds
}

pub spec fn is_underpaid(tally: Tally, benchmark: Benchmark?) -> Bool {
  benchmark is some(against) and earns_less(tally.fee.units, seconds_in(tally), against)
}

pub type Verdict = covered | underpaid

// Every verdict that she's shown is decided here. Returns none if there's nothing to judge, or
// nothing to judge it by.
pub fn verdict(tally: Tally, benchmark: Benchmark?) -> Verdict? {
  claim (result is none) == (benchmark is none or (tally.words == 0 and seconds_in(tally) == 0))
  claim (result == :underpaid) == is_underpaid(tally, benchmark)

  against = try benchmark
  if tally.is_empty() { return none }
  if against.missing(tally.fee, tally.times.total()) > 0 { :underpaid } else { :covered }
}

// Returns what the time was worth less the fee, in an Amount's units times the benchmark's seconds.
fn Benchmark.missing(self, fee: Amount, seconds: Seconds) -> i128 {
  i128(@fee.units) * seconds - i128(fee.units) * @seconds
}

fn divide_up(numerator: i128, denominator: i128) -> i128 {
  require numerator >= 0 and denominator > 0

  numerator / denominator + if numerator % denominator > 0 { 1 } else { 0 }
}

// Returns what would have to be added to the fee, which is 0 unless she was underpaid.
pub fn Benchmark.shortfall(self, fee: Amount, seconds: Seconds) -> Money {
  require fee >= 0
  claim if succeeds { (result > 0) == earns_less(fee.units, seconds, self) }

  // Asking for the shortfall leaves her neither underpaid nor overcharging by as much as a cent.
  claim if succeeds {
    result >= 0 and not earns_less(fee.units + result.units * 1_000_000, seconds, self)
  }

  claim if succeeds and result > 0 {
    earns_less(fee.units + (result.units - 1) * 1_000_000, seconds, self)
  }

  claim fails == earns_less(fee.units + Int.max_value() * 1_000_000, seconds, self)

  missing = @missing(fee, seconds)
  if missing <= 0 { return 0 }
  cents = divide_up(missing, i128(@seconds) * units_per_cent)
  Money.units(Int.of(cents) else fail TooLarge {})
}

// Says whether `percent` of the full price would have paid for the tally's time, and one less
// wouldn't. Both sides are 100 times too large, so that nothing is divided.
pub spec fn is_needed(percent: Int, tally: Tally, benchmark: Benchmark) -> Bool {
  not earns_less(percent * tally.full_price.units, 100 * seconds_in(tally), benchmark)
    and earns_less((percent - 1) * tally.full_price.units, 100 * seconds_in(tally), benchmark)
}

// Returns the least whole percentage of the full price that would have paid for the tally's time,
// or none if it has no words, and so no price.
pub fn Benchmark.break_even_percent(self, tally: Tally) -> i128? {
  claim (result is none) == (tally.full_price == 0)
  claim if result is some(needed) { is_needed(needed, tally, self) }

  // She's never told to ask for what an underpaid band already pays, or less.
  claim every paid: Percent {
    is_short = earns_less(tally.full_price.units * paid.units, 10_000 * seconds_in(tally), self)
    if result is some(needed) and is_short { needed * 100 > paid.units }
  }

  if tally.full_price == 0 { return none }
  divide_up(i128(@fee.units) * tally.times.total() * 100, i128(tally.full_price.units) * @seconds)
}

// Returns the time per word as a percentage of that at the full rate, or none if there's nothing to
// compare. It's rounded up, so an effort of 60% means that paying 60% was enough.
pub fn effort_percent(tally: Tally, full_rate: Tally) -> i128? {
  claim (result is none) == (tally.words == 0 or full_rate.words == 0 or seconds_in(full_rate) == 0)
  claim if result is some(effort) {
    at_full_pace = tally.words * seconds_in(full_rate)
    (effort - 1) * at_full_pace < 100 * seconds_in(tally) * full_rate.words <= effort * at_full_pace
  }

  if tally.words == 0 or full_rate.words == 0 or full_rate.times.total() == 0 { return none }
  divide_up(
    i128(tally.times.total()) * full_rate.words * 100,
    i128(full_rate.times.total()) * tally.words,
  )
}

// Returns none if the fee was earned in no time.
pub fn per_hour(fee: Amount, seconds: Seconds) -> Money? {
  if seconds == 0 { return none }
  cents = fee.units.mul_div(seconds_per_hour, seconds * units_per_cent, :half_up)
  Money.units(cents else panic("an hour has fewer seconds than a cent has units"))
}

pub fn to_cents(fee: Amount) -> Money {
  Money.from_decimal(fee, :half_up) else panic("Money has a wider range than Amount")
}
