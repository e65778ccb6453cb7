// How closely a suggestion matches. No figure depends on it, so the log may give it to any number
// of decimal places, and it's rounded as it's read.
import json { Json }
import ./quote { Percent }

pub data Similarity { percent: Percent } where percent >= 0

type Written = bare(json.Number) | quoted(Text)

pub Written is Json { tag = :untagged }

type Logged = Written
  where json.Number.of(it.source()) is not none, "must be a number",
    not is_negative(it.source()), "can't be negative",
    nearest_hundredth(it.source()) is not none, "is out of range"

pub Similarity is StandIn {
  fn stand_in(self) -> Logged { :quoted(@percent.text()) }

  fn from_stand_in(take logged: Logged) -> Similarity? {
    Similarity { percent: try nearest_hundredth(logged.source()) }
  }
}

fn Written.source(self) -> Str {
  match self {
    :bare(number) => number.source
    :quoted(text) => text
  }
}

fn is_zero(number: Str) -> Bool {
  not number.lower_ascii().cut('e').0.bytes.any(byte => byte is '1'..='9')
}

fn is_negative(number: Str) -> Bool { number.starts_with("-") and not is_zero(number) }

// Rounds a JSON number that isn't negative, and goes up at a tie. Returns none if it's too large.
// It works on the digits, since a float would round a long number twice.
fn nearest_hundredth(number: Str) -> Percent? {
  if is_zero(number) { return 0 }

  lowered = number.lower_ascii()
  (mantissa, exponent) = lowered.cut('e')
  power = (exponent else "0").to_int() else return if lowered.contains("e-") { 0 } else { none }
  digits = mantissa.replace(".", "")

  // The number, counted in hundredths, has this many digits before its point.
  kept = try power.checked_add(mantissa.cut('.').0.size + 2)
  var hundredths = 0
  for at in 0..kept {
    hundredths = try (try hundredths.checked_mul(10)).checked_add(digit_at(digits, at))
  }

  Percent.units(try hundredths.checked_add(if digit_at(digits, kept) >= 5 { 1 } else { 0 }))
}

// There are zeros before and after the digits that are written.
fn digit_at(digits: Str, at: Int) -> Int { digits.get(at)?.to_digit(10) else 0 }
