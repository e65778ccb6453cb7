// What a report concludes below its tables: which bands are underpaid, and what they needed.
import printf { replace_control_chars }
import ./display { percent_text }
import ./pay { Benchmark, is_needed, is_underpaid }
import ./quote { Band }
import ./tally { Tally }

// What an underpaid band should have paid, as a percentage. It's none if the band has no words.
pub data Finding { band: Size, needed: i128? }

// Returns a finding for each band that's underpaid, given a tally for each band.
fn find_underpaid(tallies: [Tally], benchmark: Benchmark) -> List<Finding> {
  claim result.map(finding => Int(finding.band))
    == range_list(0, tallies.size).filter(band => is_underpaid(tallies[band], benchmark))

  claim every finding in result {
    finding.band < tallies.size and match finding.needed {
      some(needed) => is_needed(needed, tallies[finding.band], benchmark)
      none => tallies[finding.band].full_price == 0
    }
  }

  var found = List<Finding>()
  for band, tally in tallies {
    if pay.verdict(tally, benchmark) == :underpaid {
      found.push(Finding { band, needed: benchmark.break_even_percent(tally) })
    }
  }

  found
}

pub fn Finding.sentence(self, bands: [Band]) -> Text {
  band = bands[@band]
  name = replace_control_chars(band.name)
  needed = @needed else return "{name} took time, and has no words to pay for it."
  "{name} pays {percent_text(band.pays_percent)} of the word rate, and needed {needed}%."
}

fn findings_text(
  tallies: [Tally],
  benchmark: Benchmark,
  is_own_rate: Bool,
  describe: fn(Finding) -> Text,
) -> Text {
  hourly = pay.per_hour(benchmark.fee, benchmark.seconds) else panic("a benchmark takes time")
  source = if is_own_rate { "your own rate" } else { "what the full-rate sentences earned" }
  heading = "Against {hourly.text().with_commas()} an hour, which is {source}"

  lines = find_underpaid(tallies, benchmark).map(finding => "  {describe(finding)}\n").join("")
  if lines.is_empty() { "{heading}, no band is underpaid.\n" } else { "{heading}:\n{lines}" }
}

// Says which bands are underpaid, or why there's no verdict.
pub fn conclusion(
  tallies: [Tally],
  benchmark: Benchmark?,
  is_own_rate: Bool,
  has_finished: Bool,
  describe: fn(Finding) -> Text,
) -> Text {
  if not has_finished { return "No sentence is finished, so there's no verdict.\n" }
  against = benchmark
    else return "No full-rate words were timed, so there's no verdict. Give a rate with --hourly.\n"
  if tallies.all(each => each.is_empty()) {
    return "No words are finished, so there's no verdict.\n"
  }

  findings_text(tallies, against, is_own_rate, describe)
}
