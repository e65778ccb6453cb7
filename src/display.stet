// Formatting that the reports and the history share.
import unicode
import ./quote { Percent, Rate }
import ./stopwatch { Seconds }

// Writes a length of time as 4:05, or as 1:04:05 from an hour up.
pub fn clock(seconds: Seconds) -> Text {
  hours = seconds / 3600
  minutes = seconds / 60 % 60
  rest = (seconds % 60).zero_pad(2)
  if hours == 0 { "{minutes}:{rest}" } else { "{hours}:{minutes.zero_pad(2)}:{rest}" }
}

pub fn percent_text(percent: Percent) -> Text { "{percent.text().without_trailing_zeros()}%" }

pub fn rate_text(rate: Rate) -> Text { rate.text().without_trailing_zeros() }

// Lines up rows that each have a name and then `numbers` numbers, and perhaps some words.
pub fn number_table(rows: [List<Text>], numbers: Size) -> Text {
  var alignments: List<unicode.Align> = [:left]
  alignments.grow_by(numbers, :right)
  unicode.format_table(rows, alignments)
}

expect clock(0) == "0:00" and clock(3599) == "59:59" and clock(90_061) == "25:01:01"
