import ./events { InvalidEvent }
import ./fixtures { quote_of, usual_limits }
import ./history { History }
import ./ledger { Ledger }

// Returns the percentage that the history shows, for a similarity as the log has it.
fn shown(logged: Str) -> Text {
  fields = `"at":"2027-01-04T09:00:00Z","event":"suggestion","segment":"1"`
  event = events.parse("\{{fields},\"similarity\":{logged}}")
  job = quote_of([(10, "new")])
  var ledger = Ledger.new(job, usual_limits), history = History.new(job)
  ledger.apply(event)
  history.record(ledger, event)
  text = history.render(job, ledger.finish(), [0])
  (text.cut_text("[1]  ").1 else "").trim_suffix(" suggested\n").trim_suffix("% match")
}

type Digit = Int where 0 <= it <= 9
type Hundredths = Int where 0 <= it <= 20_000

// A number that has the digits of `rest` after its hundredths.
data Drawn { hundredths: Hundredths, rest: List<Digit> }

fn Drawn.rest_text(self) -> Text { @rest.map(digit => "{digit}").join("") }

// Returns several ways that a log could write it.
fn Drawn.spellings(self) -> List<Text> {
  plain = "{@hundredths / 100}.{(@hundredths % 100).zero_pad(2)}{@rest_text()}"
  [
    plain,
    "\"{plain}\"",
    "{@hundredths}.{@rest_text()}0e-2",
    "0.0{@hundredths.zero_pad(5)}{@rest_text()}E+4",
  ]
}

fn written(hundredths: Int) -> Text {
  "{hundredths / 100}.{(hundredths % 100).zero_pad(2)}".without_trailing_zeros()
}

test "a similarity may have any number of places, and shows as the nearest hundredth" (
  drawn: Drawn,
) {
  rest = "0.{drawn.rest_text()}0".without_trailing_zeros()
  var nearest = List<Text>()
  if rest <= "0.5" { nearest.push(written(drawn.hundredths)) }
  if rest >= "0.5" { nearest.push(written(drawn.hundredths + 1)) }

  for logged in drawn.spellings() { expect nearest.has(shown(logged)) }
}

test "a negative similarity is refused, however near to 0 it is" (drawn: Drawn) {
  for logged in Drawn { ..drawn, rest: drawn.rest + [1] }.spellings() {
    negative = if logged.starts_with(`"`) { `"-` + logged[1..] } else { "-{logged}" }
    expect shown(negative) fails InvalidEvent { reason: `"similarity": can't be negative` }
  }
}

test "a similarity's digits count, even those that a float would lose" {
  (logged, expected) = each(
    ("87.334999999999999999999999", "87.33"),
    ("87.335000000000000000000001", "87.34"),
    ("99.99{"9".repeat(1000)}", "100"),
    ("92233720368547758.074", "92233720368547758.07"),
    ("1e-400", "0"),
    ("1e-99999999999999999999", "0"),
    ("0e99999999999999999999", "0"),
    ("-0.000", "0"),
  )
  expect shown(logged) == expected
  expect shown("-1e-400") fails InvalidEvent { reason: `"similarity": can't be negative` }
}

test "a similarity may be null, but not a word or too large to hold" {
  expect shown("null") == "text"
  expect shown(`"high"`) fails InvalidEvent { reason: `"similarity": must be a number` }
  expect shown("true") fails InvalidEvent { .. }
  huge = each("1e17", "92233720368547758.08", "1e9223372036854775807", "1e99999999999999999999")
  expect shown(huge) fails InvalidEvent { reason: `"similarity": is out of range` }
}
