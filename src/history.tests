import ./fixtures { event_of, quote_file, quote_of, squeezed_lines, usual_limits, work_of }
import ./quote

// Returns the lines of a sentence's history, after its title and without their dates.
fn story(
  log: Str,
  job: Quote = quote_of([(10, "new"), (10, "fuzzy")]),
  sentence: Size = 0,
) -> List<Text> {
  var ledger = Ledger.new(job, usual_limits), history = History.new(job)
  for shorthand in log.split(',') {
    event = event_of(shorthand)
    ledger.apply(event)
    history.record(ledger, event)
  }

  lines = squeezed_lines(history.render(job, ledger.finish(), [sentence]))
  lines[1..].map(line => line.replace("1970-01-01 ", ""))
}

test "a sentence that's in two pieces has one entry for each event" {
  expect story("0 split 1 4 a b, 1 confirm a, 2 merge a b 1, 3 visit 1, 13 edit 1") == [
    "Drafting 0:06, review 0:04, repair 0:00, still unconfirmed",
    "00:00:00 UTC [1] split after word 4 into a and b",
    "00:00:01 UTC [a] confirmed",
    "00:00:02 UTC [1] merged from a and b",
    "00:00:03 UTC [1] visited: 0:06 drafting, 0:04 review",
    "00:00:13 UTC [1] edited",
  ]
}

test "a split after word 0 takes off only the first sentence with no words" {
  job = quote_of([(0, "new"), (0, "new"), (20, "fuzzy")])
  log = "0 merge 2 3 m, 1 merge 1 m n, 2 split n 0 a b, 10 visit b, 52 confirm b"
  expect story(log, job, sentence: 1) == [
    "Drafting 0:02, review 0:00, repair 0:00",
    "00:00:00 UTC [m] merged from 2 and 3",
    "00:00:01 UTC [n] merged from 1 and m",
    "00:00:02 UTC [n] split after word 0 into a and b",
    "00:00:10 UTC [b] visited: 0:02 drafting (the share of its 0 words)",
    "00:00:52 UTC [b] confirmed",
  ]
}

test "a sentence that was never touched says so" {
  expect story("0 visit 2, 9 confirm 2") == ["Never visited, still unconfirmed"]
}

test "an id can't send control characters to the terminal" {
  expect not story("0 merge 1 2 \u{1b}[2J").join("").contains("\u{1b}")
}

test "a band's name can't send control characters to the terminal" {
  name = `\u001b[2J`
  job = quote.parse(quote_file([(name, 50)], [(10, name)]))
  expect not History.new(job).render(job, work_of(job, "0 leave"), [0]).contains("\u{1b}")
}

test "a suggestion needn't say how similar it is" {
  expect story("0 suggest_text 1")[1] == "00:00:00 UTC [1] text suggested"
}
