import ./fixtures { quote_file, squeezed, usual_bands, work_of }
import ./quote { Rate }

fn job_of(folder: Str, quoted: Str, log: Str) -> Job {
  parsed = quote.parse(quoted)
  Job { folder, quote: parsed, work: work_of(parsed, log) }
}

fn report_on(jobs: [Job], hourly: HourlyRate? = none) -> Text { squeezed(render(jobs, hourly)) }

test "a fee is at its own job's rate, and is rounded only when it's printed" {
  jobs = [Rate(0.004), 0.0035].map(rate => {
    job_of("job", quote_file(usual_bands, [(2, "fuzzy")], rate), "0 visit 1, 9 confirm 1")
  })

  found = report_on(jobs, hourly: 3)
  expect found.contains("\njob 0.004 2 0:09 0.00 1.60\njob 0.0035 2 0:09 0.00 1.40\n")
  expect found.contains("\nfuzzy 50% 0.01 1.50 0.01 UNDERPAID\n")
  expect found.contains("\nfuzzy pays 50% of the word rate, and needed 100%.")
}

test "a name is shown with its percentage even if its other one has no sentences" {
  found = report_on([
    job_of("jan", quote_file(usual_bands, [(10, "fuzzy")]), "0 confirm 1"),
    job_of("feb", quote_file([("fuzzy", 33.3), ("new", 100)], []), ""),
  ])
  expect found.contains("\njan 0.1 10 0:00 0.50 -\nfeb 0.1 0 0:00 0.00 -\n")
  expect found.contains(
    "\nnew 100% 0.00 - - -\nfuzzy at 50% 50% 0.50 - - -\nfuzzy at 33.3% 33.3% 0.00 - - -\n"
  )
}

test "the notes total all the jobs" {
  quoted = quote_file(usual_bands, [(10, "new"), (10, "fuzzy")])
  job = job_of("job", quoted, "0 edit 1, 0 merge 1 2 m, 0 visit m, 310 leave")
  expect report_on([job, job]).ends_with("""
    No sentence is finished, so there's no verdict.

    Note: 4 sentences still unconfirmed, and left out of the bands.
    Note: 10:00 in merged sentences was shared out by word count.
    Note: 0:20 of long pauses was left out.
    Note: 2 edits or confirmations came with no visit, and earned that segment no time.
    """)
}

test "there's no verdict if no job has finished words" {
  jobs = [
    job_of("jan", quote_file(usual_bands, [(10, "new")]), "0 visit 1, 9 edit 1"),
    job_of("feb", quote_file(usual_bands, [(0, "new")]), "20 confirm 1"),
  ]
  expect report_on(jobs, hourly: 40).contains("\nNo words are finished, so there's no verdict.\n")
  expect report_on(jobs).contains("\nNo full-rate words were timed, ")
}

test "neither a folder nor a quote can send control characters to the terminal" {
  name = `a\u001b[2J\nb`
  quoted = quote_file([(name, 50)], [(10, name)]).replace("EUR", name)
  found = render([job_of("a\u{1b}[2J\nb", quoted, "0 visit 1, 300 confirm 1")], 60)
  expect found.contains(" pays 50% of the word rate")
  expect not found.contains("\u{1b}") and not found.contains("\nb")
}

test "a band can be underpaid in the pool, and in no job alone" {
  easy = quote_file(usual_bands, [(100, "new"), (2, "fuzzy")])
  hard = quote_file(usual_bands, [(1, "new"), (20, "fuzzy")])
  jobs = [
    job_of("easy", easy, "0 visit 1, 100 confirm 1, 100 visit 2, 101 confirm 2"),
    job_of("hard", hard, "200 visit 1, 220 confirm 1, 220 visit 2, 400 confirm 2"),
  ]
  expect report_on(jobs).ends_with("and needed 693%. It was underpaid in 0 of 2 jobs.")
  expect report_on(jobs, hourly: 300).ends_with("and needed 686%. It was underpaid in 1 of 2 jobs.")
}

test "a finding about a band with no words counts its jobs too" {
  job = job_of("jan", quote_file(usual_bands, [(0, "fuzzy")]), "0 visit 1, 9 confirm 1")
  expect report_on([job], hourly: 40)
    .ends_with("fuzzy took time, and has no words to pay for it. It was underpaid in 1 of 1 job.")
}
