// The commands, on files that can't be read or make no sense.
import server/scenarios { run_command, write_file }
import ../main {
  long_pause, refused, sample_log, sample_quote, with_job, with_machine, with_sample, write_job,
}

const endless_pause = long_pause.replace("2027-01-04T09:10", "9000-01-04T09:10")

test "a file that's missing exits with 2" with scenarios {
  with_sample(() => {
    expect run_command(each("report x log", "report quote x"))
      == refused(2, `"x": no such file or folder`)
  })
}

test "input that makes no sense exits with 1, and prints no figures" with scenarios {
  with_sample(() => {
    expect run_command("report log log")
      == refused(1, "log: must be JSON, but has a syntax error at line 2, column 1")
    write_file("log", sample_log.utf8_lossy().replace(`"right": "5"`, `"right": "6"`))
    expect run_command("report quote log")
      == refused(1, `log: line 21: segment "6" doesn't come straight after "4"`)
  })
}

test "both commands refuse a bad line wherever it is, and count blank lines" with scenarios {
  with_sample(() => {
    lines = sample_log.utf8_lossy().lines().map(line => "{line}\n")
    at = each(0, 20, lines.size)
    write_file("log", "{lines[..at].join("")}\n\{\"at\": \"2027-01-04\n{lines[at..].join("")}")
    expect run_command("{each("report", "history")} quote log")
      == refused(1, "log: line {at + 2}: must be JSON, but ends too soon")
  })
}

test "a line that isn't an event, or is a moment too early, isn't skipped" with scenarios {
  with_job(sample_quote, "", () => {
    (line, reason) = each(
      ("[]", "must be an object"),
      (
        `{"at": "2027-01-04T09:00:00.1Z", "event": "leave"}`,
        "its time is earlier than the event before it",
      ),
    )
    write_file("log", `{"at": "2027-01-04T09:00:00.2Z", "event": "leave"}` + "\n{line}\n")
    expect run_command("report quote log") == refused(1, "log: line 2: {reason}")
  })
}

test "a pool needs a folder, and names the one whose file is missing or makes no sense"
    with scenarios {
  with_machine(() => {
    expect run_command("pool")
      == refused(2, "too few arguments for FOLDERS...: expected at least 1 (see --help)")
    write_job("jan", sample_quote, sample_log)
    expect run_command("pool jan feb") == refused(2, `"feb/quote.json": no such file or folder`)
    write_file("feb/quote.json", sample_quote)
    expect run_command("pool jan feb") == refused(2, `"feb/log.jsonl": no such file or folder`)
    write_job("feb", "[]", sample_log)
    expect run_command("pool jan feb") == refused(1, "feb/quote.json: must be an object")
    write_job("feb", sample_quote, long_pause.replace(`"1"`, `"0"`))
    expect run_command("pool jan feb mar")
      == refused(1, `feb/log.jsonl: line 1: there's no segment "0"`)
  })
}

test "a shortfall that can't be held exits with 1, and prints no figures" with scenarios {
  with_job(sample_quote, endless_pause, () => {
    expect run_command("report quote log --idle 99999999h --hourly 92000000000")
      == refused(1, "a shortfall is too large to work with")
  })
}

test "a pool's shortfall that can't be held exits with 1" with scenarios {
  with_machine(() => {
    write_job("jan", sample_quote, endless_pause)
    expect run_command("pool jan --idle 99999999h --hourly 92000000000")
      == refused(1, "a shortfall is too large to work with")
  })
}
