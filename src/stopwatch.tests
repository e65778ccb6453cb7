import ./events { InSegment, Merge }

const visit: Action = :visit(InSegment { segment: "1" })
const edit_text: Action = :edit_text(InSegment { segment: "1" })
const merge: Action = :merge(Merge { left: "1", right: "2", into: "1" })

// Returns the seconds worked and the seconds idle, for actions at these milliseconds.
fn timed(actions: [(Int, Action)]) -> (Int, Int) {
  var stopwatch = Stopwatch.new(60)
  for (ms, action) in actions {
    _ = stopwatch.observe(Event { at: Moment.from_ms(ms), action })
  }

  (stopwatch.worked, stopwatch.idle)
}

test "time runs from a visit until she leaves" {
  expect timed([(0, edit_text), (5_000, visit), (25_000, :leave), (40_000, edit_text)]) == (20, 0)
}

test "a long pause counts only up to the limit" {
  expect timed([(0, visit), (60_000, edit_text), (160_000, :leave)]) == (120, 40)
}

test "a merge neither shortens a pause nor extends the log" {
  expect timed([(0, visit), (50_000, merge), (100_000, edit_text), (130_000, merge)]) == (60, 40)
}

test "fractions of a second add up" {
  expect timed([(0, visit), (700, edit_text), (1_400, edit_text), (2_100, :leave)]) == (2, 0)
}

// Returns the seconds worked, idle and lost in a pause of 100, which is cut short at these times.
fn cut_short_at(cuts: [Int]) -> (Int, Int, Int) {
  var stopwatch = Stopwatch.new(60)
  _ = stopwatch.observe(Event { at: Moment.epoch(), action: visit })
  for cut in cuts { stopwatch.cut_short(Moment.from_seconds(cut)) }
  _ = stopwatch.observe(Event { at: Moment.from_seconds(100), action: edit_text })
  (stopwatch.worked, stopwatch.idle, stopwatch.lost)
}

test "a pause ends at its first cut, and the limit applies to what remains" {
  expect cut_short_at([]) == (60, 40, 0)
  expect cut_short_at([0]) == (0, 0, 60)
  expect cut_short_at([20, 50]) == (20, 0, 40)
  expect cut_short_at([70]) == (60, 10, 0)
}

// Returns the seconds worked, and the glances of up to two seconds.
fn with_glances(actions: [(Int, Action)]) -> (Int, Glances) {
  var stopwatch = Stopwatch.new(60, glance_limit: 2)
  for (ms, action) in actions {
    _ = stopwatch.observe(Event { at: Moment.from_ms(ms), action })
  }

  (stopwatch.worked, stopwatch.glances)
}

test "a glance is measured between whole seconds, and a longer visit counts in full" {
  end = each(visit, :leave)
  expect with_glances([(0, visit), (2_900, end)]) == (0, Glances { count: 1, seconds: 2 })
  expect with_glances([(900, visit), (3_000, end)]) == (3, Glances {})
}

test "a short pause before or after an edit isn't a glance" {
  expect with_glances([(0, visit), (1_000, edit_text), (2_000, :leave)]) == (2, Glances {})
}

test "there's no glance while she's in no segment" {
  expect with_glances([(0, :leave), (0, visit), (0, :leave), (1_000, :leave), (1_000, visit)])
    == (0, Glances { count: 1, seconds: 0 })
}
