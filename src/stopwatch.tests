import ./events { InSegment, Merge }

const visit: Action = :visit(InSegment { segment: "1" })
const edit_text: Action = :edit_text(InSegment { segment: "1" })
const merge: Action = :merge(Merge { left: "1", right: "2", into: "1" })

// Returns a stopwatch that has observed actions at these milliseconds.
fn timed(actions: [(Int, Action)], glance_limit: Seconds? = none) -> Stopwatch {
  var stopwatch = Stopwatch.new(Limits { idle: 60, glance: glance_limit })
  for (ms, action) in actions {
    _ = stopwatch.observe(Event { at: Moment.from_ms(ms), action })
  }

  stopwatch
}

test "time runs from a visit until she leaves" {
  stopwatch = timed([(0, edit_text), (5_000, visit), (25_000, :leave), (40_000, edit_text)])
  expect stopwatch.worked == 20 and stopwatch.left_out.over_idle_limit == 0
}

test "a long pause counts only up to the limit" {
  stopwatch = timed([(0, visit), (60_000, edit_text), (160_000, :leave)])
  expect stopwatch.worked == 120 and stopwatch.left_out.over_idle_limit == 40
}

test "a merge neither shortens a pause nor extends the log" {
  stopwatch = timed([(0, visit), (50_000, merge), (100_000, edit_text), (130_000, merge)])
  expect stopwatch.worked == 60 and stopwatch.left_out.over_idle_limit == 40
}

test "fractions of a second add up" {
  stopwatch = timed([(0, visit), (700, edit_text), (1_400, edit_text), (2_100, :leave)])
  expect stopwatch.worked == 2 and stopwatch.left_out.over_idle_limit == 0
}

// Returns the seconds worked, over the idle limit and after switching, in a pause of 100 that's cut
// short at these times.
fn cut_short_at(cuts: [Int]) -> (Int, Int, Int) {
  var stopwatch = timed([(0, visit)])
  for cut in cuts { stopwatch.cut_short(Moment.from_seconds(cut)) }
  _ = stopwatch.observe(Event { at: Moment.from_seconds(100), action: edit_text })
  (stopwatch.worked, stopwatch.left_out.over_idle_limit, stopwatch.left_out.after_switching)
}

test "a pause ends at its first cut, and the limit applies to what remains" {
  expect cut_short_at([]) == (60, 40, 0)
  expect cut_short_at([0]) == (0, 0, 60)
  expect cut_short_at([20, 50]) == (20, 0, 40)
  expect cut_short_at([70]) == (60, 10, 0)
}

test "a glance is measured between whole seconds, and a longer visit counts in full" {
  end = each(visit, :leave)
  short = timed([(0, visit), (2_900, end)], glance_limit: 2)
  expect short.worked == 0 and short.left_out.glances == Glances { count: 1, seconds: 2 }
  longer = timed([(900, visit), (3_000, end)], glance_limit: 2)
  expect longer.worked == 3 and longer.left_out.glances == Glances {}
}

test "a short pause before or after an edit isn't a glance" {
  stopwatch = timed([(0, visit), (1_000, edit_text), (2_000, :leave)], glance_limit: 2)
  expect stopwatch.worked == 2 and stopwatch.left_out.glances == Glances {}
}

test "there's no glance while she's in no segment" {
  stopwatch =
    timed([(0, :leave), (0, visit), (0, :leave), (1_000, :leave), (1_000, visit)], glance_limit: 2)
  expect stopwatch.worked == 0 and stopwatch.left_out.glances == Glances { count: 1, seconds: 0 }
}
