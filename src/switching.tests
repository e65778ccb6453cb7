import ./fixtures { folder_of, quote_file, usual_bands, usual_limits }

const quoted = quote_file(usual_bands, [(10, "new"), (30, "fuzzy")])

// Lists each job's charges, as their sentences' ids and their seconds.
fn charged(logs: [Str]) -> List<Text> {
  jobs = replay(logs.map(log => folder_of("job", quoted, log)), usual_limits)
  jobs.map(job => job.work.charges.map(each => "{each.sentence + 1}: {each.seconds}").join(", "))
}

test "a visit, an edit or a confirmation in another job cuts a pause short" {
  action = each("visit 1", "edit 1", "confirm 1")
  expect charged(["0 visit 1, 100 leave", "30 {action}"])[0] == "1: 30"
}

test "a leave, a suggestion, a copy, a split or a merge in another job cuts no pause short" {
  action = each("leave", "suggest 1", "copy 1 2", "split 1 5 a b", "merge 1 2 m")
  expect charged(["0 visit 1, 100 leave", "30 {action}"])[0] == "1: 100"
}

test "her visit stays open while she's in another job, and earns time again from her next action" {
  first = "0 visit 2, 50 suggest 2, 70 {each("edit", "confirm")} 2, 100 leave"
  expect charged([first, "10 visit 1, 40 leave"]) == ["2: 40", "1: 30"]
}

test "a pause that its own log never ends counts for nothing" {
  expect charged(["0 visit 1, 10 edit 1", "30 visit 1, 50 edit 1"]) == ["1: 10", "1: 20"]
}

test "at the same instant, the job given later comes last" {
  (short, long) = ("0 visit 1, 10 leave", "0 visit 1, 0 edit 1, 60 leave")
  expect charged([short, long]) == ["1: 0", "1: 60"]
  expect charged([long, short]) == ["1: 0", "1: 10"]
}

test "a fraction of a second settles the order before the order of the jobs does" {
  var later = folder_of("job", quoted, "0 visit 1, 60 leave")
  later.events[0].at += 1us
  jobs = replay([later, folder_of("job", quoted, "0 visit 1, 10 leave")], usual_limits)
  expect jobs.map(job => Int(job.work.charges[0].seconds)) == [60, 0]
}

test "a merge gets only the part of a pause between it and her move to another job" {
  other = "50 visit 1"
  expect charged(["0 visit 1, 10 merge 1 2 m, 100 edit m", other])[0] == "1: 10, 1: 10, 2: 30"
  expect charged(["0 visit 1, 80 merge 1 2 m, 100 edit m", other])[0] == "1: 50, 1: 0, 2: 0"
}

test "a cut doesn't make a glance, and takes nothing from one that would have counted alone" {
  logs = ["0 visit 1, 5 visit 2, 30 leave", "3 visit 1, 3 edit 1, 6 edit 1"]
  work = replay(logs.map(log => folder_of("job", quoted, log)), Limits {
    ..usual_limits,
    glance: 5,
  })[0].work

  expect work.charges.map(each => (Int(each.sentence), Int(each.seconds))) == [(1, 1)]
  expect work.left_out.glances.count == 1 and work.left_out.glances.seconds == 3
  expect work.left_out.after_switching == 24
}
