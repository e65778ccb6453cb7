import ./fixtures { quote_of, usual_limits, work_of }
import ./stopwatch { Glances }

fn replay(log: Str, glance_limit: Seconds? = none) -> Work {
  job = quote_of([(10, "new"), (30, "fuzzy"), (10, "fuzzy")])
  work_of(job, log, Limits { ..usual_limits, glance: glance_limit })
}

// Lists each charge as its sentence's id, its stage and its seconds.
fn charged(log: Str, glance_limit: Seconds? = none) -> Text {
  charges = replay(log, glance_limit).charges
  charges.map(each => "{each.sentence + 1} {each.stage} {each.seconds}").join(", ")
}

test "work is drafting until it's confirmed, and review on later visits" {
  expect charged(
    "0 visit 1, 9 edit 1, 10 visit 2, 12 visit 1, 20 confirm 1, 21 leave, "
      + "50 visit 1, 55 edit 1, 57 visit 1, 60 leave"
  ) == "1 drafting 10, 2 drafting 2, 1 drafting 9, 1 review 7, 1 review 3"
}

test "a copy earns nothing until she visits it, even if it's edited and confirmed in bulk" {
  log = "0 visit 1, 20 confirm 1, 20 copy 1 3, 25 edit 3, 26 confirm 3, 30 leave, 40 confirm 2"
  expect charged(log) == "1 drafting 30"
  expect replay(log).unvisited_actions == 3
}

test "a copy is reviewed until she edits it, and under repair until she confirms it" {
  expect charged(
    "0 copy 1 3, 0 visit 3, 4 visit 3, 9 edit 3, 10 visit 3, 17 confirm 3, "
      + "17 visit 3, 19 edit 3"
  ) == "3 review 4, 3 repair 6, 3 repair 7, 3 review 2"
}

test "a copy is unfinished only while it's under repair" {
  copied = "0 confirm 1, 0 confirm 2, 0 copy 1 3"
  expect replay("{copied}, 1 visit 3, 5 leave").unfinished.is_empty()
  expect replay("{copied}, 1 visit 3, 5 edit 3").unfinished == Set.of([Size(2)])
  expect replay("{copied}, 1 visit 3, 5 edit 3, 6 confirm 3, 7 edit 3").unfinished.is_empty()
}

test "a copy that arrives as she enters is repaired, but one that follows her draft isn't" {
  expect charged("0 visit 3, 0 copy 1 3, 20 edit 3, 30 leave") == "3 repair 30"
  expect charged("0 visit 3, 20 edit 3, 25 copy 1 3, 30 leave") == "3 drafting 30"
}

// What can happen to segment 3, or beside it.
table Happening       | shorthand: Str {
  edited              | "edit 3"
  confirmed           | "confirm 3"
  filled              | "copy 1 3"
  confirmed_elsewhere | "confirm 2"
}

// Lists the charges for a visit to segment 3, given what happened before it and during it.
fn charged_for_visit(earlier: [Happening], during: [Happening]) -> Text {
  log = earlier.map(each => "0 {each.shorthand}, ").join("")
    + "0 visit 3, "
    + during.map(each => "5 {each.shorthand}, ").join("")
  charged("{log}9 leave")
}

test "no copy changes a visit's stage once she has edited or confirmed the segment" (
  earlier: List<Happening>,
  before_work: List<Happening>,
  after_work: List<Happening>,
) {
  so_far = before_work + [each(Happening.edited, Happening.confirmed)]
  expect charged_for_visit(earlier, so_far + after_work)
    == charged_for_visit(earlier, so_far + after_work.filter(each => each != :filled))
}

test "a copy before her work in a segment makes it a visit to a copy, whatever she confirms elsewhere" {
  expect charged_for_visit([], [:confirmed_elsewhere, :filled, :edited]) == "3 repair 9"
}

test "both halves of a split sentence are charged to it" {
  expect charged("0 visit 2, 5 split 2 12 a b, 8 edit a, 20 confirm a, 20 visit b, 50 confirm b")
    == "2 drafting 5, 2 drafting 15, 2 drafting 30"
  expect replay("0 split 2 12 a b, 1 confirm a, 1 copy a 3").unfinished == Set.of([Size(0), 1])
}

test "time before a merge stays put, and time after it is shared by words" {
  expect charged("0 visit 1, 10 merge 1 2 1, 12 edit 1, 52 confirm 1")
    == "1 drafting 10, 1 drafting 10, 2 drafting 32"
}

test "a split or merge in a long pause divides the five minutes that count" {
  expect charged("0 visit 1, 100 merge 1 2 m, 900 edit m")
    == "1 drafting 100, 1 drafting 50, 2 drafting 150"
  expect charged("0 visit 1, 800 merge 1 2 m, 900 edit m")
    == "1 drafting 300, 1 drafting 0, 2 drafting 0"
}

test "a copy earns nothing from her work in a segment that it was split from" {
  expect charged("0 merge 1 2 m, 0 visit m, 4 split m 10 1 2, 4 copy 3 2, 244 edit 1")
    == "1 drafting 1, 2 drafting 3, 1 drafting 240"
}

test "the time between splitting a copy and editing it is repair" {
  expect charged("0 copy 1 3, 0 visit 3, 1 split 3 5 a b, 100 edit a") == "3 review 1, 3 repair 99"
}

test "a copy in a segment that she has remade doesn't change the time before it was made" {
  expect charged("0 visit 3, 4 split 3 5 a b, 10 merge a b 3, 11 copy 1 3, 40 edit 3")
    == "3 drafting 10, 3 repair 15, 3 repair 15"
}

test "a copy earns nothing by taking an id that her segment had, or one that it became" {
  id = each("1", "m")
  log = "0 visit 1, 1 merge 1 2 m, 2 split m 9 a b, 3 split 3 5 {id} c, 4 copy a {id}, 9 edit {id}"
  expect charged(log) == "1 drafting 9"
  expect replay(log).unvisited_actions == 1
}

test "merging a copy into her segment isn't a visit to it" {
  expect charged("0 copy 1 3, 0 visit 2, 10 merge 2 3 m, 60 leave") == "2 drafting 60"
}

test "a glance ends the visit before it, and its time goes to no sentence" {
  log = "0 visit 1, 10 visit 2, 12 visit 3, 15 leave"
  expect charged(log, glance_limit: 2) == "1 drafting 10, 3 drafting 3"
  expect replay(log, glance_limit: 2).left_out.glances == Glances { count: 1, seconds: 2 }
}

test "an edit or a confirmation anywhere in the job makes a short visit work" {
  log = "0 visit 1, 0 {each("edit", "confirm")} {each(1, 2)}, 1 leave"
  expect charged(log, glance_limit: 2) == "1 drafting 1"
}

test "a glance at a merged segment is one glance, through any suggestion, copy, split or merge" {
  action = each("suggest m", "copy 3 m", "split m 5 a b", "merge m 3 n")
  work = replay("0 merge 1 2 m, 0 visit m, 1 {action}, 2 leave", glance_limit: 2)
  expect work.charges.is_empty() and work.left_out.glances == Glances { count: 1, seconds: 2 }
}

test "a visit that's open when the log ends isn't a glance" {
  expect charged("0 visit 1, 1 suggest 1", glance_limit: 2) == "1 drafting 0"
}

test "a split or a merge doesn't make a glance of the moment before it" {
  expect charged("0 visit 2, 1 split 2 12 a b, 50 edit a, 60 leave", glance_limit: 2)
    == "2 drafting 1, 2 drafting 59"
  expect charged("0 visit 1, 1 merge 1 2 m, 41 confirm m", glance_limit: 2)
    == "1 drafting 1, 1 drafting 10, 2 drafting 30"
}

test "the moment before a split or a merge is a glance if a logged visit or leave ends it" {
  expect charged("0 visit 2, 1 split 2 12 a b, 1 visit a, 50 edit a, 60 leave", glance_limit: 2)
    == "2 drafting 59"
  expect charged("0 visit 1, 1 merge 1 2 m, 2 leave", glance_limit: 2) == ""
}

test "events that can't have happened are refused" {
  expect replay("5 visit 1, 4 suggest 1") fails InvalidEvent {
    reason: "its time is earlier than the event before it",
  }

  expect replay("0 copy 1 1") fails InvalidEvent { reason: `segment "1" can't be copied to itself` }
  action = each("visit 2", "edit 2", "confirm 2", "suggest 2", "copy 2 3", "copy 3 2")
  expect replay("0 merge 1 2 1, 1 {action}") fails InvalidEvent { reason: `there's no segment "2"` }
}
