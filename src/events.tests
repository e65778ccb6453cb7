fn action(fields: Str) -> Action { parse("\{\"at\":\"2027-01-04T09:00:00Z\",{fields}}").action }

test "each kind of event is read" {
  one = InSegment { segment: "1" }
  expect action(`"event":"visit","segment":"1"`) == :visit(one)
  expect action(`"event":"leave"`) == :leave
  expect action(`"event":"edit","segment":"1","text":"Bonjour"`) == :edit_text(one)
  expect action(`"event":"confirm","segment":"1"`) == :confirm(one)
  expect action(`"event":"suggestion","segment":"1","similarity":87`)
    == :suggestion(Suggestion { segment: "1", similarity: Similarity { percent: 87 } })
  expect action(`"event":"copy","from":"1","to":"7"`) == :auto_copy(AutoCopy { from: "1", to: "7" })
  expect action(`"event":"split","segment":"1","after_word":3,"left":"a","right":"b"`)
    == :split(Split { segment: "1", after_word: 3, left: "a", right: "b" })
  expect action(`"event":"merge","left":"a","right":"b","into":"1"`)
    == :merge(Merge { left: "a", right: "b", into: "1" })
}

test "a time may have any offset" {
  expect parse(`{"event":"leave","at":"1970-01-01T01:00:05+01:00"}`).at == Moment.from_seconds(5)
}

test "an unknown event, a missing field and a time with no offset are refused" {
  expect action(`"event":"vist","segment":"1"`) fails InvalidEvent { .. }
  expect action(`"event":"visit"`) fails InvalidEvent { .. }
  expect parse(`{"event":"leave","at":"2027-01-04T09:00:00"}`) fails InvalidEvent { .. }
}

test "a similarity may be over 100%, as a context match is, but not negative" {
  expect action(`"event":"suggestion","segment":"1","similarity":101`) succeeds
  expect action(`"event":"suggestion","segment":"1","similarity":-1`) fails InvalidEvent {
    reason: `"similarity": can't be negative`,
  }
}

test "a line that could be read in two ways is refused" {
  expect action(`"event":"visit","segment":"1","segment":"2"`) fails InvalidEvent {
    reason: `"segment": appears twice`,
  }
}
