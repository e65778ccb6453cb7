// The editor's log, which has one JSON object on each line.
import format
import json { Json }
import ./similarity { Similarity }

// A segment is a row in the editor. At first there's one for each sentence, with the same id.
pub data InSegment { segment: Text }

pub data Suggestion { segment: Text, similarity: Similarity? }
pub data AutoCopy { from: Text, to: Text }

// `left` gets the segment's first `after_word` source words, and `right` gets the rest.
pub data Split { segment: Text, after_word: Int, left: Text, right: Text }
pub data Merge { left: Text, right: Text, into: Text }

pub type Action =
  | visit(InSegment)
  | leave
  | edit_text(InSegment)
  | confirm(InSegment)
  | suggestion(Suggestion)
  | auto_copy(AutoCopy)
  | split(Split)
  | merge(Merge)

Action is Json {
  tag = :member("event")
  edit_text as "edit"
  auto_copy as "copy"
}

pub data Event { at: Moment, action: Action }

pub data InvalidEvent { reason: Text }

data Line { at: Moment, action: format.Flat<Action> }

Line is Json

// Unknown fields are skipped, since an editor may log more than is needed here.
pub fn parse(line: [u8]) -> Event {
  parsed = json.decode_strict<Line>(line, ignores_unknown_names: true) catch e {
    fail InvalidEvent { reason: "{e}" }
  }

  Event { at: parsed.at, action: parsed.action.value }
}
