// The notes that end a report.
import ./display { clock }
import ./ledger { Work }
import ./stopwatch { LeftOut, Seconds }

// What makes the figures less sure than they look, totaled over some jobs.
pub data Caveats {
  unfinished: Int = 0,
  estimated: Seconds = 0,
  left_out: LeftOut = LeftOut {},
  unvisited_actions: Int = 0,
}

pub fn Caveats.add(edit self, work: Work) {
  @unfinished += work.unfinished.size
  @estimated += work.charges.sum(charge => if charge.is_estimate { charge.seconds } else { 0 })
  @left_out.add(work.left_out)
  @unvisited_actions += work.unvisited_actions
}

pub fn Caveats.notes(self) -> Text {
  LeftOut { over_idle_limit, after_switching, glances } = @left_out
  var text = ""
  if @unfinished > 0 {
    sentences = @unfinished.with_noun("sentence")
    text.add("Note: {sentences} still unconfirmed, and left out of the bands.\n")
  }

  if @estimated > 0 {
    text.add("Note: {clock(@estimated)} in merged sentences was shared out by word count.\n")
  }

  if over_idle_limit > 0 {
    text.add("Note: {clock(over_idle_limit)} of long pauses was left out.\n")
  }

  if glances.count > 0 {
    counted = glances.count.with_noun("glance")
    text.add("Note: {clock(glances.seconds)} in {counted} was left out.\n")
  }

  if @unvisited_actions > 0 {
    actions = @unvisited_actions.with_noun("edit or confirmation", "edits or confirmations")
    text.add("Note: {actions} came with no visit, and earned that segment no time.\n")
  }

  if after_switching > 0 {
    text.add("Note: {clock(after_switching)} was left out after you moved to another job.\n")
  }

  text
}
