// Puts a report together, whether it's on one job or on a pool.
import ./caveats { Caveats }
import ./findings
import ./pay { HourlyRate }
import ./quote { Band }
import ./tables { Row }
import ./tally { Tally, seconds_in }

// The figures that a report shows and judges.
pub data Summary {
  bands: List<Band>,
  finished: List<Tally>,  // each band's finished sentences
  unfinished: Tally?,     // all the other sentences, if there are any
  is_any_finished: Bool,
  caveats: Caveats,
}

// The words in which one kind of report differs from the other.
pub data Labels {
  bands: List<Text>,  // the name of each band's row
  total: Text,        // the name of the last row
  pay_heading: Text,
}

const time_heading = "Time (effort is time per word, where full-rate sentences are 100%)"

spec fn is_sum(total: Tally, parts: [Tally]) -> Bool {
  total.words == parts.sum(each => each.words)
    and total.fee.units == parts.sum(each => each.fee.units)
    and seconds_in(total) == parts.sum(each => seconds_in(each))
}

pub spec fn are_rows_of(rows: [Row], summary: Summary, labels: Labels) -> Bool {
  bands = summary.bands.size
  rows.size == bands + (if summary.unfinished is none { 1 } else { 3 })
    and (every at, row in rows { row.is_judged == (at <= bands) })
    and (every band in 0..bands {
      rows[band].name == labels.bands.get(band) and rows[band].tally == summary.finished.get(band)
    })
    and is_sum(rows[bands].tally, summary.finished)
    and rows[rows.size - 1].name == labels.total
    and if summary.unfinished is some(rest) {
      rows[bands].name == "Finished"
        and rows[bands + 1].name == "Unfinished"
        and rows[bands + 1].tally == rest
        and is_sum(rows[bands + 2].tally, [rows[bands].tally, rest])
    }
}

// Returns a row for each band, and then their total. While any sentence is unfinished, two more
// rows follow, which aren't judged.
fn Summary.rows(self, labels: Labels) -> List<Row> {
  claim are_rows_of(result, self, labels)

  var rows = List<Row>()
  for at, band in @bands {
    invariant rows.size == at and every done, row in rows {
      row.is_judged and row.name == labels.bands[done] and row.tally == @finished[done]
    }

    rows.push(Row { name: labels.bands[at], pays: band.pays_percent, tally: @finished[at] })
  }

  finished = tally.combine(@finished)
  unfinished = @unfinished else return rows + [Row { name: labels.total, tally: finished }]
  rows + [
    Row { name: "Finished", tally: finished },
    Row { name: "Unfinished", tally: unfinished, is_judged: false },
    Row { name: labels.total, tally: tally.combine([finished, unfinished]), is_judged: false },
  ]
}

// `ending` gives whatever should follow the finding on an underpaid band.
pub fn Summary.render(self, labels: Labels, hourly: HourlyRate?, ending: fn(Band) -> Text) -> Text {
  full_rate = tally.full_rate(@bands, @finished)
  benchmark = pay.benchmark(hourly, full_rate)
  rows = @rows(labels)
  sections: List<Text> = [
    "{time_heading}\n" + tables.time_table(rows, full_rate),
    "{labels.pay_heading}\n" + tables.pay_table(rows, benchmark),
    findings.conclusion(
      @finished,
      benchmark,
      is_own_rate: hourly is not none,
      has_finished: @is_any_finished,
      describe: finding => finding.sentence(@bands) + ending(@bands[finding.band]),
    ),
    @caveats.notes(),
  ]
  sections.filter(section => not section.is_empty()).join("\n")
}
