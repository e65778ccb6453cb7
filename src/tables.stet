// The two tables that every report has, of time and of pay.
import ./display { clock, number_table, percent_text }
import ./pay { Benchmark, is_underpaid }
import ./quote { Percent }
import ./tally { Tally, seconds_in }

// A line of both tables: a band, or a total, which has no one percentage. A row that has
// unfinished sentences isn't judged, since its time isn't yet all that its fee has to pay for.
pub data Row { name: Text, pays: Percent? = none, tally: Tally, is_judged: Bool = true }

const blank = "-"

// Returns the cells under "Per word" and "Effort".
fn pace_cells(tally: Tally, full_rate: Tally) -> List<Text> {
  Tally { words, times, .. } = tally
  [
    if words == 0 { blank } else { "{(F64(times.total()) / F64(words)).to_fixed(1)}s" },
    pay.effort_percent(tally, full_rate).map(effort => "{effort}%") else blank,
  ]
}

pub fn time_table(rows: [Row], full_rate: Tally) -> Text {
  var lines: List<List<Text>> = [
    ["Band", "Words", "Drafting", "Review", "Repair", "Total", "Per word", "Effort"],
  ]
  for row in rows {
    Tally { words, times, .. } = row.tally
    cells: List<Text> = [
      row.name,
      words.with_commas(),
      clock(times.drafting),
      clock(times.review),
      clock(times.repair),
      clock(times.total()),
    ]
    lines.push(
      cells + if row.is_judged { pace_cells(row.tally, full_rate) } else { [blank, blank] }
    )
  }

  number_table(lines, 7)
}

pub fn fee_cell(tally: Tally) -> Text { pay.to_cents(tally.fee).text().with_commas() }

pub fn per_hour_cell(tally: Tally) -> Text {
  pay.per_hour(tally.fee, tally.times.total()).map(rate => rate.text().with_commas()) else blank
}

// Returns the cells under "Short by" and "Verdict".
fn verdict_cells(tally: Tally, benchmark: Benchmark?) -> List<Text> {
  claim if succeeds {
    result.size == 2 and (result[1] == "UNDERPAID") == is_underpaid(tally, benchmark)
  }

  // She's never told that a fee covered her time when there was nothing to judge it by.
  claim if succeeds and benchmark is none { result[1] == blank }
  claim if succeeds and tally.words == 0 and seconds_in(tally) == 0 { result[1] == blank }

  against = benchmark else return [blank, blank]
  match pay.verdict(tally, against) {
    none => [blank, blank]
    some(:covered) => [blank, "covered"]
    some(:underpaid) => {
      shortfall = against.shortfall(tally.fee, tally.times.total())
      [shortfall.text().with_commas(), "UNDERPAID"]
    }
  }
}

pub fn pay_table(rows: [Row], benchmark: Benchmark?) -> Text {
  // Each row has a line under the headings, which ends in UNDERPAID exactly when it's underpaid.
  // One that isn't judged has no verdict at all.
  claim if succeeds {
    last number_table(_, _) returned printed and result == printed
  }

  claim before number_table(cells, _) {
    cells.size == rows.size + 1 and every at, row in rows {
      line = cells[at + 1]
      line.size == 6
        and line[0] == row.name
        and if row.is_judged {
          (line[5] == "UNDERPAID") == is_underpaid(row.tally, benchmark)
        } else {
          line[3] == blank and line[4] == blank and line[5] == blank
        }
    }
  }

  var lines: List<List<Text>> = [["Band", "Pays", "Fee", "Per hour", "Short by", "Verdict"]]
  for row in rows {
    var cells: List<Text> = [row.name, row.pays.map(percent_text) else blank, fee_cell(row.tally)]
    if row.is_judged {
      cells.push(per_hour_cell(row.tally))
      cells += verdict_cells(row.tally, benchmark)
    } else {
      cells += [blank, blank, blank]
    }

    lines.push(cells)
  }

  number_table(lines, 4)
}
