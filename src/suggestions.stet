// Suggests how a statement could own up to the gaps that have been reported.
import ./citation { Citation }
import ./holdings { Holdings }
import ./record { Record, Statement, max_statement_bytes }
import ./tokens { without_closing_period }

// Whether a cataloger should look at the record.
pub fn needs_correction(record: Record) -> Bool {
  holdings = record.holdings() else return true
  not record.gaps.all(gap => holdings.rules_out(gap.cited))
}

// The statement with as many of its gaps added as can be written and will fit. It's none if that's
// none of them, or if the statement can't be read.
pub fn corrected_statement(record: Record) -> Statement? {
  holdings = try record.holdings()
  stated = without_closing_period(record.statement).trim_end()
  var added = ""
  for gap in record.gaps {
    if holdings.rules_out(gap.cited) { continue }

    // A `lacks` takes no series from its year, so it has to name the one that the gap takes.
    clause = "; lacks {write(holdings.resolve(gap.cited).cited, holdings) else continue}"
    if stated.size + added.size + clause.size <= max_statement_bytes { added.add(clause) }
  }

  if added.is_empty() { none } else { Statement(stated + added) }
}

// A journal that numbers its issues straight through has no.45(1994), and not 1994:no.45. For any
// other, "lacks no.45" wouldn't say which no.45.
fn write(cited: Citation, holdings: Holdings) -> Text? {
  is_straight_through = holdings.has_only_straight_through_runs()
  match (cited.volume, cited.issue, cited.year) {
    (none, some(issue), some(year)) if is_straight_through =>
      "{cited.series_prefix()}no.{issue}({year})"
    (none, _, none) if not is_straight_through => none
    else => "{cited}"
  }
}
