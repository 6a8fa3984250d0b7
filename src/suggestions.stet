// Suggests how a statement could own up to the gaps that have been reported.
import ./citation { Citation }
import ./holdings { Holdings }
import ./record { Record, Statement }

// Whether a cataloger should look at the record.
pub fn needs_correction(record: Record) -> Bool {
  holdings = record.holdings() else return true
  not record.gaps.all(gap => holdings.rules_out(gap.cited))
}

// The statement with its gaps added. It's none if there are none to add, if the statement can't be
// read, or if the result wouldn't fit or read back.
pub fn corrected_statement(record: Record) -> Statement? {
  holdings = try record.holdings()
  to_add = record.gaps.filter(gap => not holdings.rules_out(gap.cited))
  if to_add.is_empty() { return none }

  clauses = to_add.map(gap => "; lacks {write(gap.cited, holdings)}")
  statement = try Statement.of(record.statement.trim_end() + clauses.join(""))
  if needs_correction(Record { ..record, statement }) { none } else { statement }
}

// A journal that numbers its issues straight through has no.45(1994), and not 1994:no.45.
fn write(cited: Citation, holdings: Holdings) -> Text {
  match (cited.volume, cited.issue, cited.year) {
    (none, some(issue), some(year)) if holdings.is_numbered_straight_through() =>
      "no.{issue}({year})"
    else => "{cited}"
  }
}
