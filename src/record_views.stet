// A record as its library and the consortium are shown it.
import json { Json }
import ./citation { Citation }
import ./record { Record }
import ./suggestions

pub data RecordView is Json {
  issn: Text,
  title: Text,
  statement: Text,
  unreadable: Flag?,
  gaps: List<GapView>,
  suggested_statement: Text?,
}

// `offset` counts bytes from the start of the statement.
pub data Flag is Json { offset: Int, problem: Text, advice: Text }
pub data GapView is Json { id: Text, citation: Citation, reported_at: Moment }
pub data RecordPage is Json { holdings: List<RecordView>, next: Text? }

pub fn view(issn: Str, record: Record) -> RecordView {
  RecordView {
    issn,
    title: record.title,
    statement: record.statement,
    unreadable: record.flag().map(found => Flag {
      offset: found.offset,
      problem: found.problem.name,
      advice: found.problem.advice,
    }),
    gaps: record.gaps.map(gap => GapView {
      id: gap.id,
      citation: gap.cited,
      reported_at: gap.reported_at,
    }),
    suggested_statement: suggestions.corrected_statement(record),
  }
}
