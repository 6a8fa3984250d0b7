// Helpers for the tests that need a statement or a record, but no server.
import ./citation { Citation }
import ./record { Gap, Record, Statement }
import ./tokens { Problem }

// Why a statement is flagged, if it is.
pub fn problem_of(statement: Str) -> Problem? {
  Record { statement: Statement(statement) }.flag()?.problem
}

pub fn with_gaps(statement: Str, missing: [Citation]) -> Record {
  Record {
    statement: Statement(statement),
    gaps: missing.map(cited => Gap { id: "", cited, reported_at: Moment.epoch() }),
  }
}
