// One library's record of one journal.
import error
import ./citation { Citation }
import ./holdings { Holdings }
import ./shorthand
import ./tokens { Unreadable }

pub const max_statement_bytes = 4_000

pub type Statement = Text where it.size <= max_statement_bytes

const max_gaps = 1_000

// Something that the library's staff looked for and didn't find.
pub data Gap { id: Text, cited: Citation, reported_at: Moment }

// The statement is kept as it was written, and is read each time that it's needed. `last_loaded` is
// what the consortium last sent, which the library's cataloger may have changed since. A record
// outlasts its journal being taken off, so that its gaps are there if the journal is put back.
pub data Record {
  title: Text = "",
  statement: Statement,
  last_loaded: Statement? = none,
  gaps: List<Gap> = [],
  is_taken_off: Bool = false,
}

// It's none if the journal has been taken off, or its statement can't be read.
pub fn Record.holdings(self) -> Holdings? {
  claim never panics
  claim terminates

  if @is_taken_off { none } else { @as_stated() }
}

// It's none if the statement can't be read. No statement can crash the reader or make it hang.
pub fn Record.as_stated(self) -> Holdings? {
  claim never panics
  claim terminates

  some(shorthand.read(@statement)) catch _ { none }
}

pub fn Record.flag(self) -> Unreadable? {
  claim (result is none) == (@as_stated() is not none)

  _ = shorthand.read(@statement) catch unreadable { return unreadable }
  none
}

// The statement stays too, since a request that was claimed under it may yet be reported missing.
pub fn Record.take_off(edit self) {
  claim self == Record { ..old self, title: "", is_taken_off: true }

  @title = ""
  @is_taken_off = true
}

// Takes a statement from the consortium. Loading the same one again doesn't undo a correction,
// unless the journal is off.
pub fn Record.load(edit self, statement: Statement) {
  claim @gaps == old @gaps
  claim @last_loaded == statement and not @is_taken_off
  spec is_repeat = (old @last_loaded) == statement and not (old @is_taken_off)
  claim @statement == if is_repeat { old @statement } else { statement }

  if @last_loaded == statement and not @is_taken_off { return }
  @last_loaded = statement
  @statement = statement
  @is_taken_off = false
}

// Takes a statement from the library's own cataloger. It closes no gap, since a statement can't
// show whether they mean that an issue is back.
pub fn Record.correct(edit self, statement: Statement) {
  claim self == Record { ..old self, statement, is_taken_off: false }

  @statement = statement
  @is_taken_off = false
}

pub fn Record.has_gap(self, cited: Citation) -> Bool { @gaps.any(gap => gap.cited == cited) }

pub fn Record.report(edit self, take gap: Gap) {
  claim if succeeds {
    any saved in @gaps { saved.cited == old gap.cited }
  }

  claim every earlier in old @gaps { @gaps.has(earlier) }
  claim every later in @gaps { (old @gaps).has(later) or later == old gap }
  claim self == Record { ..old self, gaps: @gaps }
  claim if old @gaps.size < 1_000 { succeeds }

  if @has_gap(gap.cited) { return }
  if @gaps.size >= max_gaps {
    fail error.conflict(
      "This record has {max_gaps} gaps. A cataloger has to close some first.",
      code: "too_many_gaps",
    )
  }

  @gaps.push(gap)
}
