// One library's record of one journal.
import ./holdings { Holdings }
import ./shorthand
import ./tokens { Unreadable }

pub const max_statement_bytes = 4_000

pub type Statement = Text where it.size <= max_statement_bytes

// The statement is kept as it was written, and is read each time that it's needed. `last_loaded` is
// what the consortium last sent, which the library's cataloger may have changed since.
pub data Record { title: Text = "", statement: Statement, last_loaded: Statement? = none }

// It's none if the statement can't be read.
pub fn Record.holdings(self) -> Holdings? {
  some(shorthand.read(@statement)) catch _ { none }
}

pub fn Record.flag(self) -> Unreadable? {
  _ = shorthand.read(@statement) catch unreadable { return unreadable }
  none
}

// Takes a statement from the consortium. Loading the same one again doesn't undo a correction.
pub fn Record.load(edit self, statement: Statement) {
  if @last_loaded == statement { return }
  @last_loaded = statement
  @statement = statement
}

// Takes a statement from the library's own cataloger.
pub fn Record.correct(edit self, statement: Statement) { @statement = statement }
