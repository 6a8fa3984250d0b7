// The stored data, and the rules that it follows. Rows are kept in memory, and each change is
// synced to a log on disk before its response is sent.
import server/saved_state { Tx }
import server/store

pub type LibraryCode = Text where is_library_code(it), "must be 1 to 32 of a-z, 0-9 and -"
pub type Name = Text where not it.is_blank() and it.size <= 500, "must be 1 to 500 bytes, not blank"

pub fn is_library_code(text: Str) -> Bool {
  1 <= text.size <= 32 and text.bytes.all(byte => byte is 'a'..='z' | '0'..='9' | '-')
}

pub data Library { name: Name }

pub type State {
  pub libraries: store.Table<Text, Library> = store.Table(),  // by code
}

pub State is store.Tables

pub const database = saved_state.Database<State>.new()

// The role of the consortium's own accounts. Everyone who works at a library has role 0.
pub const consortium_role = 1

pub State is saved_state.Stored {
  keeps_members = true

  // This runs after every change, whichever route or job made it. If a rule is broken, nothing is
  // saved.
  fn rules(before: State, after: State, edit tx: Tx) {
    // A new table won't compile until it's listed here.
    State { libraries } = after

    by_consortium = libraries.all_changes(before.libraries, (_, _, _) => tx.role >= consortium_role)
    tx.guard_rule("only the consortium manages libraries", by_consortium)
  }
}
