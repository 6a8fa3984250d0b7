// What a change may do to the records. `State.rules` gives each rule its name, and has it checked
// after every change and proved for every route and job.
import server/saved_state { Tx }
import ./record { Record }
import ./state { State, consortium_role }

pub fn only_owner_changes_them(before: State, after: State, tx: Tx) -> Bool {
  after.records.all_changes(before.records, ((_, library), old_row, new_row) => {
    tx.role >= consortium_role
      or before.acts_for(tx.user_id, library, :cataloging)
      or (before.acts_for(tx.user_id, library, :lending)
        and old_row?.statement == new_row?.statement)
  })
}

// The library's cataloger may put one back too.
pub fn only_consortium_takes_them_off(before: State, after: State, tx: Tx) -> Bool {
  after.records.all_changes(before.records, ((_, library), old_row, new_row) => {
    match (old_row?.is_taken_off, new_row?.is_taken_off) {
      (some(false), none) | (none | some(false), some(true)) => tx.role >= consortium_role
      (some(true), some(false)) =>
        tx.role >= consortium_role or before.acts_for(tx.user_id, library, :cataloging)
      else => true
    }
  })
}

pub fn only_cataloger_closes_gaps(before: State, after: State, tx: Tx) -> Bool {
  after.records.all_changes(before.records, ((_, library), old_row, new_row) => {
    earlier = old_row else return true
    before.acts_for(tx.user_id, library, :cataloging)
      or (new_row is some(later) and earlier.gaps.all(gap => later.has_gap(gap.cited)))
  })
}

// Saying that an issue is found closes its one gap, and does nothing else to the record. Any other
// change can only add gaps, after the ones that were there.
pub fn closing_a_gap_changes_nothing_else(before: State, after: State) -> Bool {
  after.records.all_changes(before.records, (_, old_row, new_row) => {
    (some(was), some(now)) = (old_row, new_row) else return true
    now.gaps.first_items(was.gaps.size) == was.gaps
      or (now == Record { ..was, gaps: now.gaps } and now.gaps.size == was.gaps.size - 1)
  })
}
