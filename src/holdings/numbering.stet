// Whether a statement numbers its issues straight through.
part of holdings

pub fn Holdings.is_numbered_straight_through(self) -> Bool {
  @held.all(run => run.numbers is not none)
}

// Whether only runs that are numbered straight through have what's cited.
pub fn Holdings.finds_by_number(self, given: Citation) -> Bool {
  claim result == @has_only_by_number(given)

  cited = @resolve(given).cited
  @held.all(run => run.numbers is not none or not run.reaches(cited))
}

// Whether a run that's numbered straight through may have what's cited.
pub fn Holdings.may_number(self, wanted: Resolved) -> Bool {
  claim result == @may_have_by_number(wanted.cited)

  cited = wanted.cited
  @held.any(
    run => run.numbers is not none and (run.reaches(cited) or run.overlap(cited) is :unknown)
  )
}
