// Whether a statement numbers its issues straight through, or starts again with each volume or
// year. That decides what an issue number in a citation or a gap can mean.
part of holdings

pub fn Holdings.has_only_straight_through_runs(self) -> Bool {
  @held.all(run => run.numbers is not none)
}

// How a library numbers the issues that one citation could mean.
pub type Numbering =
  | restarting        // No straight-through run may have them.
  | mixed             // One may, and a run of another kind has some of them.
  | straight_through  // One may, and no run of another kind has any.

pub fn Holdings.numbering_of(self, wanted: Resolved) -> Numbering {
  claim (result is not :restarting) == @may_have_straight_through(wanted.cited)
  claim if result is not :restarting { (result is :mixed) == @has_in_restarting_run(wanted.cited) }

  cited = wanted.cited
  may_be_straight_through = @held.any(
    run => run.numbers is not none and (run.reaches(cited) or run.overlap(cited) is :unknown)
  )
  if not may_be_straight_through { return :restarting }
  if @held.any(run => run.numbers is none and run.reaches(cited)) {
    :mixed
  } else {
    :straight_through
  }
}
