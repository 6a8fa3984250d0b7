// What a holdings statement means, and whether it includes a citation.
part holdings/series, holdings/numbering, holdings/ruling_out, holdings/meaning

import json { Json }
import ./citation { Citation, SeriesNumber }
import ./runs { Run, may_mean }

// The other lists take precedence over `held`. A held run that's marked uncertain is in `doubted`
// too, and a `lacks` that's marked so is only in `maybe_lacking`.
pub data Holdings {
  held: List<Run> = [],
  doubted: List<Run> = [],
  lacking: List<Run> = [],
  maybe_lacking: List<Run> = [],
}

pub type Coverage = absent | uncertain | definite
pub Coverage is Json

pub fn Holdings.coverage(self, given: Citation) -> Coverage {
  // These two say exactly what the answer is, and the proofs about routing rest on them.
  claim (result is not :absent) == @may_have(given)
  claim (result is :definite) == @surely_has(given)

  // But they take the same steps as the code, and could share a mistake with it. So the rest say,
  // an issue at a time, what a borrower and a lender count on. They don't use either of those two.
  spec wanted = @taken(given)

  // A holder lists at least one issue of what's cited, and doesn't say that it lacks a cited issue
  // of that series.
  claim if result is not :absent { @held.any(run => run.lists_some_of(wanted)) }

  claim if result is not :absent and wanted.issue is some(issue) {
    @lacking.all(
      run => not run.lists(wanted, issue)
        or run.is_partial_for(wanted)
        or @is_other_series(run, wanted, leeway: 0)
    )
  }

  // A library that lists an issue by its number, and doesn't say that it lacks it, is a holder.
  claim if wanted.issue is some(issue) and wanted.year is none {
    if @held.any(run => run.lists(wanted, issue))
        and @lacking.all(run => not run.lists(wanted, issue)) {
      result is not :absent
    }
  }

  // Whichever issue the article turns out to be in, a definite holder has it, and not just in a
  // partial volume or year.
  claim if result is :definite {
    every issue: Int {
      if may_mean(wanted, issue) {
        @held.any(run => run.lists(wanted, issue) and not run.is_partial_for(wanted))
          and @lacking.all(
            run => not run.lists(wanted, issue) or @is_other_series(run, wanted, leeway: 0)
          )
          and @maybe_lacking.all(
            run => not run.lists(wanted, issue) or @is_other_series(run, wanted, leeway: 0)
          )
          and @doubted.all(run => not run.lists(wanted, issue))
      }
    }
  }

  resolved = @resolve(given)
  cited = resolved.cited
  if not @held.any(run => run.reaches(cited)) { return :absent }
  window = @window_of(resolved)
  if @lacking.any(run => run.takes_away(cited) and window.may_have_run(run)) { return :absent }

  is_definite = @held.any(run => run.has_all_of(cited))
    and @lacking.all(run => run.overlap(cited) is :apart or not window.may_have_run(run))
    and @maybe_lacking.all(run => run.overlap(cited) is :apart or not window.may_have_run(run))
    and @doubted.all(run => run.overlap(cited) is :apart)
  if is_definite { :definite } else { :uncertain }
}
