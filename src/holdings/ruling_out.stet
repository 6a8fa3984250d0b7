// Whether a statement already accounts for a reported gap, or still has to be corrected.
part of holdings

// Whether the statement shows that none of a gap is held. It takes more than an absent coverage,
// which may only mean that the two can't be compared.
pub fn Holdings.rules_out(self, cited: Citation) -> Bool {
  claim if result { @coverage(cited) is :absent }
  claim result == (@owns_up_to(@taken(cited)) or @held.all(run => run.leaves_out(cited)))

  @names_gap(@resolve(cited)) or @held.all(run => run.overlap(cited) is :apart)
}

// Whether the statement names all of a gap as lacking, in each series that it may be in. One that's
// dated a year outside a run still hides that run's volume, so it counts as being in that series.
fn Holdings.names_gap(self, resolved: Resolved) -> Bool {
  claim result == @owns_up_to(resolved.cited)

  gap = resolved.cited
  window = @window_of(resolved, leeway: 1)
  var lacking_in = Set<SeriesNumber>()
  for done, run in @lacking {
    invariant every i in 0..done {
      if @is_lacks_of(@lacking[i], gap) {
        gap.series is none and @lacking[i].series is some(number) and lacking_in.has(number)
      }
    }

    invariant every number in lacking_in {
      any i in 0..done {
        @is_lacks_of(@lacking[i], gap) and @lacking[i].series == number
      }
    }

    if run.takes_away(gap) and window.may_have_run(run) {
      if gap.series is not none { return true }
      lacking_in.add(run.series else return true)
    }
  }

  not lacking_in.is_empty() and @may_have_only_in(lacking_in, resolved)
}

// Whether each held run that may have the gap is in one of these series.
fn Holdings.may_have_only_in(self, series: Set<SeriesNumber>, gap: Resolved) -> Bool {
  @held.all(
    run => not run.is_near(gap.cited) or (run.series is some(number) and series.has(number))
  )
}
