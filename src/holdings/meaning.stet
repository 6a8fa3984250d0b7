// What a statement means, in the terms of runs/meaning.stet. This is only for claims, and calls
// none of the code that they check.
part of holdings

// What's cited, with the series that it takes from the runs that date it.
pub spec fn Holdings.taken(self, cited: Citation) -> Citation {
  opaque
  if cited.series is none
      and @held.first_where(run => run.dates(cited)) is some(first)
      and every run in @held {
        if run.dates(cited) { run.series == first.series }
      } {
    Citation { ..cited, series: first.series }
  } else {
    cited
  }
}

// A run has some of what's cited in a year that fits, and no `lacks` takes all of it away.
pub spec fn Holdings.may_have(self, given: Citation) -> Bool {
  cited = @taken(given)
  @held.any(run => run.lists_some_of(cited) and run.fits_year_of(cited))
    and not @says_it_lacks(cited)
}

// A run has all of what's cited in a year that fits, and nothing lacking or doubted could be in it.
pub spec fn Holdings.surely_has(self, given: Citation) -> Bool {
  cited = @taken(given)
  @held.any(
    run => run.lists_all_of(cited)
      and run.fits_year_of(cited)
      and not run.may_be_other_series(cited)
  )
    and @lacking.all(run => run.leaves_out(cited) or @is_other_series(run, cited, leeway: 0))
    and @maybe_lacking.all(run => run.leaves_out(cited) or @is_other_series(run, cited, leeway: 0))
    and @doubted.all(run => run.leaves_out(cited))
}

spec fn Holdings.says_it_lacks(self, cited: Citation) -> Bool {
  @lacking.any(run => run.stops(cited) and not @is_other_series(run, cited, leeway: 0))
}

// Whether these years of a gap or a `lacks` put it in another series than what's cited.
pub spec fn Holdings.sets_apart(self, cited: Citation, from: Int, to: Int, leeway: Int) -> Bool {
  @held.any(run => run.sets_apart(cited, from, to, leeway))
}

spec fn Holdings.is_other_series(self, lacks: Run, cited: Citation, leeway: Int) -> Bool {
  if lacks.series is not none and cited.series is not none { return lacks.series != cited.series }
  lacks.years is some(span) and @sets_apart(cited, span.first.unit, span.last.unit, leeway)
}

pub spec fn Holdings.puts_in_other_series(self, gap: Citation, cited: Citation) -> Bool {
  if gap.series is not none and cited.series is not none { return gap.series != cited.series }
  gap.year is some(year) and @sets_apart(cited, year, year, leeway: 0)
}

pub spec fn Holdings.has_in_restarting_run(self, cited: Citation) -> Bool {
  @held.any(run => run.numbers is none and run.lists_some_of(cited) and run.fits_year_of(cited))
}

pub spec fn Holdings.may_have_straight_through(self, cited: Citation) -> Bool {
  @held.any(
    run => run.numbers is not none and not run.leaves_out(cited) and run.fits_year_of(cited)
  )
}

// A `lacks` has all of the gap, and the statement doesn't put it in another series. If the gap has
// no series, that goes for the series of each run that may have it.
spec fn Holdings.owns_up_to(self, gap: Citation) -> Bool {
  @lacking.any(lacks => @is_lacks_of(lacks, gap))
    and (gap.series is not none or @held.all(run => @owns_up_for(run, gap)))
}

spec fn Holdings.owns_up_for(self, run: Run, gap: Citation) -> Bool {
  run.leaves_out(gap)
    or (run.years is some(span)
      and gap.year is some(year)
      and not (span.first.unit - 1 <= year <= span.last.unit + 1))
    or @lacking.any(
      lacks => @is_lacks_of(lacks, gap) and (lacks.series is none or lacks.series == run.series)
    )
}

spec fn Holdings.is_lacks_of(self, lacks: Run, gap: Citation) -> Bool {
  lacks.stops(gap) and not @is_other_series(lacks, gap, leeway: 1)
}
