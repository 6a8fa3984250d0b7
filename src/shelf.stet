// What's known about one library's shelf of one journal.
import ./citation { Citation, differ }
import ./holdings { Coverage, Holdings, Numbering, SeriesWindow }
import ./record { Record }
import ./runs { Run }

// It has no holdings if the journal has been taken off, or its statement can't be read. Each gap
// has the series that it takes there.
pub data Shelf { library: Text, holdings: Holdings?, gaps: List<Citation> }

pub fn Shelf.new(library: Str, record: Record) -> Shelf {
  claim result == Shelf.of(library, record)
  claim every gap in record.gaps { result.gaps.has(taken(record.holdings(), gap.cited)) }

  // `resolve` changes nothing if no series is named, but would search every run to find that out.
  // A record may have 1,000 runs and 1,000 gaps, so this asks once for them all.
  holdings = record.holdings()
  gaps = if holdings is some(stated) and stated.names_series() {
    record.gaps.map(gap => stated.resolve(gap.cited).cited)
  } else {
    record.gaps.map(gap => gap.cited)
  }

  Shelf { library, holdings, gaps }
}

// The statement's answer, less the gaps in the same series. One that may or may not be what's cited
// makes it uncertain.
pub fn Shelf.coverage(self, cited: Citation) -> Coverage {
  claim (result is not :absent) == @may_have(cited)
  claim (result is :definite) == @surely_has(cited)
  claim if @holdings is none { result is :absent }
  claim if @gaps.any(gap => gap.covers(cited) and not @is_other_series(gap, cited)) {
    result is :absent
  }

  // No statement can set a gap aside unless the two citations have different series, or give years
  // that are well apart.
  claim every gap in @gaps {
    if gap.covers(cited) and result is not :absent {
      differ(gap.series, taken(@holdings, cited).series)
        or (gap.year is some(reported)
          and cited.year is some(wanted)
          and (reported - wanted).abs() > 1)
    }
  }

  // Gaps never make a library a better holder, and those that are elsewhere don't make it worse.
  claim if @holdings is some(stated) {
    result is :absent
      or result == stated.coverage(cited)
      or (result is :uncertain and stated.coverage(cited) is :definite)
  }

  claim if @holdings is some(stated)
      and @gaps.all(gap => @is_elsewhere(gap, cited))
      and not @has_reported(cited) {
    result == stated.coverage(cited)
  }

  holdings = @holdings else return :absent
  coverage = holdings.coverage(cited)
  if coverage is :absent or @gaps.is_empty() { return coverage }
  wanted = holdings.resolve(cited)
  (window, numbering) = (holdings.window_of(wanted), holdings.numbering_of(wanted))
  if @has_lost(cited, window, numbering) { return :absent }
  if @may_have_lost_some(cited, window, numbering) { :uncertain } else { coverage }
}

// Whether a gap is all of what's cited. Where issues are numbered straight through, no.45 is one
// issue whatever year it's cited under.
fn Shelf.has_lost(self, cited: Citation, window: SeriesWindow, numbering: Numbering) -> Bool {
  if numbering is :straight_through and cited.volume is none and cited.issue is some(number) {
    @any_gap_in(window, gap => gap.covers(cited) or (gap.volume is none and gap.issue == number))
  } else {
    @any_gap_in(window, gap => gap.covers(cited))
  }
}

// Whether a gap may be any of what's cited.
fn Shelf.may_have_lost_some(
  self,
  cited: Citation,
  window: SeriesWindow,
  numbering: Numbering,
) -> Bool {
  if numbering is :restarting {
    @any_gap_in(window, gap => not gap.is_apart_from(cited))
  } else {
    @any_gap_in(
      window,
      gap => not gap.is_apart_from(cited) or gap.may_match_across_numberings(cited),
    )
  }
}

// Whether any gap in the citation's series fits. A record may have 1,000 gaps, so callers test the
// numbering once, outside `fits`.
fn Shelf.any_gap_in(self, window: SeriesWindow, fits: pure fn(Citation) -> Bool) -> Bool {
  @gaps.any(gap => fits(gap) and window.may_have_gap(gap))
}

// The rest is for claims.

// Rule 11 of NOTES.md. Two shelves that differ only in other series than a request's give it the
// same answer, so nothing there can win a library the request or cost it the request.
pub proof fn other_series_have_no_effect(a: Shelf, b: Shelf, cited: Citation) {
  require cited.series is not none, a.is_within(b, cited.series), b.is_within(a, cited.series)
  claim a.coverage(cited) == b.coverage(cited)

  answers_carry_over(a, b, cited)
  answers_carry_over(b, a, cited)
}

proof fn answers_carry_over(a: Shelf, b: Shelf, cited: Citation) {
  require cited.series is not none, a.is_within(b, cited.series), b.is_within(a, cited.series)
  claim if a.may_have(cited) { b.may_have(cited) }
  claim if a.surely_has(cited) { b.surely_has(cited) }

  (some(own), some(others)) = (a.holdings, b.holdings) else return
  prove own.taken(cited) == cited and others.taken(cited) == cited

  // The two statements set the same years apart, and so give the same answers.
  prove every from: Int {
    every to: Int {
      own.sets_apart(cited, from, to, leeway: 0) == others.sets_apart(cited, from, to, leeway: 0)
    }
  }

  prove own.may_have(cited) == others.may_have(cited)
  prove own.surely_has(cited) == others.surely_has(cited)
}

// Both can be read, and the other has all of this one's runs and gaps that may be in this series.
spec fn Shelf.is_within(self, other: Shelf, series: Int?) -> Bool {
  (some(own), some(others)) = (@holdings, other.holdings) else return false
  are_within(own.held, others.held, series)
    and are_within(own.doubted, others.doubted, series)
    and are_within(own.lacking, others.lacking, series)
    and are_within(own.maybe_lacking, others.maybe_lacking, series)
    and every gap in @gaps { differ(gap.series, series) or other.gaps.has(gap) }
}

spec fn are_within(runs: [Run], others: [Run], series: Int?) -> Bool {
  every run in runs { differ(run.series, series) or others.has(run) }
}

pub spec fn Shelf.of(library: Text, record: Record) -> Shelf {
  holdings = record.holdings()
  Shelf { library, holdings, gaps: record.gaps.map(gap => taken(holdings, gap.cited)) }
}

// The citation with the series that it takes from a statement, if that can be read.
pub spec fn taken(holdings: Holdings?, cited: Citation) -> Citation {
  if holdings is some(stated) { stated.taken(cited) } else { cited }
}

pub spec fn Shelf.may_have(self, cited: Citation) -> Bool {
  @holdings is some(stated) and stated.may_have(cited) and not @has_reported(cited)
}

pub spec fn Shelf.surely_has(self, cited: Citation) -> Bool {
  @holdings is some(stated)
    and stated.surely_has(cited)
    and not @has_reported(cited)
    and every gap in @gaps { @is_elsewhere(gap, cited) }
}

// It's in another series, or is another issue however the statement's runs number them.
spec fn Shelf.is_elsewhere(self, gap: Citation, cited: Citation) -> Bool {
  may_be_renumbered = gap.may_match_across_numberings(cited)
    and @holdings is some(stated)
    and stated.may_have_straight_through(stated.taken(cited))
  @is_other_series(gap, cited) or (gap.is_apart_from(cited) and not may_be_renumbered)
}

pub spec fn Shelf.is_other_series(self, gap: Citation, cited: Citation) -> Bool {
  @holdings is some(stated) and stated.puts_in_other_series(gap, stated.taken(cited))
}

// A gap in the same series covers the citation, or covers its number alone where that's how the
// statement has it.
spec fn Shelf.has_reported(self, cited: Citation) -> Bool {
  is_known_by_number = cited.volume is none
    and cited.issue is not none
    and @holdings is some(stated)
    and not stated.has_in_restarting_run(stated.taken(cited))
  any gap in @gaps {
    (gap.covers(cited) or (is_known_by_number and gap.covers(Citation { issue: cited.issue })))
      and not @is_other_series(gap, cited)
  }
}
