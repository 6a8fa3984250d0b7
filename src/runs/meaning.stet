// What a run means, an issue at a time. This is only for claims, and calls none of the code that
// they check.
part of runs

spec fn Span.has(self, unit: Int, issue: Int) -> Bool {
  (unit > @first.unit or (unit == @first.unit and issue >= @first.issue))
    and (unit < @last.unit or (unit == @last.unit and issue <= @last.issue))
}

spec fn Span.is_partial_at(self, unit: Int) -> Bool {
  @first.unit <= unit < @first.unit + @partial_at_start
    or @last.unit - @partial_at_end < unit <= @last.unit
}

pub spec fn may_mean(cited: Citation, issue: Int) -> Bool {
  1 <= issue <= max_number and (cited.issue is none or cited.issue == issue)
}

// Whether the run has this issue of the cited volume or year. Straight-through numbers may be any
// of a volume's issues, if they're in its year.
pub spec fn Run.lists(self, cited: Citation, issue: Int) -> Bool {
  if differ(@series, cited.series) { return false }
  if @volumes is some(span) and cited.volume is some(volume) { return span.has(volume, issue) }
  if @numbers is some(span) and cited.volume is none and cited.issue is not none {
    return span.has(0, issue)
  }

  (some(span), some(year)) = (@years, cited.year) else return false
  if @is_renumbered_by(cited) { @fits_year_of(cited) } else { span.has(year, issue) }
}

// Whether the volume, the number or the year that matches what's cited is partial. For a volume, so
// is a year that has only some of its straight-through numbers.
pub spec fn Run.is_partial_for(self, cited: Citation) -> Bool {
  if @volumes is some(span) and cited.volume is some(volume) { return span.is_partial_at(volume) }
  if @numbers is some(span) and cited.volume is none and cited.issue is not none {
    return span.is_partial_at(0)
  }

  (some(span), some(year)) = (@years, cited.year) else return false
  span.is_partial_at(year)
    or (@is_renumbered_by(cited) and not (span.has(year, 1) and span.has(year, max_number)))
}

spec fn Run.is_renumbered_by(self, cited: Citation) -> Bool {
  @numbers is not none and cited.volume is not none
}

// As a `lacks`, it has all of what's cited, or has both its straight-through number and its year.
pub spec fn Run.stops(self, cited: Citation) -> Bool {
  @lists_all_of(cited)
    or (@lists_some_of(cited)
      and (@numbers, cited.issue) is (some(numbers), some(issue))
      and (@years, cited.year) is (some(years), some(year))
      and numbers.has(0, issue)
      and years.has(year, issue)
      and not (numbers.is_partial_at(0) or years.is_partial_at(year)))
}

pub spec fn Run.lists_some_of(self, cited: Citation) -> Bool {
  any issue: Int { may_mean(cited, issue) and @lists(cited, issue) }
}

pub spec fn Run.lists_all_of(self, cited: Citation) -> Bool {
  claim if result { @lists(cited, cited.issue else 1) }

  not @is_partial_for(cited) and every issue: Int {
    if may_mean(cited, issue) { @lists(cited, issue) }
  }
}

pub spec fn Run.leaves_out(self, cited: Citation) -> Bool {
  @is_comparable_with(cited) and not @lists_some_of(cited)
}

// Both give a volume, a year or a straight-through number, or they're in different series.
spec fn Run.is_comparable_with(self, cited: Citation) -> Bool {
  differ(@series, cited.series)
    or (@volumes is not none and cited.volume is not none)
    or (@years is not none and cited.year is not none)
    or (@numbers is not none and cited.volume is none and cited.issue is not none)
}

pub spec fn Run.fits_year_of(self, cited: Citation) -> Bool {
  if @years is some(span) and cited.year is some(year) {
    span.first.unit <= year <= span.last.unit
  } else {
    true
  }
}

// Only one of the two has a series, and they don't both give years.
pub spec fn Run.may_be_other_series(self, cited: Citation) -> Bool {
  (@series is none) != (cited.series is none) and (@years is none or cited.year is none)
}

// The run has years, and includes some of what's cited and its year.
pub spec fn Run.dates(self, cited: Citation) -> Bool {
  @years is not none and cited.year is not none and @lists_some_of(cited) and @fits_year_of(cited)
}

// The run has years of its own, includes what's cited and its year, and has none of these years.
// The cited year is more than one from each of them.
pub spec fn Run.sets_apart(self, cited: Citation, from: Int, to: Int, leeway: Int) -> Bool {
  @years is some(span)
    and cited.year is some(year)
    and @lists_some_of(cited)
    and span.first.unit - leeway <= year <= span.last.unit + leeway
    and (span.last.unit < from or span.first.unit > to)
    and (year < from - 1 or year > to + 1)
}

// A run is unbroken. So if it has any of a volume or a year, it has its first issue there, or else
// begins within it. And if it has the first issue and the last, it has them all.
proof fn ends_decide(run: Run, cited: Citation) {
  spec first = cited.issue else 1
  spec last = cited.issue else max_number
  claim run.lists_all_of(cited)
    == (run.lists(cited, first) and run.lists(cited, last) and not run.is_partial_for(cited))
  claim run.lists_some_of(cited)
    == (run.lists(cited, first)
      or (cited.issue is none
        and run.volumes is some(volumes)
        and run.lists(cited, volumes.first.issue))
      or (cited.issue is none and run.years is some(years) and run.lists(cited, years.first.issue)))
}
