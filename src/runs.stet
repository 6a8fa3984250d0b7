// Unbroken stretches of a journal, and how much of a citation lies in one.
part runs/meaning

import ./citation { Citation, Number, SeriesNumber, differ, max_number }

// One issue. Its unit is a volume or a year, or 0 if issues are numbered straight through.
pub data Place { unit: Int, issue: Number }

pub fn Place.is_before(self, other: Place) -> Bool {
  @unit < other.unit or (@unit == other.unit and @issue < other.issue)
}

// The issues from `first` through `last`. A statement doesn't say how many issues a volume has, so
// a whole one ends at `max_number`. Of the partial volumes or years at each end, it doesn't say
// which issues it has.
pub data Span { first: Place, last: Place, partial_at_start: u8 = 0, partial_at_end: u8 = 0 }
  where not last.is_before(first)

fn Span.meets(self, other: Span) -> Bool {
  not (@last.is_before(other.first) or other.last.is_before(@first))
}

// How much of a citation lies in a run. It's unknown if, say, one gives only a volume and the other
// only years. In a partial volume or year, even one issue is never more than part.
pub type Overlap = apart | unknown | part | whole

fn Span.overlap(self, unit: Int, issue: Number?) -> Overlap {
  first = Place { unit, issue: issue else 1 }
  last = Place { unit, issue: issue else max_number }
  if last.is_before(@first) or @last.is_before(first) { return :apart }
  is_partial = unit - @partial_at_start < @first.unit or unit + @partial_at_end > @last.unit
  if is_partial or first.is_before(@first) or @last.is_before(last) { :part } else { :whole }
}

// An unbroken stretch of a journal, described in each of the ways that the statement gives.
pub data Run {
  volumes: Span? = none,
  numbers: Span? = none,
  years: Span? = none,
  series: SeriesNumber? = none,
}

fn Run.is_outside(self, series: SeriesNumber?) -> Bool {
  @series is not none and series is not none and @series != series
}

pub fn Run.overlap(self, cited: Citation) -> Overlap {
  claim (result is :unknown) == not @is_comparable_with(cited)
  claim (result is :part | :whole) == @lists_some_of(cited)
  claim (result is :whole) == @lists_all_of(cited)

  proof ends_decide(self, cited)

  if @is_outside(cited.series) { return :apart }
  if @volumes is some(span) and cited.volume is some(volume) {
    return span.overlap(volume, cited.issue)
  }

  if @numbers is some(span) and cited.volume is none and cited.issue is not none {
    return span.overlap(0, cited.issue)
  }

  // Straight-through numbers don't say which of a volume's own issues they are.
  issue = if @numbers is none { cited.issue } else { none }
  if @years is some(span) and cited.year is some(year) { return span.overlap(year, issue) }
  :unknown
}

// Whether a `lacks` of this run takes away all of what's cited. A citation with a volume may still
// give the straight-through number, and is taken to if the run has both that number and its year.
pub fn Run.takes_away(self, cited: Citation) -> Bool {
  claim result == @stops(cited)

  overlap = @overlap(cited)
  if overlap is not :part { return overlap is :whole }
  (some(numbers), some(issue)) = (@numbers, cited.issue) else return false
  (some(years), some(year)) = (@years, cited.year) else return false
  numbers.overlap(0, issue) is :whole and years.overlap(year, issue) is :whole
}

// Whether two runs surely have an issue in common.
pub fn Run.meets(self, other: Run) -> Bool {
  if @is_outside(other.series) { return false }
  if @volumes is some(own) and other.volumes is some(others) { return own.meets(others) }
  if @numbers is some(own) and other.numbers is some(others) { return own.meets(others) }
  @years is some(own) and other.years is some(others) and own.meets(others)
}

// Whether a library that holds this run has at least some of what's cited. The year has to agree
// too, since a journal may start a new series and use its volume numbers again.
pub fn Run.reaches(self, cited: Citation) -> Bool {
  claim result == (@lists_some_of(cited) and @fits_year_of(cited))

  if @years is some(span) and cited.year is some(year) {
    if year < span.first.unit or year > span.last.unit { return false }
  }

  @overlap(cited) is :part | :whole
}

// Whether this run surely has all of what's cited. If only one of them has a series, it takes years
// on both to show that it's the same one.
pub fn Run.has_all_of(self, cited: Citation) -> Bool {
  is_same_series = @series == cited.series or (@years is not none and cited.year is not none)
  is_same_series and @reaches(cited) and @overlap(cited) is :whole
}

// Whether the gap may be in this run, if its year may be one off.
pub fn Run.is_near(self, gap: Citation) -> Bool {
  if @years is some(span) and gap.year is some(year) {
    if year + 1 < span.first.unit or year - 1 > span.last.unit { return false }
  }

  @overlap(gap) is not :apart
}
