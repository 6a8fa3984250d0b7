// A run as a statement writes it, and the issues that it comes to.
import ./citation { Number, Year, max_number }
import ./runs { Place, Run, Span }
import ./tokens { Problem }

// What a run is counted in.
pub type Scale = volumes | years | numbers

type Unit = Int where 0 <= it <= max_number

// One end of a run, as it's written. Its unit is as in a Place.
pub data End {
  unit: Unit,
  issues: Issues? = none,
  is_bracketed: Bool = false,
  has_month: Bool = false,
  is_split: Bool = false,
}

// One issue, or two that came out as one, as no.3/4 did.
pub data Issues { first: Number, last: Number } where first <= last

// A run as it's written. It has no `last` if it's still being received.
pub data Range { scale: Scale, first: End, last: End? }

// A year as it's written. A season counts as a month, and a split year goes on into the next.
pub data Date { year: Year, has_month: Bool, is_split: Bool }

// Years in parentheses.
pub type Dates = single(Date) | between(Date, Date) | since(Date)

// The unit at which a run that's still being received ends.
pub const open_end = max_number

// The same end, counted in years.
pub fn End.dated(self, date: Date) -> End {
  End { ..self, unit: date.year, has_month: date.has_month, is_split: date.is_split }
}

// A month doesn't say which issues it has, so only an issue number makes it exact.
fn End.is_partial(self) -> Bool { @is_bracketed or (@has_month and @issues is none) }

fn End.partial_units(self) -> u8 {
  if @is_split { 2 } else if @is_partial() { 1 } else { 0 }
}

fn End.last_unit(self) -> Int {
  if @is_split { @unit + 1 } else { @unit }
}

fn Range.is_in_one_unit(self) -> Bool { @scale is not :numbers and @last?.unit == @first.unit }

pub fn Range.is_issues_of_one_unit(self) -> Bool { @is_in_one_unit() and @first.issues is not none }

// Neither "no.4-3/4" nor "1990/91-1990" runs forward, but "1990/91:no.2-1991:no.1" does.
fn End.is_before(self, other: End) -> Bool {
  if @unit != other.unit or @is_split != other.is_split {
    return @unit < other.unit or @last_unit() < other.last_unit()
  }

  (some(own), some(others)) = (@issues, other.issues) else return false
  own.first < others.first or own.last < others.last
}

fn Range.span(self) -> Span {
  end = @last else End { unit: open_end }
  if end.is_before(@first) { fail Problem.backwards }
  Span {
    first: Place { unit: @first.unit, issue: @first.issues?.first else 1 },
    last: Place { unit: end.last_unit(), issue: end.issues?.last else max_number },
    partial_at_start: @first.partial_units(),
    partial_at_end: end.partial_units(),
  }
}

fn Range.in_years(self, dates: Dates) -> Range {
  // "v.3-19(2006)" dates only one end, and "v.3:no.2-19(1990-2006)" may end at v.19.
  (fit, first, last) = match dates {
    :single(date) => (@is_in_one_unit() or @last == @first, date, date)
    :between(from, to) =>
      (@last is not none and (from.year == to.year or not @is_issues_of_one_unit()), from, to)
    :since(from) => (@last is none, from, from)
  }

  if not fit { fail Problem.unclear_years }
  Range { scale: :years, first: @first.dated(first), last: @last.map(end => end.dated(last)) }
}

// Issue numbers start again with each volume. So if a run goes on to a later volume within one
// year, they don't say which of that year's issues it has.
fn Range.renumbers_within(self, dates: Dates) -> Bool {
  (some(last), :between(from, to)) = (@last, dates) else return false
  last.unit > @first.unit
    and (from.year == to.year and from.is_split == to.is_split)
    and (@first.issues is not none or last.issues is not none)
}

// Some of this end's year, or of both that it splits, without saying which issues.
fn End.part_of_year(self) -> Span {
  year_count: u8 = if @is_split { 2 } else { 1 }
  Span {
    first: Place { unit: @unit, issue: 1 },
    last: Place { unit: @last_unit(), issue: max_number },
    partial_at_start: year_count,
    partial_at_end: year_count,
  }
}

spec fn Date.last_year(self) -> Int {
  if @is_split { @year + 1 } else { @year }
}

pub fn to_run(range: Range, dates: Dates?) -> Run {
  // Whatever its issues, a run to a later volume is refused only if its years go backwards.
  claim if range.scale is :volumes
      and range.last is some(last)
      and last.unit > range.first.unit
      and dates is some(:between(from, to)) {
    succeeds == (from.year <= to.year and from.last_year() <= to.last_year())
  }

  var span = range.span(), years: Span? = none
  if dates is some(given) {
    dated = range.in_years(given)
    years = if range.renumbers_within(given) { dated.first.part_of_year() } else { dated.span() }

    // A month makes its end's volume partial too, but a split year doesn't.
    if dated.first.is_partial() { span.partial_at_start = 1 }
    if dated.last is some(end) and end.is_partial() { span.partial_at_end = 1 }
  }

  match range.scale {
    :volumes => Run { volumes: span, years }
    :numbers => Run { numbers: span, years }
    :years => Run { years: span }
  }
}
