// A run as a statement writes it, and the issues that it comes to.
import ./citation { Number, Year, max_number }
import ./holdings { Place, Run, Span }
import ./tokens { Problem }

// What a run is counted in.
pub type Scale = volumes | years | numbers

// One end of a run, as it's written. Its unit is as in a Place.
pub data End { unit: Int, issues: Issues? = none }

// One issue, or two that came out as one, as no.3/4 did.
pub data Issues { first: Number, last: Number }

// A run as it's written. It has no `last` if it's still being received.
pub data Range { scale: Scale, first: End, last: End? }

// Years in parentheses.
pub type Dates = single(Year) | between(Year, Year) | since(Year)

// The unit at which a run that's still being received ends.
pub const open_end = max_number

fn Range.is_in_one_unit(self) -> Bool { @scale is not :numbers and @last?.unit == @first.unit }

pub fn Range.is_issues_of_one_unit(self) -> Bool { @is_in_one_unit() and @first.issues is not none }

// The range's issues, from and through these units.
fn Range.span(self, first_unit: Int, last_unit: Int) -> Span {
  first = Place { unit: first_unit, issue: @first.issues?.first else 1 }
  last = Place { unit: last_unit, issue: @last?.issues?.last else max_number }

  // Neither "no.4-3/4" nor "no.3/4-3" runs forward.
  if Place { ..last, issue: @last?.issues?.first else max_number }.is_before(first)
      or last.is_before(Place { ..first, issue: @first.issues?.last else 1 }) {
    fail Problem.backwards
  }

  Span { first, last }
}

fn Range.years(self, dates: Dates) -> Span {
  // "v.3-19(2006)" dates only one end, and "v.3:no.2-19(1990-2006)" may end at v.19.
  (fit, first, last): (Bool, Int, Int) = match dates {
    :single(year) => (@is_in_one_unit() or @last == @first, year, year)
    :between(from, to) =>
      (@last is not none and (from == to or not @is_issues_of_one_unit()), from, to)
    :since(from) => (@last is none, from, open_end)
  }

  if not fit { fail Problem.unclear_years }
  @span(first, last)
}

pub fn to_run(range: Range, dates: Dates?) -> Run {
  span = range.span(range.first.unit, range.last?.unit else open_end)
  years = if dates is some(given) { some(range.years(given)) } else { none }
  match range.scale {
    :volumes => Run { volumes: span, years }
    :numbers => Run { numbers: span, years }
    :years => Run { years: span }
  }
}
