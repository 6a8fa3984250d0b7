// What a holdings statement means, and whether it includes a citation.
import json { Json }
import ./citation { Citation, Number, SeriesNumber, differ, max_number }

// One issue. Its unit is a volume or a year, or 0 if issues are numbered straight through.
pub data Place { unit: Int, issue: Number }

pub fn Place.is_before(self, other: Place) -> Bool {
  @unit < other.unit or (@unit == other.unit and @issue < other.issue)
}

// The issues from `first` through `last`. A statement doesn't say how many issues a volume has, so
// a whole one ends at `max_number`. Of the partial volumes or years at each end, it doesn't say
// which issues it has.
pub data Span { first: Place, last: Place, partial_at_start: u8 = 0, partial_at_end: u8 = 0 }
  where not last.is_before(first)

spec fn Span.has(self, unit: Int, issue: Int) -> Bool {
  (unit > @first.unit or (unit == @first.unit and issue >= @first.issue))
    and (unit < @last.unit or (unit == @last.unit and issue <= @last.issue))
}

spec fn Span.is_partial_at(self, unit: Int) -> Bool {
  @first.unit <= unit < @first.unit + @partial_at_start
    or @last.unit - @partial_at_end < unit <= @last.unit
}

// How much of a citation lies in a run. It's unknown if, say, one gives only a volume and the other
// only years. In a partial volume or year, even one issue is never more than part.
pub type Overlap = apart | unknown | part | whole

fn Span.overlap(self, unit: Int, issue: Number?) -> Overlap {
  first = Place { unit, issue: issue else 1 }
  last = Place { unit, issue: issue else max_number }
  if last.is_before(@first) or @last.is_before(first) { return :apart }
  is_partial = unit - @partial_at_start < @first.unit or unit + @partial_at_end > @last.unit
  if is_partial or first.is_before(@first) or @last.is_before(last) { :part } else { :whole }
}

// An unbroken stretch of a journal, described in each of the ways that the statement gives.
pub data Run {
  volumes: Span? = none,
  numbers: Span? = none,
  years: Span? = none,
  series: SeriesNumber? = none,
}

fn Run.is_outside(self, series: SeriesNumber?) -> Bool {
  @series is not none and series is not none and @series != series
}

pub fn Run.overlap(self, cited: Citation) -> Overlap {
  claim (result is :unknown) == not @is_comparable_with(cited)
  claim (result is :part | :whole) == @lists_some_of(cited)
  claim (result is :whole) == @lists_all_of(cited)

  proof ends_decide(self, cited)

  if @is_outside(cited.series) { return :apart }
  if @volumes is some(span) and cited.volume is some(volume) {
    return span.overlap(volume, cited.issue)
  }

  if @numbers is some(span) and cited.volume is none and cited.issue is not none {
    return span.overlap(0, cited.issue)
  }

  // Straight-through numbers don't say which of a volume's own issues they are.
  issue = if @numbers is none { cited.issue } else { none }
  if @years is some(span) and cited.year is some(year) { return span.overlap(year, issue) }
  :unknown
}

// Whether a `lacks` of this run takes away all of what's cited. A citation with a volume may still
// give the straight-through number, and is taken to if the run has both that number and its year.
fn Run.takes_away(self, cited: Citation) -> Bool {
  claim result == @stops(cited)

  overlap = @overlap(cited)
  if overlap is not :part { return overlap is :whole }
  (some(numbers), some(issue)) = (@numbers, cited.issue) else return false
  (some(years), some(year)) = (@years, cited.year) else return false
  numbers.overlap(0, issue) is :whole and years.overlap(year, issue) is :whole
}

// Whether two runs surely have an issue in common.
pub fn Run.meets(self, other: Run) -> Bool {
  if @is_outside(other.series) { return false }
  for pair in [(@volumes, other.volumes), (@numbers, other.numbers), (@years, other.years)] {
    if pair is (some(a), some(b)) {
      return not (a.last.is_before(b.first) or b.last.is_before(a.first))
    }
  }

  false
}

// Whether a library that holds this run has at least some of what's cited. The year has to agree
// too, since a journal may start a new series and use its volume numbers again.
fn Run.reaches(self, cited: Citation) -> Bool {
  claim result == (@lists_some_of(cited) and @fits_year_of(cited))

  if @years is some(span) and cited.year is some(year) {
    if year < span.first.unit or year > span.last.unit { return false }
  }

  @overlap(cited) is :part | :whole
}

// Whether this run surely has all of what's cited. If only one of them has a series, it takes years
// on both to show that it's the same one.
fn Run.has_all_of(self, cited: Citation) -> Bool {
  is_same_series = @series == cited.series or (@years is not none and cited.year is not none)
  is_same_series and @reaches(cited) and @overlap(cited) is :whole
}

// The other lists take precedence over `held`. A held run that's marked uncertain is in `doubted`
// too, and a `lacks` that's marked so is only in `maybe_lacking`.
pub data Holdings {
  held: List<Run> = [],
  doubted: List<Run> = [],
  lacking: List<Run> = [],
  maybe_lacking: List<Run> = [],
}

pub fn Holdings.names_series(self) -> Bool { @held.any(run => run.series is not none) }

// The citation with the series that it takes at this library. Runs are compared with that.
pub fn Holdings.with_series(self, cited: Citation) -> Citation {
  claim result == @taken(cited)
  claim result == Citation { ..cited, series: result.series }
  claim if cited.series is not none { result == cited }
  claim if cited.series is none {
    every number: SeriesNumber {
      (result.series == number)
        == (@held.any(run => run.dates(cited))
          and @held.all(run => not run.dates(cited) or run.series == number))
    }
  }

  if cited.series is not none or cited.year is none or not @names_series() { return cited }
  first = @held.first_where(run => run.years is not none and run.reaches(cited)) else return cited
  is_only_one =
    @held.all(run => run.series == first.series or run.years is none or not run.reaches(cited))
  if is_only_one { Citation { ..cited, series: first.series } } else { cited }
}

// A citation's series, and the years that may belong to it. Unless both have a number to go by, a
// gap or a `lacks` that has years, and none of these, is about a namesake in another series.
pub data Series {
  number: SeriesNumber? = none,
  first: Int = Int.min_value(),
  last: Int = Int.max_value(),
}

pub fn Series.may_have_gap(self, gap: Citation) -> Bool {
  if @number is not none and gap.series is not none { return @number == gap.series }
  year = gap.year else return true
  @first <= year <= @last
}

fn Series.may_have_run(self, run: Run) -> Bool {
  if @number is not none and run.series is not none { return @number == run.series }
  span = run.years else return true
  @first <= span.last.unit and span.first.unit <= @last
}

// How many years a citation may lie outside a run, and still be in its series.
pub type Leeway = Int where 0 <= it <= 1

// Only a held run with years of its own shows where a series begins and ends. The years next to the
// cited one always count, since a volume may be cited a year off.
pub fn Holdings.series_of(self, cited: Citation, leeway: Leeway = 0) -> Series {
  claim result.number == cited.series
  claim every from: Int {
    every to: Int {
      if Int.min_value() <= from <= to <= Int.max_value() {
        (to < result.first or from > result.last) == @sets_apart(cited, from, to, leeway)
      }
    }
  }

  var series = Series { number: cited.series }
  year = cited.year else return series
  for done, run in @held {
    invariant every from: Int {
      every to: Int {
        if Int.min_value() <= from <= to <= Int.max_value() {
          (to < series.first or from > series.last)
            == any i in 0..done { @held[i].sets_apart(cited, from, to, leeway) }
        }
      }
    }

    span = run.years else continue
    if span.first.unit <= year + leeway
        and year - leeway <= span.last.unit
        and run.overlap(cited) is :part | :whole {
      series.first = max(series.first, min(span.first.unit, year - 1))
      series.last = min(series.last, max(span.last.unit, year + 1))
    }
  }

  series
}

pub type Coverage = absent | uncertain | definite
pub Coverage is Json

pub fn Holdings.coverage(self, given: Citation) -> Coverage {
  claim (result is not :absent) == @may_have(given)
  claim (result is :definite) == @surely_has(given)
  spec wanted = @taken(given)

  // A holder lists at least one issue of what's cited, and doesn't say that it lacks a cited issue
  // of that series.
  claim if result is not :absent { @held.any(run => run.lists_some_of(wanted)) }

  claim if result is not :absent and wanted.issue is some(issue) {
    @lacking.all(
      run => not run.lists(wanted, issue)
        or run.is_partial_for(wanted)
        or @is_other_series(run, wanted, leeway: 0)
    )
  }

  // A library that lists an issue by its number, and doesn't say that it lacks it, is a holder.
  claim if wanted.issue is some(issue) and wanted.year is none {
    if @held.any(run => run.lists(wanted, issue))
        and @lacking.all(run => not run.lists(wanted, issue)) {
      result is not :absent
    }
  }

  // Whichever issue the article turns out to be in, a definite holder has it, and not just in a
  // partial volume or year.
  claim if result is :definite {
    every issue: Int {
      if may_mean(wanted, issue) {
        @held.any(run => run.lists(wanted, issue) and not run.is_partial_for(wanted))
          and @lacking.all(
            run => not run.lists(wanted, issue) or @is_other_series(run, wanted, leeway: 0)
          )
          and @maybe_lacking.all(
            run => not run.lists(wanted, issue) or @is_other_series(run, wanted, leeway: 0)
          )
          and @doubted.all(run => not run.lists(wanted, issue))
      }
    }
  }

  cited = @with_series(given)
  if not @held.any(run => run.reaches(cited)) { return :absent }
  series = @series_of(cited)
  if @lacking.any(run => run.takes_away(cited) and series.may_have_run(run)) { return :absent }

  is_definite = @held.any(run => run.has_all_of(cited))
    and @lacking.all(run => run.overlap(cited) is :apart or not series.may_have_run(run))
    and @maybe_lacking.all(run => run.overlap(cited) is :apart or not series.may_have_run(run))
    and @doubted.all(run => run.overlap(cited) is :apart)
  if is_definite { :definite } else { :uncertain }
}

// Whether the statement shows that none of a gap is held. It takes more than an absent coverage,
// which may only mean that the two can't be compared.
pub fn Holdings.rules_out(self, cited: Citation) -> Bool {
  claim if result { @coverage(cited) is :absent }
  claim result == (@owns_up_to(@taken(cited)) or @held.all(run => run.leaves_out(cited)))

  @names_gap(@with_series(cited)) or @held.all(run => run.overlap(cited) is :apart)
}

pub fn Holdings.is_numbered_straight_through(self) -> Bool {
  @held.all(run => run.numbers is not none)
}

// Whether only runs that are numbered straight through have what's cited.
pub fn Holdings.finds_by_number(self, given: Citation) -> Bool {
  claim result == @has_only_by_number(given)

  cited = @with_series(given)
  @held.all(run => run.numbers is not none or not run.reaches(cited))
}

// Whether a run that's numbered straight through may have what's cited, which has to come from
// `with_series`.
pub fn Holdings.may_number(self, cited: Citation) -> Bool {
  claim result == @may_have_by_number(cited)

  @held.any(
    run => run.numbers is not none and (run.reaches(cited) or run.overlap(cited) is :unknown)
  )
}

// Whether the statement names all of a gap as lacking, in each series that it may be in. The gap
// has to come from `with_series`. One that's dated a year outside a run still hides that run's
// volume, so it counts as being in that series.
fn Holdings.names_gap(self, gap: Citation) -> Bool {
  claim result == @owns_up_to(gap)

  series = @series_of(gap, leeway: 1)
  var lacking_in = Set<SeriesNumber>()
  for done, run in @lacking {
    invariant every i in 0..done {
      if @is_lacks_of(@lacking[i], gap) {
        gap.series is none and @lacking[i].series is some(number) and lacking_in.has(number)
      }
    }

    invariant every number in lacking_in {
      any i in 0..done {
        @is_lacks_of(@lacking[i], gap) and @lacking[i].series == number
      }
    }

    if run.takes_away(gap) and series.may_have_run(run) {
      if gap.series is not none { return true }
      lacking_in.add(run.series else return true)
    }
  }

  not lacking_in.is_empty() and @may_have_only_in(lacking_in, gap)
}

// Whether each held run that may have the gap is in one of these series.
fn Holdings.may_have_only_in(self, numbers: Set<SeriesNumber>, gap: Citation) -> Bool {
  @held.all(run => not run.is_near(gap) or (run.series is some(number) and numbers.has(number)))
}

// Whether the gap may be in this run, if its year may be one off.
fn Run.is_near(self, gap: Citation) -> Bool {
  if @years is some(span) and gap.year is some(year) {
    if year + 1 < span.first.unit or year - 1 > span.last.unit { return false }
  }

  @overlap(gap) is not :apart
}

// The rest is for claims. It says what holdings mean an issue at a time, and calls none of the code
// above.

// What's cited, with the series that it takes from the runs that date it.
pub spec fn Holdings.taken(self, cited: Citation) -> Citation {
  opaque
  if cited.series is none
      and @held.first_where(run => run.dates(cited)) is some(first)
      and every run in @held {
        if run.dates(cited) { run.series == first.series }
      } {
    Citation { ..cited, series: first.series }
  } else {
    cited
  }
}

// A run has some of what's cited in a year that fits, and no `lacks` takes all of it away.
pub spec fn Holdings.may_have(self, given: Citation) -> Bool {
  cited = @taken(given)
  @held.any(run => run.lists_some_of(cited) and run.fits_year_of(cited))
    and not @says_it_lacks(cited)
}

// A run has all of what's cited in a year that fits, and nothing lacking or doubted could be in it.
pub spec fn Holdings.surely_has(self, given: Citation) -> Bool {
  cited = @taken(given)
  @held.any(
    run => run.lists_all_of(cited)
      and run.fits_year_of(cited)
      and not run.may_be_other_series(cited)
  )
    and @lacking.all(run => run.leaves_out(cited) or @is_other_series(run, cited, leeway: 0))
    and @maybe_lacking.all(run => run.leaves_out(cited) or @is_other_series(run, cited, leeway: 0))
    and @doubted.all(run => run.leaves_out(cited))
}

spec fn Holdings.says_it_lacks(self, cited: Citation) -> Bool {
  @lacking.any(run => run.stops(cited) and not @is_other_series(run, cited, leeway: 0))
}

// Whether these years of a gap or a `lacks` put it in another series than what's cited.
pub spec fn Holdings.sets_apart(self, cited: Citation, from: Int, to: Int, leeway: Int) -> Bool {
  @held.any(run => run.sets_apart(cited, from, to, leeway))
}

// The run has years of its own, includes what's cited and its year, and has none of these years.
// The cited year is more than one from each of them.
spec fn Run.sets_apart(self, cited: Citation, from: Int, to: Int, leeway: Int) -> Bool {
  @years is some(span)
    and cited.year is some(year)
    and @lists_some_of(cited)
    and span.first.unit - leeway <= year <= span.last.unit + leeway
    and (span.last.unit < from or span.first.unit > to)
    and (year < from - 1 or year > to + 1)
}

spec fn Holdings.is_other_series(self, lacks: Run, cited: Citation, leeway: Int) -> Bool {
  if lacks.series is not none and cited.series is not none { return lacks.series != cited.series }
  lacks.years is some(span) and @sets_apart(cited, span.first.unit, span.last.unit, leeway)
}

pub spec fn Holdings.puts_in_other_series(self, gap: Citation, cited: Citation) -> Bool {
  if gap.series is not none and cited.series is not none { return gap.series != cited.series }
  gap.year is some(year) and @sets_apart(cited, year, year, leeway: 0)
}

// Only one of the two has a series, and they don't both give years.
spec fn Run.may_be_other_series(self, cited: Citation) -> Bool {
  (@series is none) != (cited.series is none) and (@years is none or cited.year is none)
}

// The run has years, and includes some of what's cited and its year.
spec fn Run.dates(self, cited: Citation) -> Bool {
  @years is not none and cited.year is not none and @lists_some_of(cited) and @fits_year_of(cited)
}

pub spec fn Holdings.has_only_by_number(self, given: Citation) -> Bool {
  cited = @taken(given)
  every run in @held {
    if run.lists_some_of(cited) and run.fits_year_of(cited) { run.numbers is not none }
  }
}

pub spec fn Holdings.may_have_by_number(self, cited: Citation) -> Bool {
  @held.any(
    run => run.numbers is not none and not run.leaves_out(cited) and run.fits_year_of(cited)
  )
}

// A `lacks` has all of the gap, and the statement doesn't put it in another series. If the gap has
// no series, that goes for the series of each run that may have it.
spec fn Holdings.owns_up_to(self, gap: Citation) -> Bool {
  @lacking.any(lacks => @is_lacks_of(lacks, gap))
    and (gap.series is not none or @held.all(run => @owns_up_for(run, gap)))
}

spec fn Holdings.owns_up_for(self, run: Run, gap: Citation) -> Bool {
  run.leaves_out(gap)
    or (run.years is some(span)
      and gap.year is some(year)
      and not (span.first.unit - 1 <= year <= span.last.unit + 1))
    or @lacking.any(
      lacks => @is_lacks_of(lacks, gap) and (lacks.series is none or lacks.series == run.series)
    )
}

spec fn Holdings.is_lacks_of(self, lacks: Run, gap: Citation) -> Bool {
  lacks.stops(gap) and not @is_other_series(lacks, gap, leeway: 1)
}

spec fn may_mean(cited: Citation, issue: Int) -> Bool {
  1 <= issue <= max_number and (cited.issue is none or cited.issue == issue)
}

// Whether the run has this issue of the cited volume or year. Straight-through numbers may be any
// of a volume's issues, if they're in its year.
spec fn Run.lists(self, cited: Citation, issue: Int) -> Bool {
  if differ(@series, cited.series) { return false }
  if @volumes is some(span) and cited.volume is some(volume) { return span.has(volume, issue) }
  if @numbers is some(span) and cited.volume is none and cited.issue is not none {
    return span.has(0, issue)
  }

  (some(span), some(year)) = (@years, cited.year) else return false
  if @is_renumbered_by(cited) { @fits_year_of(cited) } else { span.has(year, issue) }
}

// Whether the volume, the number or the year that matches what's cited is partial. For a volume, so
// is a year that has only some of its straight-through numbers.
spec fn Run.is_partial_for(self, cited: Citation) -> Bool {
  if @volumes is some(span) and cited.volume is some(volume) { return span.is_partial_at(volume) }
  if @numbers is some(span) and cited.volume is none and cited.issue is not none {
    return span.is_partial_at(0)
  }

  (some(span), some(year)) = (@years, cited.year) else return false
  span.is_partial_at(year)
    or (@is_renumbered_by(cited) and not (span.has(year, 1) and span.has(year, max_number)))
}

spec fn Run.is_renumbered_by(self, cited: Citation) -> Bool {
  @numbers is not none and cited.volume is not none
}

// As a `lacks`, it has all of what's cited, or has both its straight-through number and its year.
spec fn Run.stops(self, cited: Citation) -> Bool {
  @lists_all_of(cited)
    or (@lists_some_of(cited)
      and (@numbers, cited.issue) is (some(numbers), some(issue))
      and (@years, cited.year) is (some(years), some(year))
      and numbers.has(0, issue)
      and years.has(year, issue)
      and not (numbers.is_partial_at(0) or years.is_partial_at(year)))
}

spec fn Run.lists_some_of(self, cited: Citation) -> Bool {
  any issue: Int { may_mean(cited, issue) and @lists(cited, issue) }
}

spec fn Run.lists_all_of(self, cited: Citation) -> Bool {
  claim if result { @lists(cited, cited.issue else 1) }

  not @is_partial_for(cited) and every issue: Int {
    if may_mean(cited, issue) { @lists(cited, issue) }
  }
}

spec fn Run.leaves_out(self, cited: Citation) -> Bool {
  @is_comparable_with(cited) and not @lists_some_of(cited)
}

// Both give a volume, a year or a straight-through number, or they're in different series.
spec fn Run.is_comparable_with(self, cited: Citation) -> Bool {
  differ(@series, cited.series)
    or (@volumes is not none and cited.volume is not none)
    or (@years is not none and cited.year is not none)
    or (@numbers is not none and cited.volume is none and cited.issue is not none)
}

spec fn Run.fits_year_of(self, cited: Citation) -> Bool {
  if @years is some(span) and cited.year is some(year) {
    span.first.unit <= year <= span.last.unit
  } else {
    true
  }
}

// A run is unbroken. So if it has any of a volume or a year, it has its first issue there, or else
// begins within it. And if it has the first issue and the last, it has them all.
proof fn ends_decide(run: Run, cited: Citation) {
  spec first = cited.issue else 1
  spec last = cited.issue else max_number
  claim run.lists_all_of(cited)
    == (run.lists(cited, first) and run.lists(cited, last) and not run.is_partial_for(cited))
  claim run.lists_some_of(cited)
    == (run.lists(cited, first)
      or (cited.issue is none
        and run.volumes is some(volumes)
        and run.lists(cited, volumes.first.issue))
      or (cited.issue is none and run.years is some(years) and run.lists(cited, years.first.issue)))
}
