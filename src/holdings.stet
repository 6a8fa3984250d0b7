// What a holdings statement means, and whether it includes a citation.
import json { Json }
import ./citation { Citation, Number, max_number }

// One issue. Its unit is a volume or a year, or 0 if issues are numbered straight through.
pub data Place { unit: Int, issue: Number }

pub fn Place.is_before(self, other: Place) -> Bool {
  @unit < other.unit or (@unit == other.unit and @issue < other.issue)
}

// The issues from `first` through `last`. A statement doesn't say how many issues a volume has, so
// a whole one ends at `max_number`.
pub data Span { first: Place, last: Place } where not last.is_before(first)

spec fn Span.has(self, unit: Int, issue: Int) -> Bool {
  (unit > @first.unit or (unit == @first.unit and issue >= @first.issue))
    and (unit < @last.unit or (unit == @last.unit and issue <= @last.issue))
}

// How much of a citation lies in a run. It's unknown if, say, one gives only a volume and the other
// only years.
pub type Overlap = apart | unknown | part | whole

fn Span.overlap(self, unit: Int, issue: Number?) -> Overlap {
  first = Place { unit, issue: issue else 1 }
  last = Place { unit, issue: issue else max_number }
  if last.is_before(@first) or @last.is_before(first) { return :apart }
  if first.is_before(@first) or @last.is_before(last) { :part } else { :whole }
}

// An unbroken stretch of a journal, described in each of the ways that the statement gives.
pub data Run { volumes: Span? = none, numbers: Span? = none, years: Span? = none }

pub fn Run.overlap(self, cited: Citation) -> Overlap {
  claim (result is :unknown) == not @is_comparable_with(cited)
  claim (result is :part | :whole) == @lists_some_of(cited)
  claim (result is :whole) == @lists_all_of(cited)

  proof ends_decide(self, cited)

  if @volumes is some(span) and cited.volume is some(volume) {
    return span.overlap(volume, cited.issue)
  }

  if @numbers is some(span) and cited.volume is none and cited.issue is not none {
    return span.overlap(0, cited.issue)
  }

  if @years is some(span) and cited.year is some(year) { return span.overlap(year, cited.issue) }
  :unknown
}

// Whether two runs surely have an issue in common.
pub fn Run.meets(self, other: Run) -> Bool {
  for pair in [(@volumes, other.volumes), (@numbers, other.numbers), (@years, other.years)] {
    if pair is (some(a), some(b)) {
      return not (a.last.is_before(b.first) or b.last.is_before(a.first))
    }
  }

  false
}

// Whether a library that holds this run has at least some of what's cited. The year has to agree
// too, since a journal may start a new series and use its volume numbers again.
fn Run.reaches(self, cited: Citation) -> Bool {
  claim result == (@lists_some_of(cited) and @fits_year_of(cited))

  if @years is some(span) and cited.year is some(year) {
    if year < span.first.unit or year > span.last.unit { return false }
  }

  @overlap(cited) is :part | :whole
}

// `lacking` and `doubted` take precedence over `held`. A run that's marked uncertain is both held
// and doubted.
pub data Holdings { held: List<Run> = [], lacking: List<Run> = [], doubted: List<Run> = [] }

pub type Coverage = absent | uncertain | definite
pub Coverage is Json

pub fn Holdings.coverage(self, cited: Citation) -> Coverage {
  claim (result is not :absent) == @may_have(cited)
  claim (result is :definite) == @surely_has(cited)

  // A holder lists at least one issue of what's cited, and doesn't say that it lacks a cited issue.
  claim if result is not :absent { @held.any(run => run.lists_some_of(cited)) }

  claim if result is not :absent and cited.issue is some(issue) {
    @lacking.all(run => not run.lists(cited, issue))
  }

  // A library that lists an issue by its number, and doesn't say that it lacks it, is a holder.
  claim if cited.issue is some(issue) and cited.year is none {
    if @held.any(run => run.lists(cited, issue))
        and @lacking.all(run => not run.lists(cited, issue)) {
      result is not :absent
    }
  }

  // Whichever issue the article turns out to be in, a definite holder has it.
  claim if result is :definite {
    every issue: Int {
      if may_mean(cited, issue) {
        @held.any(run => run.lists(cited, issue))
          and @lacking.all(run => not run.lists(cited, issue))
          and @doubted.all(run => not run.lists(cited, issue))
      }
    }
  }

  if not @held.any(run => run.reaches(cited)) or @lacks(cited) { return :absent }
  is_definite = @held.any(run => run.reaches(cited) and run.overlap(cited) is :whole)
    and @lacking.all(run => run.overlap(cited) is :apart)
    and @doubted.all(run => run.overlap(cited) is :apart)
  if is_definite { :definite } else { :uncertain }
}

// Whether the statement shows that none of this is held. It takes more than an absent coverage,
// which may only mean that the two can't be compared.
pub fn Holdings.rules_out(self, cited: Citation) -> Bool {
  claim if result { @coverage(cited) is :absent }
  claim result == (@says_it_lacks(cited) or @held.all(run => run.leaves_out(cited)))

  @lacks(cited) or @held.all(run => run.overlap(cited) is :apart)
}

pub fn Holdings.is_numbered_straight_through(self) -> Bool {
  @held.all(run => run.numbers is not none)
}

// Whether only runs that are numbered straight through have what's cited.
pub fn Holdings.finds_by_number(self, cited: Citation) -> Bool {
  claim result == @has_only_by_number(cited)

  @held.all(run => run.numbers is not none or not run.reaches(cited))
}

// Whether the statement names all of this as lacking.
pub fn Holdings.lacks(self, cited: Citation) -> Bool {
  claim result == @says_it_lacks(cited)

  @lacking.any(run => run.overlap(cited) is :whole)
}

// The rest is for claims. It says what holdings mean an issue at a time, and calls none of the code
// above.

// A run has some of what's cited in a year that fits, and no `lacks` takes all of it away.
pub spec fn Holdings.may_have(self, cited: Citation) -> Bool {
  @held.any(run => run.lists_some_of(cited) and run.fits_year_of(cited))
    and not @says_it_lacks(cited)
}

// A run has all of what's cited in a year that fits, and nothing lacking or doubted could be in it.
pub spec fn Holdings.surely_has(self, cited: Citation) -> Bool {
  @held.any(run => run.lists_all_of(cited) and run.fits_year_of(cited))
    and @lacking.all(run => run.leaves_out(cited))
    and @doubted.all(run => run.leaves_out(cited))
}

pub spec fn Holdings.says_it_lacks(self, cited: Citation) -> Bool {
  @lacking.any(run => run.lists_all_of(cited))
}

pub spec fn Holdings.has_only_by_number(self, cited: Citation) -> Bool {
  every run in @held {
    if run.lists_some_of(cited) and run.fits_year_of(cited) { run.numbers is not none }
  }
}

// An earlier statement named it as lacking. This one includes it, and has no new `lacks` that
// can't be compared with it.
pub spec fn Holdings.puts_back(self, cited: Citation, earlier: Holdings) -> Bool {
  earlier.says_it_lacks(cited)
    and @may_have(cited)
    and @lacking.all(run => run.is_comparable_with(cited) or earlier.lacking.has(run))
}

spec fn may_mean(cited: Citation, issue: Int) -> Bool {
  1 <= issue <= max_number and (cited.issue is none or cited.issue == issue)
}

// Whether the run has this issue of the cited volume or year.
spec fn Run.lists(self, cited: Citation, issue: Int) -> Bool {
  if @volumes is some(span) and cited.volume is some(volume) { return span.has(volume, issue) }
  if @numbers is some(span) and cited.volume is none and cited.issue is not none {
    return span.has(0, issue)
  }

  @years is some(span) and cited.year is some(year) and span.has(year, issue)
}

spec fn Run.lists_some_of(self, cited: Citation) -> Bool {
  any issue: Int { may_mean(cited, issue) and @lists(cited, issue) }
}

spec fn Run.lists_all_of(self, cited: Citation) -> Bool {
  every issue: Int {
    if may_mean(cited, issue) { @lists(cited, issue) }
  }
}

spec fn Run.leaves_out(self, cited: Citation) -> Bool {
  @is_comparable_with(cited) and not @lists_some_of(cited)
}

// Both give a volume, a year or a straight-through number.
spec fn Run.is_comparable_with(self, cited: Citation) -> Bool {
  (@volumes is not none and cited.volume is not none)
    or (@years is not none and cited.year is not none)
    or (@numbers is not none and cited.volume is none and cited.issue is not none)
}

spec fn Run.fits_year_of(self, cited: Citation) -> Bool {
  if @years is some(span) and cited.year is some(year) {
    span.first.unit <= year <= span.last.unit
  } else {
    true
  }
}

// A run is unbroken. So if it has any of a volume or a year, it has its first issue there, or else
// begins within it. And if it has the first issue and the last, it has them all.
proof fn ends_decide(run: Run, cited: Citation) {
  spec first = cited.issue else 1
  spec last = cited.issue else max_number
  claim run.lists_all_of(cited) == (run.lists(cited, first) and run.lists(cited, last))
  claim run.lists_some_of(cited)
    == (run.lists(cited, first)
      or (cited.issue is none
        and run.volumes is some(volumes)
        and run.lists(cited, volumes.first.issue))
      or (cited.issue is none and run.years is some(years) and run.lists(cited, years.first.issue)))
}
