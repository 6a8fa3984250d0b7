// Tells a journal's series apart, by their names or else by their years.
part of holdings

pub fn Holdings.names_series(self) -> Bool { @held.any(run => run.series is not none) }

// The citation with the series that it takes at this library. Runs are compared with that.
pub fn Holdings.with_series(self, cited: Citation) -> Citation {
  claim result == @taken(cited)
  claim result == Citation { ..cited, series: result.series }
  claim if cited.series is not none { result == cited }
  claim if cited.series is none {
    every number: SeriesNumber {
      (result.series == number)
        == (@held.any(run => run.dates(cited))
          and @held.all(run => not run.dates(cited) or run.series == number))
    }
  }

  if cited.series is not none or cited.year is none or not @names_series() { return cited }
  first = @held.first_where(run => run.years is not none and run.reaches(cited)) else return cited
  is_only_one =
    @held.all(run => run.series == first.series or run.years is none or not run.reaches(cited))
  if is_only_one { Citation { ..cited, series: first.series } } else { cited }
}

// A citation's series, and the years that may belong to it. Unless both have a number to go by, a
// gap or a `lacks` that has years, and none of these, is about a namesake in another series.
pub data Series {
  number: SeriesNumber? = none,
  first: Int = Int.min_value(),
  last: Int = Int.max_value(),
}

pub fn Series.may_have_gap(self, gap: Citation) -> Bool {
  if @number is not none and gap.series is not none { return @number == gap.series }
  year = gap.year else return true
  @first <= year <= @last
}

fn Series.may_have_run(self, run: Run) -> Bool {
  if @number is not none and run.series is not none { return @number == run.series }
  span = run.years else return true
  @first <= span.last.unit and span.first.unit <= @last
}

// How many years a citation may lie outside a run, and still be in its series.
pub type Leeway = Int where 0 <= it <= 1

// Only a held run with years of its own shows where a series begins and ends. The years next to the
// cited one always count, since a volume may be cited a year off.
pub fn Holdings.series_of(self, cited: Citation, leeway: Leeway = 0) -> Series {
  claim result.number == cited.series
  claim every from: Int {
    every to: Int {
      if Int.min_value() <= from <= to <= Int.max_value() {
        (to < result.first or from > result.last) == @sets_apart(cited, from, to, leeway)
      }
    }
  }

  var series = Series { number: cited.series }
  year = cited.year else return series
  for done, run in @held {
    invariant every from: Int {
      every to: Int {
        if Int.min_value() <= from <= to <= Int.max_value() {
          (to < series.first or from > series.last)
            == any i in 0..done { @held[i].sets_apart(cited, from, to, leeway) }
        }
      }
    }

    span = run.years else continue
    if span.first.unit <= year + leeway
        and year - leeway <= span.last.unit
        and run.overlap(cited) is :part | :whole {
      series.first = max(series.first, min(span.first.unit, year - 1))
      series.last = min(series.last, max(span.last.unit, year + 1))
    }
  }

  series
}
