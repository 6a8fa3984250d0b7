// Tells a journal's series apart, by their names or else by their years.
part of holdings

pub fn Holdings.names_series(self) -> Bool { @held.any(run => run.series is not none) }

// A citation with the series that it takes at one library. Only `Holdings.resolve` makes one. The
// methods of Holdings that take a plain Citation resolve it themselves.
pub type Resolved { pub readonly cited: Citation }

// A citation with a year and no series takes the one that all the runs with that year are in.
pub fn Holdings.resolve(self, cited: Citation) -> Resolved {
  claim result.cited == @taken(cited)
  claim result.cited == Citation { ..cited, series: result.cited.series }
  claim if cited.series is not none { result.cited == cited }
  claim if cited.series is none {
    every number: SeriesNumber {
      (result.cited.series == number)
        == (@held.any(run => run.dates(cited))
          and @held.all(run => not run.dates(cited) or run.series == number))
    }
  }

  Resolved { cited: Citation { ..cited, series: cited.series else @series_by_year(cited) } }
}

fn Holdings.series_by_year(self, cited: Citation) -> SeriesNumber? {
  if cited.year is none or not @names_series() { return none }
  first = try @held.first_where(run => run.years is not none and run.reaches(cited))
  is_only_one =
    @held.all(run => run.series == first.series or run.years is none or not run.reaches(cited))
  if is_only_one { first.series } else { none }
}

// The years that may belong to a citation's series. A gap or a `lacks` that has years, and none of
// these, is about a namesake in another series. But if both name a series, that alone decides.
pub data SeriesWindow {
  series: SeriesNumber? = none,
  first_year: Int = Int.min_value(),
  last_year: Int = Int.max_value(),
}

pub fn SeriesWindow.may_have_gap(self, gap: Citation) -> Bool {
  if @series is not none and gap.series is not none { return @series == gap.series }
  year = gap.year else return true
  @first_year <= year <= @last_year
}

fn SeriesWindow.may_have_run(self, run: Run) -> Bool {
  if @series is not none and run.series is not none { return @series == run.series }
  span = run.years else return true
  @first_year <= span.last.unit and span.first.unit <= @last_year
}

// How many years a citation may lie outside a run, and still be in its series.
pub type Leeway = Int where 0 <= it <= 1

// Only a held run with years of its own shows where a series begins and ends. The years next to the
// cited one always count, since a volume may be cited a year off.
pub fn Holdings.window_of(self, wanted: Resolved, leeway: Leeway = 0) -> SeriesWindow {
  claim result.series == wanted.cited.series
  claim every from: Int {
    every to: Int {
      if Int.min_value() <= from <= to <= Int.max_value() {
        (to < result.first_year or from > result.last_year)
          == @sets_apart(wanted.cited, from, to, leeway)
      }
    }
  }

  cited = wanted.cited
  var window = SeriesWindow { series: cited.series }
  year = cited.year else return window
  for done, run in @held {
    invariant every from: Int {
      every to: Int {
        if Int.min_value() <= from <= to <= Int.max_value() {
          (to < window.first_year or from > window.last_year)
            == any i in 0..done { @held[i].sets_apart(cited, from, to, leeway) }
        }
      }
    }

    span = run.years else continue
    if span.first.unit <= year + leeway
        and year - leeway <= span.last.unit
        and run.overlap(cited) is :part | :whole {
      window.first_year = max(window.first_year, min(span.first.unit, year - 1))
      window.last_year = min(window.last_year, max(span.last.unit, year + 1))
    }
  }

  window
}
