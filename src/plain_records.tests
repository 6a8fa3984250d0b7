// A plain model of one library's record, for queue.tests. It's written from NOTES.md, and knows
// each issue by name instead of reading any shorthand. A Citation is only data here.
import random
import ./citation { Citation, Number, SeriesNumber, Year }

// The first journal has volumes, and v.7 and v.8 came out in 1994 and 1995. The second numbers its
// issues straight through, and people disagree about the years of no.45 and no.46. Each also
// had an older series, in which the same volumes and numbers came out 40 years earlier. That one
// is series 1, and nobody here cites a series with the other one's year.
pub const issns: List<Text> = ["0028-0836", "0036-8075"]

fn is_numbered(cited: Citation) -> Bool { cited.issue is some(issue) and issue >= 45 }

fn is_old(cited: Citation) -> Bool { cited.year is some(year) and year < 1980 }

fn true_series(cited: Citation) -> SeriesNumber {
  cited.series else if is_old(cited) { 1 } else { 2 }
}

// A statement is a long run or two, with remarks after them. The last two kinds have no remarks.
pub table Base | words: Str {
  volumes      | "v.3-19"
  years        | "1990-2006"
  dated        | "v.3-19 (1990-2006)"
  two_series   | "v.3-19 (1950-1966); v.3-19 (1990-2006)"
  named        | "v.3-19; ser.2:v.3-19"
  named_dated  | "3(1950)-19(1966), n.s. 3(1990)-19(2006)"
  numbers      | "no.1-250"
  renumbered   | "no.1-250 (1950-1966); no.1-250 (1990-2006)"
  nothing      | "none"
  garbled      | "v.3-19 lacks some"
}

// It's lacking, or else held with a doubt.
pub data Remark { cited: Citation, is_lacking: Bool }
pub data Stated { base: Base, remarks: List<Remark> = [] }

pub data PlainRecord {
  stated: Stated,
  last_loaded: Stated? = none,
  gaps: List<Citation> = [],
  is_off: Bool = false,
}

fn Base.is_named(self) -> Bool { self is :named | :named_dated }

// What a remark is written as. A held run has a series just if the long runs do.
fn Stated.written(self, remark: Remark) -> Citation {
  if remark.is_lacking { return remark.cited }
  Citation {
    ..remark.cited,
    series: if @base.is_named() { true_series(remark.cited) } else { none },
  }
}

fn write(cited: Citation) -> Text {
  if cited.series is some(series) {
    return "ser.{series}:{write(Citation { ..cited, series: none })}"
  }

  dates = if cited.year is some(year) { "({year})" } else { "" }
  issue = if cited.issue is some(number) { ":no.{number}" } else { "" }
  if is_numbered(cited) { return "{issue[1..]}{dates}" }
  if cited.volume is some(volume) {
    "v.{volume}{issue}{dates}"
  } else {
    "{cited.year else 0}{issue}"
  }
}

pub fn Stated.text(self) -> Text {
  var statement = "{@base.words}"
  for remark in @remarks {
    run = write(@written(remark))
    statement.add(if remark.is_lacking { "; lacks {run}" } else { "; {run}?" })
  }

  statement
}

// It's flagged if it's garbled, or if one series has a held run of years alone and another of
// volumes with no years.
pub fn Stated.is_flagged(self) -> Bool {
  held = @remarks.filter(remark => not remark.is_lacking).map(remark => @written(remark))
  all_series: List<SeriesNumber?> = [none, 1, 2]
  @base is :garbled or all_series.any(series => {
    runs = held.filter(run => run.series == series and not is_numbered(run))
    (@base is :years or runs.any(run => run.volume is none))
      and (@base is :volumes | :named or runs.any(run => run.year is none))
  })
}

// How much of `wanted` is in `part`. Nobody works out a year from a volume.
type Share = nothing | unknown | some_of_it | all_of_it

fn share(part: Citation, wanted: Citation) -> Share {
  if (part.series, wanted.series) is (some(a), some(b)) and a != b { return :nothing }
  if is_numbered(part) {
    return if part.issue == wanted.issue { :all_of_it } else { :nothing }
  }

  if part.volume is not none and wanted.volume is not none {
    if part.volume != wanted.volume { return :nothing }
  } else if part.year is not none and wanted.year is not none {
    if part.year != wanted.year { return :nothing }
  } else {
    return :unknown
  }

  if part.issue is none or part.issue == wanted.issue { return :all_of_it }
  if wanted.issue is none { :some_of_it } else { :nothing }
}

// Whether a long run with years of its own has it.
fn Base.dates(self, wanted: Citation) -> Bool {
  wanted.year is not none
    and (self is :two_series | :named_dated | :renumbered
      or (self is :years | :dated and not is_old(wanted)))
}

// Whether it's held with a doubt, in a year that fits.
fn Stated.holds(self, remark: Remark, wanted: Citation) -> Bool {
  not remark.is_lacking
    and share(@written(remark), wanted) is :some_of_it | :all_of_it
    and (remark.cited.year is none or wanted.year is none or remark.cited.year == wanted.year)
}

// Whether any held run with years of its own has it.
fn Stated.dates(self, wanted: Citation) -> Bool {
  wanted.year is not none
    and (@base.dates(wanted)
      or @remarks.any(remark => remark.cited.year is not none and @holds(remark, wanted)))
}

// A request or a gap, with the series that it takes here.
fn Stated.taken(self, cited: Citation) -> Citation {
  if @base.is_named() and @dates(cited) {
    Citation { ..cited, series: true_series(cited) }
  } else {
    cited
  }
}

// Whether a gap or a `lacks` is in one series, and the statement dates what's wanted to the other.
fn Stated.tells_apart(self, lost: Citation, wanted: Citation) -> Bool {
  lost.year is not none and is_old(lost) != is_old(wanted) and @dates(wanted)
}

// How much of `wanted` a gap or a `lacks` takes away.
fn Stated.loss(self, lost: Citation, wanted: Citation) -> Share {
  if @tells_apart(lost, wanted) { :nothing } else { share(lost, wanted) }
}

fn Stated.lacks(self, wanted: Citation) -> Bool {
  @remarks.any(remark => remark.is_lacking and @loss(remark.cited, wanted) is :all_of_it)
}

// 2 for a definite holder, 1 for an uncertain one, and 0 for neither.
pub fn PlainRecord.rank(self, asked: Citation) -> Int {
  if @is_off or @stated.is_flagged() { return 0 }
  (wanted, gaps) = (@stated.taken(asked), @gaps.map(gap => @stated.taken(gap)))
  if @stated.lacks(wanted) or gaps.any(gap => @stated.loss(gap, wanted) is :all_of_it) { return 0 }
  is_in_run = match @stated.base {
    :volumes | :named => wanted.volume is not none
    :years => wanted.year is not none and not is_old(wanted)
    :dated => not is_old(wanted)
    :two_series | :named_dated | :numbers | :renumbered => true
    :nothing | :garbled => false
  }

  if not is_in_run {
    return if @stated.remarks.any(remark => @stated.holds(remark, wanted)) { 1 } else { 0 }
  }

  if @stated.base.is_named() != (wanted.series is not none) and not @stated.base.dates(wanted) {
    return 1
  }

  // A gap in no.1 says nothing of a no.2, whatever their volumes.
  is_clear = @stated.remarks.all(
    remark => share(@stated.written(remark), wanted) is :nothing
      or (remark.is_lacking and @stated.tells_apart(remark.cited, wanted))
  )
    and gaps.all(
      gap => @stated.loss(gap, wanted) is :nothing
        or ((gap.issue, wanted.issue) is (some(a), some(b)) and a != b)
    )
  if is_clear { 2 } else { 1 }
}

pub fn PlainRecord.load(edit self, stated: Stated) {
  if @is_off or @last_loaded != stated {
    (@stated, @last_loaded, @is_off) = (stated, stated, false)
  }
}

// The series of the held runs that may have a gap. It's none for a run that doesn't name one.
fn Stated.held_series(self, gap: Citation) -> List<SeriesNumber?> {
  if @base is :named_dated and gap.year is not none { return [true_series(gap)] }
  if @base.is_named() { return [1, 2] }
  is_far = is_old(gap)
    and @base is :years | :dated
    and @remarks.all(
      remark => remark.is_lacking
        or share(@written(remark), gap) is :nothing
        or (remark.cited.year is not none and not is_old(remark.cited))
    )
  if is_far { [] } else { [none] }
}

// Whether it lacks a gap in every series that it may have that gap in.
fn Stated.owns_up(self, gap: Citation) -> Bool {
  lacks = @remarks.filter(remark => remark.is_lacking and @loss(remark.cited, gap) is :all_of_it)
  needed = if gap.series is none { @held_series(gap) } else { [] }
  not lacks.is_empty()
    and needed.all(
      series => lacks.any(remark => remark.cited.series is none or remark.cited.series == series)
    )
}

pub fn PlainRecord.correct(edit self, stated: Stated) { (@stated, @is_off) = (stated, false) }

// Whether the gap can only be compared with the long run by year, and is in no run.
fn Stated.leaves_out(self, gap: Citation) -> Bool {
  is_old(gap)
    and (@base is :years or (@base is :dated and gap.volume is none))
    and @remarks.all(remark => remark.is_lacking or share(@written(remark), gap) is :nothing)
}

pub fn PlainRecord.suggestion(self) -> Stated? {
  to_add =
    @gaps.filter(gap => not @stated.owns_up(@stated.taken(gap)) and not @stated.leaves_out(gap))
  if @stated.base is :nothing or @stated.is_flagged() or to_add.is_empty() { return none }
  Stated {
    ..@stated,
    remarks: @stated.remarks
      + to_add.map(cited => Remark { cited: @stated.taken(cited), is_lacking: true }),
  }
}

// Most are to v.7, so that requests, remarks and gaps often meet.
pub fn random_citation(edit rng: random.Rng, journal: Int) -> Citation {
  earlier = if rng.below(3) == 0 { 40 } else { 0 }
  series: SeriesNumber? = if rng.below(3) > 0 { none } else if earlier > 0 { 1 } else { 2 }
  if journal == 1 {
    years: List<Year?> = [none, Year(1994 - earlier), Year(1995 - earlier)]
    return Citation { issue: Number(45 + rng.below(2)), year: years[rng.below(3)], series }
  }

  volume = if rng.below(5) == 0 { 8 } else { 7 }
  cited = Citation {
    volume: Number(volume),
    issue: Number.of(rng.below(3)),
    year: Year(1987 + volume - earlier),
    series,
  }

  match rng.below(4) {
    0 => cited
    1 => Citation { ..cited, volume: none }
    else => Citation { ..cited, year: none }
  }
}

// The citation, and perhaps what a lender could learn of it at the shelf.
pub fn with_details(edit rng: random.Rng, cited: Citation) -> Citation {
  var known = cited
  if known.issue is none { known.issue = Number.of(rng.below(3)) }
  if rng.below(4) == 0 { known.series = true_series(cited) }
  if rng.below(2) == 0 { return known }
  earlier = if known.series == 1 { 40 } else { 0 }
  if is_numbered(cited) {
    return Citation { ..known, year: cited.year else Year(1994 - earlier) }
  }

  volume = cited.volume else Number(((cited.year else 0) - 1947) % 40)
  Citation { ..known, volume, year: cited.year else Year(1987 + volume - earlier) }
}

pub fn random_statement(edit rng: random.Rng, journal: Int) -> Stated {
  base: Base = match rng.below(16) {
    0 => return Stated { base: :nothing }
    1 => return Stated { base: :garbled }
    2..=8 if journal == 1 => :numbers
    _ if journal == 1 => :renumbered
    2..=3 => :years
    4..=6 => :volumes
    7..=8 => :dated
    9..=11 => :two_series
    12..=13 => :named
    else => :named_dated
  }

  Stated {
    base,
    remarks: List.filled_by(rng.below(3), _ => Remark {
      cited: random_citation(edit rng, journal),
      is_lacking: rng.below(2) == 0,
    }),
  }
}
