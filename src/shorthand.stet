// Reads the shorthand in which libraries describe their holdings. README.md shows what it accepts.
// Anything else is unreadable, and so is anything that a librarian could take in two ways. One bad
// part makes the whole statement unreadable, since it may be the part that says what's lacking.
import ./citation { Number, SeriesNumber, Year }
import ./holdings { Holdings }
import ./ranges { Date, Dates, End, Issues, Range, Scale, to_run }
import ./runs { Run }
import ./tokens { Kind, Problem, Token, Unreadable }

pub fn read(statement: Str) -> Holdings fails Unreadable {
  require statement.size < Size.max_items()

  var reader = Reader { tokens: tokens.split(tokens.without_closing_period(statement)) }
  if not reader.skip(:nothing) {
    reader.read_clause()
    while reader.skip(:semicolon) {
      decreases reader.tokens.size - reader.position

      reader.read_clause()
    }
  }

  if reader.peek() is not :end { fail reader.trouble(:unexpected) }
  if reader.mixed_at is some(offset) { fail Unreadable { offset, problem: :mixed_counting } }
  reader.holdings
}

// How a held run counts. One with no name is in series 1 if any other has a name.
data Counting { series: SeriesNumber, scale: Scale, has_years: Bool }

// Without years on both, "1994, v.7" may be two runs, or one that's described twice.
fn Counting.lines_up_with(self, other: Counting) -> Bool {
  @series != other.series or @scale == other.scale or (@has_years and other.has_years)
}

// One run of a list, as it's written and as it's meant.
data Item { range: Range, run: Run, is_doubted: Bool }

type Reader {
  tokens: List<Token>,
  position: Int = 0,
  holdings: Holdings = Holdings {},
  has_read_lacking: Bool = false,
  series: SeriesNumber? = none,    // the last one named since a semicolon
  countings: List<Counting> = [],  // each way that the held runs count, once
  mixed_at: Int? = none,           // the first held run that doesn't line up with an earlier one
}
  // It only moves forward, and never past the :end.
  claim 0 <= @position < @tokens.size and @tokens[@tokens.size - 1].kind is :end
  claim every method { @tokens == old @tokens and @position >= old @position }
  // Each run takes a token, so its lists can't fill up.
  claim max(@holdings.held.size, @holdings.doubted.size) <= @position
  claim @countings.size <= @holdings.held.size
  claim max(@holdings.lacking.size, @holdings.maybe_lacking.size) <= @position

fn Reader.peek(self, ahead: u8 = 0) -> Kind { @tokens.get(@position + ahead)?.kind else :end }

fn Reader.offset(self) -> Int { @tokens[@position].offset }

fn Reader.has_two_digits(self) -> Bool { @tokens[@position].size == 2 }

fn Reader.trouble(self, problem: Problem) -> Unreadable {
  Unreadable { offset: @offset(), problem }
}

fn Reader.skip(edit self, kind: Kind) -> Bool {
  proved require kind is not :end

  if @peek() != kind { return false }
  @position += 1
  true
}

fn Reader.need(edit self, kind: Kind) {
  proved require kind is not :end

  if not @skip(kind) { fail @trouble(:unexpected) }
}

// Only a dash can leave a run open. "v.3 to" has been cut off.
fn Reader.skip_dash(edit self) -> Bool {
  is_end_next = @peek(1) is :number(_) | :volume | :issue | :month | :open_bracket | :present
  @skip(:dash) or (is_end_next and @skip(:to))
}

fn Reader.has_dates_at(self, ahead: u8) -> Bool {
  require ahead < 255

  @peek(ahead) is :open and @peek(ahead + 1) is :number(_) | :month
}

// The number that comes next, if it's alone in brackets.
fn Reader.bracketed_number(self) -> Number? {
  (:open_bracket, :number(number), :close_bracket) = (@peek(), @peek(1), @peek(2)) else return none
  number
}

// The brackets in "[8]-19" and "[8](1995)" are around a volume, and others are around a whole run.
fn Reader.skip_run_bracket(edit self) -> Bool {
  goes_on = @peek(3) is :dash | :to | :colon | :issue or @has_dates_at(3)
  (@bracketed_number() is none or not goes_on) and @skip(:open_bracket)
}

// This follows every run, and a call would make a long statement slower to read.
inline fn Reader.skip_doubt(edit self) -> Bool {
  if @peek(1) is :incomplete and @skip(:open) {
    @need(:incomplete)
    @need(:close)
    return true
  }

  @skip(:doubt) or @skip(:incomplete)
}

// Reads the name of a series, and returns whether there was one.
fn Reader.read_series(edit self) -> Bool {
  if @skip(:new_series) {
    @series = 2
  } else if @skip(:series) {
    bad_series = @trouble(:bad_series)
    number = SeriesNumber.of(@read_number()) else fail bad_series
    @series = number
  } else {
    return false
  }

  _ = @skip(:colon) or @skip(:comma)
  true
}

// Reads what's held, what's lacking or both, up to a semicolon.
fn Reader.read_clause(edit self) {
  @series = none
  _ = @read_series()
  if @holdings.held.is_empty() or @peek() is not :lacks {
    @read_held_list()
    _ = @peek(1) is :lacks | :with_word and @skip(:comma)
  }

  if @skip(:lacks) {
    @read_lacking_list()
  } else if @skip(:with_word) {
    @read_lacking_list()
    @need(:lacks)
  } else if @peek(1) is :lacks and @skip(:open) {
    @need(:lacks)
    @read_lacking_list()
    @need(:close)
  }
}

fn Reader.read_held_list(edit self) {
  var previous: Range? = none

  // For their years, all the held runs are one list, even with a semicolon between them.
  var follows_undated = @holdings.held.last() is some(last) and last.years is none
  loop {
    decreases @tokens.size - @position

    // A name begins a new list. The clause has read any name before its first run.
    offset = @offset()
    if previous is not none and @read_series() { previous = none }
    if previous is none { @begin_held_list() }
    item = @read_item(previous, follows_undated)
    if @may_be_meant_as_lacking(item) { fail Unreadable { offset, problem: :unclear_gap } }
    @holdings.held.push(item.run)
    if item.is_doubted { @holdings.doubted.push(item.run) }
    @note_counting(item, offset)
    (previous, follows_undated) = (item.range, item.run.years is none)
    if not @skip_list_comma() { return }
  }
}

fn Reader.read_lacking_list(edit self) {
  @has_read_lacking = true
  var previous: Range? = none, follows_undated = false
  loop {
    decreases @tokens.size - @position

    offset = @offset()
    is_named = @read_series()
    item = @read_item(if is_named { none } else { previous }, follows_undated)
    if previous is not none and @may_be_meant_as_held(item, is_named) {
      fail Unreadable { offset, problem: :unclear_gap }
    }

    edit runs = if item.is_doubted { @holdings.maybe_lacking } else { @holdings.lacking }
    runs.push(item.run)
    (previous, follows_undated) = (item.range, item.run.years is none)
    if not @skip_list_comma() { return }
  }
}

// A comma before a `lacks` ends the list, and is the clause's to read.
fn Reader.skip_list_comma(edit self) -> Bool {
  @peek(1) is not :lacks | :with_word and @skip(:comma)
}

// Nothing marks where a list of what's lacking ends, so the writer may have meant the 9 in
// "v.3-19; lacks v.7; v.9" as lacking.
fn Reader.may_be_meant_as_lacking(self, item: Item) -> Bool {
  @has_read_lacking and not item.is_doubted and @holdings.held.any(held => held.meets(item.run))
}

// In the same way, they may have meant the 21 in "v.3-19 lacks v.7, v.21" as held. And a name in
// such a list may begin what's held of another series.
fn Reader.may_be_meant_as_held(self, item: Item, is_named: Bool) -> Bool {
  not @holdings.held.any(
    held => held.meets(item.run) and (held.series == item.run.series or not is_named)
  )
}

// Notes how a held run counts. Mixed counting is flagged only at the end, if nothing else is wrong.
fn Reader.note_counting(edit self, item: Item, offset: Int) {
  proved require @countings.size < @holdings.held.size

  own = Counting {
    series: item.run.series else 1,
    scale: item.range.scale,
    has_years: item.run.years is not none,
  }

  if @mixed_at is not none or @countings.has(own) { return }
  if not @countings.all(other => other.lines_up_with(own)) { @mixed_at = offset }
  @countings.push(own)
}

// Either every held run has a series or none does. The first name shows that what came before it
// was series 1.
fn Reader.begin_held_list(edit self) {
  is_after_name = @holdings.held.last()?.series is not none
  if is_after_name and @series is none { fail @trouble(:unclear_series) }
  if is_after_name or @series is none { return }
  @holdings = Holdings {
    held: in_first_series(@holdings.held),
    doubted: in_first_series(@holdings.doubted),
    lacking: in_first_series(@holdings.lacking),
    maybe_lacking: in_first_series(@holdings.maybe_lacking),
  }
}

fn in_first_series(runs: [Run]) -> List<Run> {
  runs.map(run => Run { ..run, series: run.series else 1 })
}

// Reads a run, and any mark of doubt around it or after it.
fn Reader.read_item(edit self, previous: Range?, follows_undated: Bool) -> Item {
  is_bracketed = @skip_run_bracket()
  (range, run) = @read_run(previous, follows_undated)
  if is_bracketed { @need(:close_bracket) }
  Item { range, run, is_doubted: is_bracketed or @skip_doubt() }
}

fn Reader.read_run(edit self, previous: Range?, follows_undated: Bool) -> (Range, Run) {
  claim @holdings == old @holdings
  claim if succeeds { @position > old @position }

  offset = @offset()
  has_caption = @peek() is :volume
  (scale, first) = @read_first_end(previous)
  var range = Range { scale, first, last: first }, dates = @read_dates(scale)
  is_each_end_dated = dates is some(:single(_))
  var do_dates_fit = true
  if @skip_dash() {
    range.last = @read_last_end(scale, first)
    match (dates, @read_dates(scale)) {
      (some(:single(from)), some(:single(to))) => dates = :between(from, to)
      (some(:single(from)), none) => dates = :since(from)
      (some(_), _) => do_dates_fit = false
      (none, at_last) => dates = at_last
    }
  }

  // Only its years show that a list which begins "3-19" counts volumes.
  if scale is :volumes and previous is none and not has_caption and dates is none {
    fail Unreadable { offset, problem: :unclear_number }
  }

  run = to_run(range, dates) catch problem { fail Unreadable { offset, problem } }
  if not do_dates_fit { fail Unreadable { offset, problem: :unclear_years } }

  // The years in "v.3-6, 8-19 (1990-2006)" may begin with v.3. A single year is this run's either
  // way, even if it's split.
  has_several_years = run.years is some(span) and span.first.unit != span.last.unit
  if follows_undated
      and dates is not none | some(:single(_))
      and has_several_years
      and not is_each_end_dated {
    fail Unreadable { offset, problem: :unclear_list }
  }

  (range, Run { ..run, series: @series })
}

// A run that doesn't say what it counts goes on from the one before it in its list.
fn Reader.read_first_end(edit self, previous: Range?) -> (Scale, End) {
  unclear = @trouble(:unclear_number)
  if @skip(:volume) { return (:volumes, @read_end(:volumes)) }
  if @skip(:issue) {
    if previous is some(range) and range.is_issues_of_one_unit() {
      return (range.scale, End { ..range.first, issues: @read_issues() })
    }

    // "v.7, no.2" may be one issue or two runs, and "v.3-19 lacks no.2" doesn't say which no.2.
    is_straight_through =
      @holdings.has_only_straight_through_runs() and previous?.scale is none | some(:numbers)
    if not is_straight_through { fail unclear }
    return (:numbers, @read_end(:numbers))
  }

  if @is_at_date() {
    // In "v.7, 1994" it may be the volume's date.
    if previous?.scale is some(:volumes | :numbers) { fail unclear }
    return (:years, @read_end(:years))
  }

  if @peek() is not :number(_) | :open_bracket { fail @trouble(:unexpected) }
  if @bracketed_number() is some(number) and is_year(number) { fail unclear }
  range = previous else {
    // In "no.1-60 lacks 9(1952)" it may be a volume or a straight-through number.
    if @holdings.held.any(held => held.numbers is not none) { fail unclear }
    return (:volumes, @read_end(:volumes))
  }

  // In "v.7:no.2, 9" it may be a volume or an issue.
  if range.scale is :volumes and range.last?.issues is not none { fail unclear }
  (range.scale, @read_end(range.scale))
}

fn Reader.read_last_end(edit self, scale: Scale, first: End) -> End? {
  unclear = @trouble(:unclear_number)
  if @skip(:present) { return none }
  if @skip(:volume) {
    if scale is not :volumes { fail unclear }
    return @read_end(scale)
  }

  if @skip(:issue) {
    if first.issues is none { fail unclear }
    return End { ..first, issues: @read_issues() }
  }

  if scale is :years and @is_at_date() { return @read_end(scale) }

  // In "v.3:no.2-[19]" it may be a volume or an issue.
  if scale is :volumes and @bracketed_number() is some(volume) {
    if first.issues is not none or (is_year(volume) and not is_year(first.unit)) { fail unclear }
    return @read_end(scale)
  }

  :number(number) = @peek() else return none

  // A bare number counts what the first end's last number does, so "v.7:no.2-4" is three issues.
  // But "v.3-1990" may mean from v.3 until that year.
  is_issue = first.issues is not none and @peek(1) is not :colon | :issue
  counted_from: Int = if is_issue and first.issues is some(issues) {
    issues.last
  } else {
    first.unit
  }

  if is_year(number) and not is_year(counted_from) { fail unclear }
  if is_issue {
    End { ..first, issues: @read_issues() }
  } else {
    @read_end(scale, Year.of(first.unit))
  }
}

// The last end of a run of years is given the year that it's `from`.
fn Reader.read_end(edit self, scale: Scale, from: Year? = none) -> End {
  if scale is :numbers { return End { unit: 0, issues: @read_issues() } }
  end = if scale is :years { End { unit: 0 }.dated(@read_date(from)) } else { @read_volume() }
  has_colon = @skip(:colon)
  has_caption = @skip(:issue)

  // In "v.7:1994" it may be the volume's date, and in "1994:Jan.:5" it may be a day.
  if has_colon and not has_caption and (@is_at_date() or end.has_month) {
    fail @trouble(:unclear_number)
  }

  End { ..end, issues: if has_colon or has_caption { @read_issues() } else { none } }
}

fn Reader.read_volume(edit self) -> End {
  is_bracketed = @skip(:open_bracket)
  unit = @read_number()
  if is_bracketed { @need(:close_bracket) }
  End { unit, is_bracketed }
}

// "no.3/5" may be two issues or three.
fn Reader.read_issues(edit self) -> Issues {
  first = @read_number()
  if not @skip(:slash) { return Issues { first, last: first } }
  unclear = @trouble(:unclear_number)
  last = @read_number()
  if last != first + 1 { fail unclear }
  Issues { first, last }
}

fn Reader.read_dates(edit self, scale: Scale) -> Dates? {
  if scale is :years or not @has_dates_at(0) { return none }
  @need(:open)
  first = @read_date()
  var dates = Dates.single(first)
  if @skip_dash() {
    is_open = @skip(:present) or @peek() is :close
    dates = if is_open { :since(first) } else { :between(first, @read_date(from: first.year)) }
  }

  @need(:close)
  dates
}

fn Reader.is_at_date(self) -> Bool {
  @peek() is :month or (@peek() is :number(number) and is_year(number))
}

fn Reader.read_date(edit self, from: Year? = none) -> Date {
  // In "June 15" it may be a day, so that year has to be in full.
  is_after_month = @skip_months()
  year = @read_year(if is_after_month { none } else { from })
  is_split = @skip(:slash)
  if is_split { @need_year_after(year) }
  has_month = is_after_month or (@peek(1) is :month and @skip(:colon) and @skip_months())
  Date { year, has_month, is_split }
}

// Reads the 91 or the 1991 that has to follow "1990/".
fn Reader.need_year_after(edit self, year: Year) {
  written: Int = match @peek() {
    :number(number) => number
    :two_zeros => 0
    else => fail @trouble(:unexpected)
  }

  next = year + 1
  if not is_year(next) or written != if @has_two_digits() { next % 100 } else { next } {
    fail @trouble(:bad_year)
  }

  @position += 1
}

// Skips a month or a season, or two with a slash.
fn Reader.skip_months(edit self) -> Bool {
  if not @skip(:month) { return false }
  if @skip(:slash) { @need(:month) }
  true
}

fn Reader.read_number(edit self) -> Number {
  :number(number) = @peek() else fail @trouble(:unexpected)
  @position += 1
  number
}

// The year that ends a run may leave out the century that it's `from`. But 2001-05 may be a month.
fn Reader.read_year(edit self, from: Year?) -> Year {
  bad_year = @trouble(:bad_year)
  has_two_digits = @has_two_digits()
  number = @read_number()
  century = if has_two_digits and number > 12 and from is some(year) { year / 100 } else { 0 }
  Year.of(century * 100 + number) else fail bad_year
}

fn is_year(number: Int) -> Bool { Year.of(number) is not none }
