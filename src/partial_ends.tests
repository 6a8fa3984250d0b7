// Draws runs with partial ends in two series, writes them as a catalog would, and checks every
// citation against a plain model. The model lists issues one by one, and uses nothing from
// holdings.stet. All that's drawn is in the same few years, so only a name tells the series apart.
import ./citation { Citation, Number, SeriesNumber, Year }
import ./holdings { Coverage }
import ./shorthand

// Volume 1 came out in 1991, and so on. No statement names issue 4, which stands for the later
// ones.
type Volume = Int where 1 <= it <= 3
type Issue = Int where 1 <= it <= 2
type Series = Int where 1 <= it <= 2

type Terms = volumes | years | both
type Role = held | doubted | lacking
type Mark = plain | month | season | bracket | split | double
data Edge { volume: Volume, issue: Issue?, mark: Mark }
data Stretch { role: Role, terms: Terms, series: Series?, first: Edge, last: Edge }
type Stretches = List<Stretch> where 1 <= it.size <= 4

fn Stretch.is_held(self) -> Bool { @role is not :lacking }

fn Edge.can_show_mark(self, terms: Terms) -> Bool {
  match @mark {
    :month | :season | :split => terms is not :volumes
    :bracket => terms is not :years
    :double => @issue is not none
    :plain => true
  }
}

// What's held comes first. It's all named or else none is, and each run goes forward. Held volumes
// have their years if their series has a run of years alone, or the statement would be flagged.
fn tidied(drawn: [Stretch]) -> List<Stretch> {
  var stretches = copy drawn
  if not stretches[0].is_held() { stretches[0].role = :held }
  for edit stretch in stretches {
    if stretch.is_held() {
      stretch.series = drawn[0].series.map(first => stretch.series else first)
    }

    if not stretch.first.can_show_mark(stretch.terms) { stretch.first.mark = :plain }
    if not stretch.last.can_show_mark(stretch.terms) { stretch.last.mark = :plain }
    if stretch.last.volume <= stretch.first.volume { stretch.last = stretch.first }
  }

  by_year = stretches.filter(run => run.is_held() and run.terms is :years).map(run => run.series)
  for edit stretch in stretches {
    if stretch.is_held() and stretch.terms is :volumes and by_year.has(stretch.series) {
      stretch.terms = :both
    }
  }

  stretches.sorted_by(stretch => not stretch.is_held())
}

// ## Writing it

fn Edge.text(self, terms: Terms) -> Text {
  volume = if @mark is :bracket { "v.[{@volume}]" } else { "v.{@volume}" }
  issue = match (@issue, @mark) {
    (some(number), :double) => ":no.{number}/{number + 1}"
    (some(number), _) => ":no.{number}"
    (none, _) => ""
  }

  year = match @mark {
    :month => "Jan./Feb. {1990 + @volume}"
    :season => "{1990 + @volume}:spring"
    :split => "{1990 + @volume}/{91 + @volume}"
    else => "{1990 + @volume}"
  }

  match terms {
    :volumes => "{volume}{issue}"
    :years => "{year}{issue}"
    :both => "{volume}{issue}({year})"
  }
}

fn Stretch.text(self) -> Text {
  name = if @series is some(series) { "ser.{series}:" } else { "" }
  run = @first.text(@terms) + if @last == @first { "" } else { "-{@last.text(@terms)}" }
  match @role {
    :held => "{name}{run}"
    :doubted => "{name}[{run}]"
    :lacking => "lacks {name}{run}"
  }
}

// ## What it means
// A year is known by its last digit here, so a unit is a volume or a year.

fn Edge.units(self, by_year: Bool) -> List<Int> {
  if by_year and @mark is :split { [@volume, @volume + 1] } else { [@volume] }
}

fn Edge.is_partial(self, by_year: Bool) -> Bool {
  @mark is :bracket
    or (@mark is :month | :season and @issue is none)
    or (@mark is :split and by_year)
}

fn Stretch.has(self, unit: Int, issue: Int, by_year: Bool) -> Bool {
  last_issue = (@last.issue else 4) + if @last.mark is :double { 1 } else { 0 }
  (@first.volume, @first.issue else 1) <= (unit, issue)
    and @last.units(by_year).any(last => (unit, issue) <= (last, last_issue))
}

type Share = nothing | unknown | some_of_it | all_of_it

fn Stretch.share(self, cited: Citation) -> Share {
  if @series is some(own) and cited.series is some(wanted) and own != wanted { return :nothing }
  by_year = @terms is :years or cited.volume is none
  if by_year and (@terms is :volumes or cited.year is none) { return :unknown }
  unit: Int = if by_year { (cited.year else 0) - 1990 } else { cited.volume else 0 }
  wanted = [1, 2, 3, 4].filter(issue => cited.issue is none or cited.issue == issue)
  count = wanted.count(issue => @has(unit, issue, by_year))
  is_partial =
    [@first, @last].any(edge => edge.is_partial(by_year) and edge.units(by_year).has(unit))
  if count == 0 {
    :nothing
  } else if is_partial or count < wanted.size {
    :some_of_it
  } else {
    :all_of_it
  }
}

fn Stretch.holds(self, cited: Citation) -> Bool {
  @is_held() and @share(cited) is :some_of_it | :all_of_it
}

fn Stretch.both_give_years(self, cited: Citation) -> Bool {
  @terms is not :volumes and cited.year is not none
}

fn expected(stretches: [Stretch], given: Citation) -> Coverage {
  names = Set.of(
    stretches.filter(run => run.holds(given) and run.both_give_years(given)).map(run => run.series)
  ).keys()
  var cited = given
  if cited.series is none and names is [some(name)] { cited.series = SeriesNumber(name) }

  if not stretches.any(run => run.holds(cited)) { return :absent }
  if stretches.any(run => run.role is :lacking and run.share(cited) is :all_of_it) {
    return :absent
  }

  has_all = stretches.any(
    run => run.is_held()
      and run.share(cited) is :all_of_it
      and ((run.series is none) == (cited.series is none) or run.both_give_years(cited))
  )
  is_clear = stretches.all(run => run.role is :held or run.share(cited) is :nothing)
  if has_all and is_clear { :definite } else { :uncertain }
}

fn citations(series: SeriesNumber?) -> List<Citation> {
  var all = List<Citation>()
  for unit in 1..=4 {
    (volume, year) = (Number(unit), Year(1990 + unit))
    for number in 0..=4 {
      both = Citation { volume, year, issue: Number.of(number), series }
      all.append([both, Citation { ..both, year: none }, Citation { ..both, volume: none }])
    }
  }

  all
}

fn write(stretches: [Stretch]) -> Text { stretches.map(stretch => stretch.text()).join("; ") }

test "partial ends and named series mean just what was drawn" (drawn: Stretches) {
  stretches = tidied(drawn)
  statement = write(stretches)
  holdings = shorthand.read(statement)
  for series in 0..=3 {
    for cited in citations(SeriesNumber.of(series)) {
      expect (statement, cited, holdings.coverage(cited))
        == (statement, cited, expected(stretches, cited))
    }
  }
}

test "nothing that's added about another series changes an answer" (
  drawn: Stretches,
  more: Stretches,
) {
  stretches = tidied(drawn.map(stretch => Stretch { ..stretch, series: 1 }))
  others = tidied(more.map(stretch => Stretch { ..stretch, series: 2 }))
  (alone, together) =
    (shorthand.read(write(stretches)), shorthand.read(write(tidied(stretches + others))))
  for cited in citations(series: 1) { expect together.coverage(cited) == alone.coverage(cited) }
}
