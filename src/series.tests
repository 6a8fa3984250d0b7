// A journal may start a new series, and use its volumes or its numbers again.
import server/scenarios
import ./citation { Citation, Number, Year }
import ./holdings { Coverage }
import ./record { Record }
import ./samples { with_gaps }
import ./shelf { Shelf }
import ./suggestions
import ./scenes { Partners, act, ask, correct, partners, report, standing, suggested, with_server }

with scenarios

const two_series = "v.1(1950)-v.30(1979); v.1(1980)-v.20(1999)"
const lacking_one = "{two_series} lacks v.5(1984)"

test "a `lacks` leaves the same volume of another series alone" {
  with_server(() => {
    ash = partners(lacking_one, "none").ash
    for query in ["volume=5&year=1954", "volume=5&issue=2&year=1954"] {
      expect standing(ash, "elm", query) == "definite"
    }

    for query in ["volume=5&year=1984", "volume=5&year=1985", "volume=5"] {
      expect standing(ash, "elm", query) == "absent"
    }
  })
}

test "a gap needs its own series' `lacks`, and leaves the other series alone" {
  with_server(() => {
    Partners { ash, elm, .. } = partners(lacking_one, "none")
    id = ask(ash, `{"volume":5,"year":1954}`).text_at("id")
    expect act(elm, id, "missing").status() == 204
    expect suggested(elm) == "{lacking_one}; lacks v.5(1954)"

    _ = correct(elm, two_series)
    expect standing(ash, "elm", "volume=5&year=1984") == "definite"
    for year in [1954, 1955] {
      expect standing(ash, "elm", "volume=5&year={year}") == "absent"
    }

    expect ask(ash, `{"volume":5,"year":1984}`).text_at("lender") == "elm"
  })
}

test "a gap leaves the same number alone once the numbers have started again" {
  with_server(() => {
    Partners { ash, elm, .. } = partners("no.1(1950)-no.60(1964); no.1(1970)-no.80(1989)", "none")
    report(elm, `{"issue":9,"year":1952}`)
    expect standing(ash, "elm", "issue=9&year=1972") == "definite"
    for query in ["issue=9&year=1952", "issue=9&year=1953", "issue=9"] {
      expect standing(ash, "elm", query) == "absent"
    }
  })
}

test "a gap goes by its volume if it's a year off, or if the statement has no years" {
  with_server(() => {
    Partners { ash, elm, oak, .. } = partners("v.3(1990)-v.19(2006)", "v.3-19")
    report(elm, `{"volume":19,"year":2007}`)
    report(oak, `{"volume":7,"year":1994}`)
    expect standing(ash, "elm", "volume=19&year=2006") == "absent"
    expect standing(ash, "oak", "volume=7&year=1986") == "absent"
  })
}

// ## Drawn journals
// These know which series each loss is really in, and so need no rule for telling them apart.

type Series = first | second
type Unit = Int where 1 <= it <= 3  // a volume, or a straight-through number
type Slip = Int where -1 <= it <= 1
type Pause = Int where 1 <= it <= 20

// Each series has three units, one a year. `pause` is how many years lie between the two, so that
// a year off the end of one isn't in the other.
data Journal { is_numbered: Bool, pause: Pause }

// A library gives its year, or one that's a year off, or none.
data Loss { series: Series, unit: Unit, slip: Slip?, way: Way }
type Way = gap | lacks | may_lack
type Losses = List<Loss> where it.size <= 6

fn Journal.cite(self, series: Series, unit: Int, slip: Int? = 0) -> Citation {
  year = slip.map(off => Year(1949 + unit + off + if series is :first { 0 } else { 3 + @pause }))
  if @is_numbered {
    Citation { issue: Number(unit), year }
  } else {
    Citation { volume: Number(unit), year }
  }
}

fn Journal.write(self, cited: Citation) -> Text {
  unit = if cited.issue is some(issue) {
    "no.{issue}"
  } else {
    "v.{cited.volume else panic("it has a unit")}"
  }

  if cited.year is some(year) { "{unit}({year})" } else { unit }
}

fn Journal.record(self, losses: [Loss]) -> Record {
  var statement =
    Series.all.map(series => "{@write(@cite(series, 1))}-{@write(@cite(series, 3))}").join("; ")
  var gaps = List<Citation>()
  for loss in losses {
    cited = @cite(loss.series, loss.unit, loss.slip.map(off => Int(off)))
    match loss.way {
      :gap => gaps.push(cited)
      :lacks => statement.add("; lacks {@write(cited)}")
      :may_lack => statement.add("; lacks {@write(cited)}?")
    }
  }

  with_gaps(statement, gaps)
}

test "a loss takes away its own volume, and another series' only if it gives no year" (
  drawn: Journal,
  losses: Losses,
) {
  shelf = Shelf("elm", drawn.record(losses))
  for series in Series.all {
    for unit in 1..=3 {
      own = losses.filter(
        loss => loss.unit == unit and (loss.series == series or loss.slip is none)
      )
      expected: Coverage = if own.is_empty() {
        :definite
      } else if own.all(loss => loss.way is :may_lack) {
        :uncertain
      } else {
        :absent
      }

      cited = drawn.cite(series, unit)
      expect (cited, shelf.coverage(cited)) == (cited, expected)
    }
  }
}

test "only a `lacks` in its own series corrects a gap" (
  drawn: Journal,
  unit: Unit,
  gap_slip: Slip,
  lacks_slip: Slip,
) {
  (gap_in, lacks_in) = (each(Series.all), each(Series.all))
  gap = Loss { series: gap_in, unit, slip: gap_slip, way: :gap }
  lacks = Loss { series: lacks_in, unit, slip: lacks_slip, way: :lacks }

  // Both may be a year off, but not in opposite ways, which could be taken for two series.
  if (gap_slip - lacks_slip).abs() > 1 { return }
  expect suggestions.needs_correction(drawn.record([gap, lacks])) == (gap_in != lacks_in)
}
