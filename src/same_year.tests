// A journal may have several volumes a year, and number the issues of each from 1.
import server/scenarios
import ./citation { Citation, Number, Year }
import ./holdings { Coverage }
import ./samples { problem_of }
import ./scenes { Partners, ask, expect_standing, load, partners, with_server }
import ./shorthand
import ./tokens { Problem, Unreadable }

test "a `lacks` that goes on into the year's next volume is read" with scenarios {
  with_server(() => {
    Partners { ash, elm, .. } =
      partners("v.1(1989)-v.20(1998) lacks v.11:no.6(1994)-v.12:no.1(1994)", "none")
    expect elm.get("/corrections").int_at("holdings.size") == 0
    expect ask(ash, `{"volume":3}`).text_at("lender") == "elm"
    expect_standing(ash, "elm", "definite", [
      "volume=11&issue=5&year=1994",
      "volume=12&issue=2&year=1994",
      "year=1996",
    ])
    expect_standing(ash, "elm", "uncertain", ["year=1994", "year=1994&issue=6"])
    expect_standing(ash, "elm", "absent", ["volume=11&issue=6", "volume=12&issue=1&year=1994"])
  })
}

test "such a held run has its year in part, if an end has an issue number" with scenarios {
  with_server(() => {
    Partners { admin, ash, .. } = partners("v.11:no.4(1994)-v.12:no.2(1994)", "none")
    expect_standing(ash, "elm", "definite", ["volume=11&issue=5&year=1994"])
    expect_standing(ash, "elm", "uncertain", ["year=1994&issue=5"])
    expect_standing(ash, "elm", "absent", ["volume=12&issue=3&year=1994"])

    _ = load(admin, "elm", "v.11(1994)-v.12:no.2(1994)")
    expect_standing(ash, "elm", "definite", ["volume=11"])
    expect_standing(ash, "elm", "uncertain", ["year=1994&issue=5", "year=1994&issue=1"])

    _ = load(admin, "elm", "v.11(1994)-v.12(1994)")
    expect_standing(ash, "elm", "definite", ["year=1994&issue=5"])
  })
}

test "a run whose issues, volumes or years go backwards is flagged" {
  statement = each(
    "v.11:no.4(1994)-v.11:no.2(1994)",
    "v.12:no.1(1994)-v.11:no.6(1994)",
    "v.11:no.6(1995)-v.12:no.1(1994)",
  )
  expect shorthand.read(statement) fails Unreadable { problem: :backwards, .. }
}

// ## Every run between two ends

// The later a date is in this table, the later it begins or ends.
table Dated | words: Str | years: List<Year> {
  first     | "1994"     | [1994]
  split     | "1994/95"  | [1994, 1995]
  second    | "1995"     | [1995]
}

// It has no issue number if `issue` is 0.
data Edge { volume: Int, issue: Int, dated: Dated, has_month: Bool }

fn Edge.text(self) -> Text {
  issue = if @issue == 0 { "" } else { ":no.{@issue}" }
  "v.{@volume}{issue}({if @has_month { "June " } else { "" }}{@dated.words})"
}

fn edges() -> List<Edge> {
  var all = List<Edge>()
  for volume in 1..=3 {
    for issue in 0..=3 {
      for dated in Dated.all {
        for has_month in [false, true] { all.push(Edge { volume, issue, dated, has_month }) }
      }
    }
  }

  all
}

test "a run is flagged as backwards just if its volumes, its years or one volume's issues are" {
  opening = each("", "v.1- lacks ")
  for first in edges() {
    for last in edges() {
      is_one_volume = last.volume == first.volume
      expected: Problem? = if last.volume < first.volume
          or (is_one_volume and 0 < last.issue < first.issue) {
        :backwards
      } else if is_one_volume and first.issue > 0 and first.dated.years[0] != last.dated.years[0] {
        :unclear_years
      } else if Int(last.dated) < Int(first.dated) {
        :backwards
      } else {
        none
      }

      statement = "{opening}{first.text()}-{last.text()}"
      expect (statement, problem_of(statement)) == (statement, expected)
    }
  }
}

// What a run says of one issue of a volume. A month with no issue number makes its volume partial.
fn held_of(first: Edge, last: Edge, volume: Int, issue: Int) -> Coverage {
  through = if last.issue == 0 { 4 } else { last.issue }
  if (volume, issue) < (first.volume, first.issue) or (volume, issue) > (last.volume, through) {
    return :absent
  }

  is_partial = [first, last].any(end => end.volume == volume and end.has_month and end.issue == 0)
  if is_partial { :uncertain } else { :definite }
}

test "a run into a later volume has its one year in part, and its volumes as they're written" {
  for first in edges() {
    for last in edges() {
      if last.volume <= first.volume or last.dated != first.dated { continue }
      if first.issue == 0 and last.issue == 0 { continue }
      run = "{first.text()}-{last.text()}"
      (held, lacking) = (shorthand.read(run), shorthand.read("v.1(1990)- lacks {run}"))
      for issue in 0..=4 {
        for year in 1993..=1996 {
          cited = Citation { year: Year(year), issue: Number.of(issue) }
          expected: (Coverage, Coverage) = if first.dated.years.has(Year(year)) {
            (:uncertain, :uncertain)
          } else {
            (:absent, :definite)
          }

          expect (run, cited, (held.coverage(cited), lacking.coverage(cited)))
            == (run, cited, expected)
        }
      }

      for volume in 1..=4 {
        for issue in 1..=4 {
          cited = Citation { volume: Number(volume), issue: Number(issue) }
          expected = held_of(first, last, volume, issue)
          expect (run, cited, held.coverage(cited)) == (run, cited, expected)
          expect (lacking.coverage(cited) is :absent) == (expected is :definite)
        }
      }
    }
  }
}
