// A journal may number its issues both within each volume and straight through.
import server/scenarios
import ./citation { Citation, Number, Year }
import ./record { Record, Statement }
import ./samples { with_gaps }
import ./shelf { Shelf }
import ./scenes { Partners, ask, expect_standing, load, partners, report, suggested, with_server }

const numbered = "no.1(1950)-no.60(1964)"

test "a straight-through `lacks` may be of any issue within a volume of its year" with scenarios {
  with_server(() => {
    ash = partners("{numbered} lacks no.41(1961)-no.44(1961)", "v.1(1950)-v.15(1964)").ash
    expect_standing(ash, "elm", "uncertain", ["volume=12&issue=2&year=1961"])
    expect ask(ash, `{"volume":12,"issue":2,"year":1961}`).text_at("lender") == "oak"
    expect_standing(ash, "elm", "definite", ["volume=8&issue=2&year=1957", "issue=45"])
    expect_standing(ash, "elm", "absent", ["issue=42", "volume=12&issue=42&year=1961"])
  })
}

test "a straight-through run may have any issue within a volume of its end's year" with scenarios {
  with_server(() => {
    Partners { admin, ash, .. } = partners("no.1(1950)-no.57(1964)", "none")
    expect_standing(ash, "elm", "uncertain", ["volume=15&issue=4&year=1964"])
    expect_standing(ash, "elm", "definite", ["issue=57&year=1964"])

    _ = load(admin, "elm", "no.41(1961)-no.60(1964)")
    expect_standing(ash, "elm", "uncertain", ["volume=12&issue=2&year=1961"])
    expect_standing(ash, "elm", "absent", ["volume=8&issue=2&year=1957"])
  })
}

test "a gap in a volume that a straight-through run may have is to be corrected" with scenarios {
  with_server(() => {
    elm = partners("no.41(1961)-no.60(1964)", "none").elm
    report(elm, `{"volume":12,"issue":2,"year":1961}`)
    expect suggested(elm) == "no.41(1961)-no.60(1964); lacks v.12:no.2(1961)"
  })
}

test "a gap in one numbering may be any issue of its year in the other" with scenarios {
  with_server(() => {
    Partners { ash, elm, oak, .. } = partners(numbered, numbered)
    report(elm, `{"issue":42,"year":1961}`)
    expect_standing(ash, "elm", "uncertain", ["volume=12&issue=2&year=1961"])
    expect_standing(ash, "elm", "definite", ["volume=8&issue=2&year=1957", "issue=43&year=1961"])
    expect_standing(ash, "elm", "absent", ["volume=12&issue=42&year=1961"])

    report(oak, `{"volume":12,"issue":2,"year":1961}`)
    expect_standing(ash, "oak", "uncertain", ["issue=42&year=1961", "issue=42"])
    expect_standing(ash, "oak", "definite", ["issue=26&year=1957", "volume=12&issue=3&year=1961"])
  })
}

test "a `lacks` with a doubt or a split year doesn't stop even its own number" {
  lacks = each("no.41(1961)-no.44(1961)?", "no.41(1961/62)-no.44(1961/62)", "no.41-44")
  shelf = Shelf("elm", Record { statement: Statement("{numbered} lacks {lacks}") })
  expect shelf.coverage(Citation { volume: 12, issue: 42, year: 1961 }) == :uncertain
}

// ## Drawn shelves
// These know which issue each citation really is. There's a volume of four issues each year, so
// no.5(1951) is v.2:no.1(1951).

type Issue = Int where 1 <= it <= 16

fn year_of(issue: Int) -> Year { Year(1950 + (issue - 1) / 4) }

fn by_number(issue: Int) -> Citation { Citation { issue: Number(issue), year: year_of(issue) } }

fn by_volume(issue: Int) -> Citation {
  Citation {
    volume: Number(1 + (issue - 1) / 4),
    issue: Number(1 + (issue - 1) % 4),
    year: year_of(issue),
  }
}

data Stretch { first: Issue, last: Issue } where first <= last

fn Stretch.has(self, issue: Int) -> Bool { @first <= issue <= @last }

fn Stretch.text(self) -> Text {
  "no.{@first}({year_of(@first)})-no.{@last}({year_of(@last)})"
}

type Stretches = List<Stretch> where it.size <= 2

fn shelf_of(held: Stretch, lacking: [Stretch], gaps: [Citation]) -> Shelf {
  statement = held.text() + lacking.map(run => "; lacks {run.text()}").join("")
  Shelf("elm", with_gaps(statement, gaps))
}

test "a definite holder has the issue, however it's cited or was reported" (
  held: Stretch,
  lacking: Stretches,
  lost: Issue,
) {
  gap = each(by_number(lost), Citation { issue: lost }, by_volume(lost))
  shelf = shelf_of(held, lacking, [gap])
  for issue in 1..=16 {
    is_there = held.has(issue) and issue != lost and not lacking.any(run => run.has(issue))
    for cited in [by_number(issue), Citation { issue: Number(issue) }, by_volume(issue)] {
      expect is_there or (cited, shelf.coverage(cited)) != (cited, :definite)
    }
  }
}

test "an issue gets its volume's answer, unless a `lacks` has its number and its year" (
  held: Stretch,
  lacking: Stretches,
) {
  shelf = shelf_of(held, lacking, [])
  for issue in 1..=16 {
    (volume, year) = (Citation { ..by_volume(issue), issue: none }, year_of(issue))
    if held.has(issue) and not lacking.any(run => run.has(issue)) {
      expect (volume, shelf.coverage(volume)) != (volume, :absent)
    }

    for number in 1..=16 {
      cited = Citation { ..volume, issue: Number(number) }
      is_stopped =
        lacking.any(run => run.has(number) and year_of(run.first) <= year <= year_of(run.last))
      expect (cited, shelf.coverage(cited))
        == (cited, if is_stopped { :absent } else { shelf.coverage(volume) })
    }
  }
}
