import ./citation { Number, SeriesNumber, Year }
import ./samples { with_gaps }
import ./shelf { Shelf }

fn suggested(statement: Str, missing: [Citation]) -> Text? {
  corrected_statement(with_gaps(statement, missing))
}

test "a suggestion adds just the gaps that the statement doesn't have" {
  missing = [
    Citation { volume: 7, issue: 2, year: 1994 },
    Citation { volume: 9 },
    Citation { volume: 30 },
  ]
  expect suggested("v.3-19 lacks v.9 ", missing) == "v.3-19 lacks v.9; lacks v.7:no.2(1994)"
  expect suggested("v.3-", missing) == "v.3-; lacks v.7:no.2(1994); lacks v.9; lacks v.30"
  expect suggested("v.10-19", missing) is none
    and not needs_correction(with_gaps("v.10-19", missing))
}

test "a suggestion leaves out a closing period, but not a word's own" {
  missing = [Citation { volume: 4 }]
  expect suggested("v.3-19 . ", missing) == "v.3-19; lacks v.4"
  expect suggested("v.3-19 incomplete.", missing) == "v.3-19 incomplete.; lacks v.4"
}

test "a suggestion numbers issues as the statement does" {
  missing = [Citation { year: 1994, issue: 45 }]
  expect suggested("1990-", missing) == "1990-; lacks 1994:no.45"
  expect suggested("no.1-250", missing) == "no.1-250; lacks no.45(1994)"
}

test "a suggestion names the series that each gap was reported with, or takes from its year" {
  missing = [Citation { year: 1994, issue: 45, series: 2 }, Citation { year: 1995, issue: 50 }]
  expect suggested("n.s. 1990-", missing)
    == "n.s. 1990-; lacks ser.2:1994:no.45; lacks ser.2:1995:no.50"
  expect suggested("no.1-250", missing) == "no.1-250; lacks ser.2:no.45(1994); lacks no.50(1995)"
  expect suggested("ser.3:no.1-250", missing) == "ser.3:no.1-250; lacks no.50(1995)"
  expect suggested("ser.3:no.1-250 (1990-2006)", missing)
    == "ser.3:no.1-250 (1990-2006); lacks ser.3:no.50(1995)"
}

test "a suggestion names no series unless its gap's year picks out a named one" {
  named = "v.1(1950)-v.30(1979); n.s. v.1(1980)-v.20(1999)"
  unnamed = "v.1(1950)-v.30(1979); v.1(1980)-v.20(1999)"
  expect suggested(named, [Citation { volume: 5, year: 1984 }]) == "{named}; lacks ser.2:v.5(1984)"
  expect suggested(named, [Citation { volume: 5 }]) == "{named}; lacks v.5"
  expect suggested(unnamed, [Citation { volume: 5, year: 1954 }]) == "{unnamed}; lacks v.5(1954)"

  // Both series have 1979.
  expect suggested("1950-1979; n.s. 1979-", [Citation { year: 1979 }])
    == "1950-1979; n.s. 1979-; lacks 1979"
}

test "a partial `lacks` doesn't correct a gap, as one with a doubt doesn't" {
  statement = each("1990-2006 lacks 1994:spring", "1990-2006 lacks 1994?")
  expect needs_correction(with_gaps(statement, [Citation { year: 1994 }]))
}

test "one series' `lacks` doesn't correct a gap that may be in another" {
  (undated, dated) = ("v.1-30; n.s. v.1-20", "v.1(1950)-v.30(1979); n.s. v.1(1980)-v.20(1999)")
  volume = Citation { volume: 5 }
  (second, of_1954) = (Citation { ..volume, series: 2 }, Citation { ..volume, year: 1954 })

  // The gap, the statement, and whether it's on the list.
  cases: List<(Citation, Text, Bool)> = [
    (second, "{undated} lacks v.5", false),
    (second, "{undated}; lacks v.5", false),
    (second, "{undated}; lacks ser.1:v.5", true),
    (volume, "{undated} lacks v.5", true),
    (volume, "n.s. v.1-20 lacks v.5", false),
    (volume, "{undated} lacks v.5; lacks ser.1:v.5", false),
    (volume, "v.1-30 lacks ser.2:v.5", true),
    (Citation { volume: 25 }, "{undated}; lacks ser.1:v.25", false),
    (of_1954, "{dated}; lacks ser.1:v.5", false),
    (of_1954, "{dated} lacks v.5", true),
  ]

  for (gap, statement, expected) in cases {
    expect (gap, statement, needs_correction(with_gaps(statement, [gap])))
      == (gap, statement, expected)
  }
}

// Every way to cite v.5 or no.5, in and around the years of two series.
fn citations_of_five() -> List<Citation> {
  units: List<(Number?, Number?)> = [(5, none), (5, 5), (none, 5), (none, none)]
  years: List<Year?> = [none, 1949, 1954, 1979, 1980, 1984, 2199]
  all_series: List<SeriesNumber?> = [none, 1, 2, 3]
  var found = List<Citation>()
  for (volume, issue) in units {
    for year in years {
      if volume is none and issue is none and year is none { continue }
      for series in all_series { found.push(Citation { volume, issue, year, series }) }
    }
  }

  found
}

test "saving a suggestion corrects its gap, and changes no answer in another series" {
  statement = Statement(
    each(
      "v.1(1950)-v.30(1979); n.s. v.1(1980)-v.20(1999)",
      "v.1(1950)-v.30(1979); n.s. v.1-20",
      "v.1-30; n.s. v.1(1980)- lacks v.7.",
      "v.1(1950)-v.30(1979); v.1(1980)-v.20(1999)",
      "1950-1979?; n.s. 1979-1983; ser.3:1984-",
      "no.1(1950)-no.60(1979); n.s. no.1(1980)-",
      "no.1(1950)-no.60(1979); n.s. v.1(1980)-",
    )
  )
  holdings = Record { statement }.holdings() else panic("it's unreadable")
  citations = citations_of_five()
  for gap in citations {
    var record = with_gaps(statement, [gap])
    before = Shelf("elm", record)
    record.correct(corrected_statement(record) else continue)
    expect record.has_gap(gap) and not needs_correction(record)

    after = Shelf("elm", record)
    series = holdings.resolve(gap).cited.series else continue
    for cited in citations {
      if holdings.resolve(cited).cited.series is some(other) and other != series {
        expect (gap, cited, after.coverage(cited)) == (gap, cited, before.coverage(cited))
      }
    }
  }
}

test "a record stays on the list if there's nothing to suggest" {
  too_long = "v.1" + ",v.1".repeat(999)
  record = with_gaps(each("1-19", too_long), [Citation { volume: 1 }])
  expect needs_correction(record) and corrected_statement(record) is none
}

test "any gap in a run of volumes gets a suggestion that no longer includes it" (cited: Citation) {
  if cited.volume is none and cited.year is none { return }
  statement = suggested("v.1(1600)-", [cited]) else panic("there's no suggestion")
  holdings = Record { statement: Statement(statement) }.holdings() else panic("it's unreadable")
  expect holdings.coverage(cited) == :absent
}

test "a gap that can't be written doesn't take away the suggestion for the others" {
  missing = [Citation { issue: 45 }, Citation { volume: 3, issue: 1 }]
  statement = "no.1-250 (1990-2006); v.1-5 (2007-2011)"
  expect suggested(statement, missing) == "{statement}; lacks v.3:no.1"
}

test "a suggestion takes out each gap that it could by itself, until the statement is full" (
  missing: List<Citation>,
) {
  nearly_full = "v.1-" + ",v.1".repeat(990)
  statement = Statement(
    each(
      "v.1-",
      "1600-",
      "no.1-",
      "no.1-250 (1600-1650); v.1(1600)-",
      "v.1-; n.s. v.1(1600)-.",
      nearly_full,
    )
  )
  correctable = missing.filter(cited => suggested(statement, [cited]) is not none)
  suggestion = suggested(statement, missing)
  expect (suggestion is none) == correctable.is_empty()

  corrected = Statement(suggestion else return)
  holdings = Record { statement: corrected }.holdings() else panic("it's unreadable")
  left = correctable.filter(cited => not holdings.rules_out(cited))
  expect left.size < correctable.size
  expect left.is_empty() or corrected.size + "; lacks ser.99:v.999999:no.999999(2199)".size > 4_000
}
