const issue = Citation { volume: 7, issue: 2 }

// Whether a gap is still open once a cataloger has replaced one statement with another.
fn is_kept(cited: Citation, earlier: Statement, later: Statement) -> Bool {
  var record = Record { statement: earlier }
  record.report(Gap { id: "gap", cited, reported_at: Moment.epoch() })
  record.correct(later)
  record.has_gap(cited)
}

test "a gap closes when an edit puts its issue back, even with a doubt" {
  later = Statement(each("v.3-19", "v.3-19 lacks v.7:no.3", "v.3-19 lacks v.7?"))
  expect not is_kept(issue, "v.3-19 lacks v.7", later)
}

test "a gap stays if the edit still lacks it, doesn't hold it or can't be read" {
  later =
    Statement(each("v.3-20 lacks v.7", "v.3-19 lacks v.7:no.2", "v.8-19", "none", "v.3-19 and"))
  expect is_kept(issue, "v.3-19 lacks v.7", later)
}

test "a gap stays if the last statement didn't name it as lacking" {
  earlier = Statement(each("v.3-19", "v.8-19", "v.3-19 lacks v.7?", "v.3-19 lacks v.7 and"))
  expect is_kept(issue, earlier, "v.3-20")
}

test "a gap stays if its `lacks` is only put in other terms" {
  expect is_kept(issue, "v.3-19 lacks v.7:no.2", "v.3-19 (1990-2006) lacks 1994:no.2")
  expect is_kept(Citation { year: 1994 }, "1990-2006 lacks 1994", "v.3-19 (1990-2006) lacks v.7")

  dated = Citation { year: 1994, issue: 2 }
  expect is_kept(dated, "1990-2006 lacks 1994:no.2", "1990-2006 lacks 1994:spring")

  // One that was there all along is about something else.
  expect not is_kept(issue, "v.3-19 lacks v.7:no.2; lacks 1999", "v.3-19 lacks 1999")
}

test "a partial `lacks` doesn't name a gap, as one with a doubt doesn't" {
  year = Citation { year: 1994 }
  expect is_kept(year, "1990-2006 lacks 1994:spring", "1990-2006")
  expect not is_kept(year, "1990-2006 lacks 1994", "1990-2006 lacks 1994:spring")
}

test "removing one series' `lacks` doesn't close a gap that may be in another" {
  (undated, dated) = ("v.1-30; n.s. v.1-20", "v.1(1950)-v.30(1979); n.s. v.1(1980)-v.20(1999)")
  volume = Citation { volume: 5 }
  (second, of_1954) = (Citation { ..volume, series: 2 }, Citation { ..volume, year: 1954 })

  // The gap, the two statements, and whether it's kept.
  cases: List<(Citation, Text, Text, Bool)> = [
    (second, "{undated} lacks v.5", undated, false),
    (second, "{undated}; lacks v.5", undated, false),
    (second, "{undated}; lacks ser.1:v.5", undated, true),
    (second, "{undated} lacks v.5", "{undated}; lacks ser.1:1954", false),
    (second, "{undated} lacks v.5", "{undated} lacks 1984", true),
    (volume, "{undated} lacks v.5", undated, true),
    (volume, "{undated} lacks v.5", "n.s. v.1-20", true),
    (volume, "n.s. v.1-20 lacks v.5", undated, true),
    (volume, "n.s. v.1-20 lacks v.5", "n.s. v.1-20", false),
    (volume, "{undated} lacks v.5; lacks ser.1:v.5", undated, false),
    (volume, "v.1-30 lacks ser.2:v.5", "v.1-30", true),
    (Citation { volume: 25 }, "{undated}; lacks ser.1:v.25", undated, false),
    (of_1954, "{dated}; lacks ser.1:v.5", dated, false),
    (of_1954, "{dated} lacks v.5", dated, true),
    (of_1954, "n.s. v.1(1950)- lacks v.5", dated, true),
  ]

  for (gap, earlier, later, expected) in cases {
    expect (earlier, later, is_kept(gap, Statement(earlier), Statement(later)))
      == (earlier, later, expected)
  }
}
