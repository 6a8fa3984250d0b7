// Answers that may surprise a user. README.md gives each as a limit, with what to do about it.
import server/scenarios
import ./samples { problem_of }
import ./scenes {
  Partners, act, ask, correct, expect_standing, find_gap, load, partners, place_of, report,
  suggested, with_server,
}

with scenarios

const dated = "v.3(1990)-v.19(2006)"

test "a `lacks` within a volume isn't matched to a straight-through number" {
  with_server(() => {
    ash = partners("no.1(1950)-no.60(1964) lacks v.12:no.2(1961)", "none").ash
    expect_standing(ash, "elm", "definite", ["issue=42&year=1961"])
    expect_standing(ash, "elm", "uncertain", ["issue=42"])
    expect_standing(ash, "elm", "absent", ["volume=12&issue=2&year=1961"])
  })
}

test "a run of several years takes its ends' issue numbers for their years' own" {
  with_server(() => {
    ash = partners("v.11:no.4(1994)-v.14(1995)", "none").ash
    expect_standing(ash, "elm", "definite", ["volume=12&issue=2&year=1994"])
    expect_standing(ash, "elm", "uncertain", ["year=1994"])
    expect_standing(ash, "elm", "absent", ["year=1994&issue=2"])
  })
}

test "a report with a year that the statement doesn't have keeps its request away" {
  with_server(() => {
    Partners { ash, elm, .. } = partners(dated, "none")
    id = ask(ash, `{"volume":19}`).text_at("id")
    expect act(elm, id, "missing", `{"year":2007}`).status() == 204
    find_gap(elm)
    expect_standing(ash, "elm", "definite", ["volume=19"])
    expect place_of(ash, id) == "waiting"
    expect act(ash, id, "retry").text_at("status") == "waiting"
    expect place_of(ash, ask(ash, `{"volume":19}`).text_at("id")) == "offered elm"
  })
}

test "saving a suggestion makes a less sure holder, until its `lacks` has a year" {
  with_server(() => {
    Partners { ash, elm, .. } = partners(dated, "none")
    report(elm, `{"volume":7,"issue":2}`)
    expect_standing(ash, "elm", "definite", ["year=2001&issue=3"])

    expect suggested(elm) == "{dated}; lacks v.7:no.2"
    _ = correct(elm, suggested(elm))
    expect_standing(ash, "elm", "uncertain", ["year=2001&issue=3"])

    _ = correct(elm, "{dated}; lacks v.7:no.2(1994)")
    expect_standing(ash, "elm", "definite", ["year=2001&issue=3"])
    expect elm.get("/corrections").int_at("holdings.size") == 0
  })
}

test "neither a season with an issue number nor a dash makes a year partial" {
  with_server(() => {
    Partners { admin, ash, .. } = partners("v.3:no.1(Fall 1990)-", "v.3(Fall 1990)-")
    expect_standing(ash, "elm", "definite", ["year=1990"])
    expect_standing(ash, "oak", "uncertain", ["year=1990"])

    _ = load(admin, "elm", "v.3(1990-91)")
    _ = load(admin, "oak", "v.3(1990/91)")
    expect_standing(ash, "elm", "definite", ["year=1991"])
    expect_standing(ash, "oak", "uncertain", ["year=1991"])
  })
}

test "a lookup ignores a name that it doesn't know" {
  with_server(() => {
    ash = partners(dated, "none").ash
    expect_standing(ash, "elm", "definite", ["vol=25&year=1994"])
    expect_standing(ash, "elm", "absent", ["volume=25&year=1994"])
  })
}

test "a gap hides its volume in all the unnamed runs before a name" {
  with_server(() => {
    Partners { ash, elm, oak, .. } = partners(
      "v.1(1900)-v.30(1929); v.1(1930)-v.20(1949); ser.3:v.1(1950)-",
      "ser.1:v.1(1900)-v.30(1929); ser.2:v.1(1930)-v.20(1949); ser.3:v.1(1950)-",
    )
    expect_standing(ash, "elm", "definite", ["volume=5&year=1904"])
    for lender in [elm, oak] { report(lender, `{"volume":5,"year":1934}`) }
    expect_standing(ash, "elm", "absent", ["volume=5&year=1904"])
    expect_standing(ash, "oak", "definite", ["volume=5&year=1904"])
  })
}

test "a `lacks` is in the series that it follows, even if only another has its volume" {
  with_server(() => {
    ash = partners("v.1-30; n.s. v.1-20 lacks v.25", "v.1-30; n.s. v.1-20 lacks ser.1:v.25").ash
    expect_standing(ash, "elm", "definite", ["series=1&volume=25"])
    expect_standing(ash, "oak", "absent", ["series=1&volume=25"])
  })
}

test "a new load drops a cataloger's `lacks` that has no gap behind it" {
  with_server(() => {
    Partners { admin, ash, elm, .. } = partners("v.3-19", "none")
    _ = correct(elm, "v.3-19 lacks v.5, v.9")
    report(elm, `{"volume":5}`)
    _ = load(admin, "elm", "v.3-20")
    expect_standing(ash, "elm", "definite", ["volume=9"])
    expect_standing(ash, "elm", "absent", ["volume=5"])
  })
}

test "straight-through numbers are read only before a run of another kind" {
  (flagged, reordered) = each(
    ("v.1-30; n.s. no.1-20", "n.s. no.1-20; ser.1:v.1-30"),
    ("v.1(1950)-v.15(1964); no.61(1965)-", "no.61(1965)-; v.1(1950)-v.15(1964)"),
    ("no.61(1965)-; 1950-1964 lacks no.70(1967)", "no.61(1965)- lacks no.70(1967); 1950-1964"),
  )
  expect problem_of(flagged) == :unclear_number and problem_of(reordered) is none
}
