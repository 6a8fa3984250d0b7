// A statement may name its series, and so may a request or a report.
import server/scenarios
import ./scenes {
  Partners, act, ask, correct, expect_standing, partners, place_of, report, suggested, with_server,
}

with scenarios

const undated = "v.1-30; ser.2:v.1-20"
const dated = "v.1(1950)-v.30(1979); n.s. v.1(1980)-v.20(1999)"

test "what's held or lacking in one series has no effect on another" {
  with_server(() => {
    ash = partners("v.1-30 lacks v.9; ser.2:v.1-20 lacks v.5", "none").ash
    expect_standing(ash, "elm", "definite", ["series=1&volume=5", "series=2&volume=9"])
    expect_standing(ash, "elm", "absent", ["series=2&volume=5", "series=2&volume=25"])
    expect_standing(ash, "elm", "absent", ["series=3&volume=1", "volume=5"])
    expect_standing(ash, "elm", "uncertain", ["volume=6", "volume=25"])
  })
}

test "years stand in for the series that a run or a request leaves out" {
  with_server(() => {
    Partners { ash, oak, .. } = partners("none", "v.1(1980)-v.20(1999)")
    expect_standing(ash, "oak", "uncertain", ["series=2&volume=6"])
    expect_standing(ash, "oak", "definite", ["series=2&volume=6&year=1985"])

    _ = correct(oak, "{dated}? lacks v.5")
    expect_standing(ash, "oak", "definite", ["volume=5&year=1954", "year=1954"])
    expect_standing(ash, "oak", "uncertain", ["volume=6&year=1985"])
    expect_standing(ash, "oak", "absent", ["volume=5&year=1984"])
  })
}

test "a report makes a gap in its request's series, and can't name another" {
  with_server(() => {
    Partners { ash, elm, .. } = partners(undated, undated)
    issue = `{"volume":5,"issue":2,"series":2}`
    id = ask(ash, issue).text_at("id")
    expect place_of(ash, id) == "offered elm"
    refused = act(elm, id, "missing", `{"series":1}`)
    expect refused.status() == 400 and refused.text_at("error") == "other_issue"

    expect act(elm, id, "missing").status() == 204 and place_of(ash, id) == "offered oak"
    expect elm.get("/corrections").json_at("holdings.0.gaps.0.citation") == issue
    expect_standing(ash, "elm", "definite", ["series=1&volume=5&issue=2"])
    expect_standing(ash, "elm", "absent", ["series=2&volume=5&issue=2", "volume=5&issue=2"])

    suggestion = suggested(elm)
    expect suggestion == "v.1-30; ser.2:v.1-20; lacks ser.2:v.5:no.2"
    _ = correct(elm, suggestion)
    expect elm.get("/corrections").int_at("holdings.size") == 0
  })
}

test "a report may add the series that its request takes, or any if it takes none" {
  with_server(() => {
    Partners { ash, elm, .. } = partners(dated, "none")
    id = ask(ash, `{"volume":5,"year":1954}`).text_at("id")
    expect act(elm, id, "missing", `{"series":2}`).text_at("error") == "other_issue"
    expect act(elm, id, "missing", `{"series":1}`).status() == 204

    other = ask(ash, `{"volume":6}`).text_at("id")
    expect act(elm, other, "missing", `{"series":2}`).status() == 204
    expect place_of(ash, id) == "waiting" and place_of(ash, other) == "waiting"
    expect_standing(ash, "elm", "definite", ["series=2&volume=5", "series=1&volume=6"])
    expect_standing(ash, "elm", "absent", ["series=1&volume=5", "series=2&volume=6"])
  })
}

test "a gap without a series takes the one that has its year, or else hides both" {
  with_server(() => {
    Partners { ash, elm, .. } = partners(dated, "none")
    report(elm, `{"volume":5,"year":1954}`)
    report(elm, `{"volume":6}`)
    expect_standing(ash, "elm", "definite", ["series=2&volume=5", "volume=5&year=1984"])
    expect_standing(ash, "elm", "absent", ["series=1&volume=5", "volume=5"])
    expect_standing(ash, "elm", "absent", ["series=1&volume=6", "series=2&volume=6"])
  })
}

test "one series' `lacks` doesn't correct a gap that may be in either" {
  with_server(() => {
    Partners { ash, elm, .. } = partners(undated, "none")
    report(elm, `{"volume":5}`)
    expect_standing(ash, "elm", "absent", ["series=1&volume=5", "series=2&volume=5"])

    _ = correct(elm, "{undated} lacks v.5")
    expect suggested(elm) == "{undated} lacks v.5; lacks v.5"
  })
}

test "the suggestion for a gap that takes a series leaves the other series alone" {
  with_server(() => {
    Partners { ash, elm, .. } = partners(dated, "none")
    id = ask(ash, `{"volume":5,"series":2}`).text_at("id")
    gap = `{"volume":5,"year":1954}`
    report(elm, gap)
    expect elm.get("/corrections").json_at("holdings.0.gaps.0.citation") == gap

    suggestion = suggested(elm)
    expect suggestion == "{dated}; lacks ser.1:v.5(1954)"
    expect correct(elm, suggestion).json_at("gaps.0.citation") == gap
    expect elm.get("/corrections").int_at("holdings.size") == 0
    expect_standing(ash, "elm", "definite", ["series=2&volume=5"])
    expect_standing(ash, "elm", "absent", ["series=1&volume=5", "volume=5"])
    expect place_of(ash, id) == "offered elm"
  })
}
