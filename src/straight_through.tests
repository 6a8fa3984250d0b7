// A journal may number its issues both within each volume and straight through.
import server/scenarios
import ./scenes { Partners, ask, expect_standing, load, partners, report, suggested, with_server }

const numbered = "no.1(1950)-no.60(1964)"

test "a straight-through `lacks` may be of any issue within a volume of its year" with scenarios {
  with_server(() => {
    ash = partners("{numbered} lacks no.41(1961)-no.44(1961)", "v.1(1950)-v.15(1964)").ash
    expect_standing(ash, "elm", "uncertain", ["volume=12&issue=2&year=1961"])
    expect ask(ash, `{"volume":12,"issue":2,"year":1961}`).text_at("lender") == "oak"
    expect_standing(ash, "elm", "definite", ["volume=8&issue=2&year=1957", "issue=45"])
    expect_standing(ash, "elm", "absent", ["issue=42", "volume=12&issue=42&year=1961"])
  })
}

test "a straight-through run may have any issue within a volume of its end's year" with scenarios {
  with_server(() => {
    Partners { admin, ash, .. } = partners("no.1(1950)-no.57(1964)", "none")
    expect_standing(ash, "elm", "uncertain", ["volume=15&issue=4&year=1964"])
    expect_standing(ash, "elm", "definite", ["issue=57&year=1964"])

    _ = load(admin, "elm", "no.41(1961)-no.60(1964)")
    expect_standing(ash, "elm", "uncertain", ["volume=12&issue=2&year=1961"])
    expect_standing(ash, "elm", "absent", ["volume=8&issue=2&year=1957"])
  })
}

test "a gap in a volume that a straight-through run may have is to be corrected" with scenarios {
  with_server(() => {
    elm = partners("no.41(1961)-no.60(1964)", "none").elm
    report(elm, `{"volume":12,"issue":2,"year":1961}`)
    expect suggested(elm) == "no.41(1961)-no.60(1964); lacks v.12:no.2(1961)"
  })
}

test "a gap in one numbering may be any issue of its year in the other" with scenarios {
  with_server(() => {
    Partners { ash, elm, oak, .. } = partners(numbered, numbered)
    report(elm, `{"issue":42,"year":1961}`)
    expect_standing(ash, "elm", "uncertain", ["volume=12&issue=2&year=1961"])
    expect_standing(ash, "elm", "definite", ["volume=8&issue=2&year=1957", "issue=43&year=1961"])
    expect_standing(ash, "elm", "absent", ["volume=12&issue=42&year=1961"])

    report(oak, `{"volume":12,"issue":2,"year":1961}`)
    expect_standing(ash, "oak", "uncertain", ["issue=42&year=1961", "issue=42"])
    expect_standing(ash, "oak", "definite", ["issue=26&year=1957", "volume=12&issue=3&year=1961"])
  })
}
