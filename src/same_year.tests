// A journal may have several volumes a year, and number the issues of each from 1.
import server/scenarios
import ./scenes { Partners, ask, expect_standing, load, partners, with_server }
import ./shorthand
import ./tokens { Unreadable }

test "a `lacks` that goes on into the year's next volume is read" with scenarios {
  with_server(() => {
    Partners { ash, elm, .. } =
      partners("v.1(1989)-v.20(1998) lacks v.11:no.6(1994)-v.12:no.1(1994)", "none")
    expect elm.get("/corrections").int_at("holdings.size") == 0
    expect ask(ash, `{"volume":3}`).text_at("lender") == "elm"
    expect_standing(ash, "elm", "definite", [
      "volume=11&issue=5&year=1994",
      "volume=12&issue=2&year=1994",
      "year=1996",
    ])
    expect_standing(ash, "elm", "uncertain", ["year=1994", "year=1994&issue=6"])
    expect_standing(ash, "elm", "absent", ["volume=11&issue=6", "volume=12&issue=1&year=1994"])
  })
}

test "such a held run has its year in part, if an end has an issue number" with scenarios {
  with_server(() => {
    Partners { admin, ash, .. } = partners("v.11:no.4(1994)-v.12:no.2(1994)", "none")
    expect_standing(ash, "elm", "definite", ["volume=11&issue=5&year=1994"])
    expect_standing(ash, "elm", "uncertain", ["year=1994&issue=5"])
    expect_standing(ash, "elm", "absent", ["volume=12&issue=3&year=1994"])

    _ = load(admin, "elm", "v.11(1994)-v.12:no.2(1994)")
    expect_standing(ash, "elm", "definite", ["volume=11"])
    expect_standing(ash, "elm", "uncertain", ["year=1994&issue=5", "year=1994&issue=1"])

    _ = load(admin, "elm", "v.11(1994)-v.12(1994)")
    expect_standing(ash, "elm", "definite", ["year=1994&issue=5"])
  })
}

test "a run whose issues, volumes or years go backwards is flagged" {
  statement = each(
    "v.11:no.4(1994)-v.11:no.2(1994)",
    "v.12:no.1(1994)-v.11:no.6(1994)",
    "v.11:no.6(1995)-v.12:no.1(1994)",
  )
  expect shorthand.read(statement) fails Unreadable { problem: :backwards, .. }
}
