// Statements as catalogs write them, from the load to the offer.
import server/scenarios
import ./scenes {
  Partners, act, ask, correct, expect_standing, load, partners, place_of, report, suggested,
  with_server,
}

with scenarios

test "a statement with bare volumes and a closing period gets a suggestion that can be read" {
  with_server(() => {
    Partners { ash, elm, .. } = partners("1(1950)-45(1994).", "none")
    expect_standing(ash, "elm", "definite", ["volume=45", "year=1960"])
    expect_standing(ash, "elm", "absent", ["volume=46"])

    report(elm, `{"volume":9}`)
    suggestion = suggested(elm)
    expect suggestion == "1(1950)-45(1994); lacks v.9"
    expect not correct(elm, suggestion).contains("unreadable")
    expect elm.get("/corrections").int_at("holdings.size") == 0
  })
}

test "plain forms hold what they say" {
  with_server(() => {
    Partners { admin, ash, .. } = partners("v.3(1990)-present", "1950-94")
    expect_standing(ash, "elm", "definite", ["volume=30&year=2017"])
    expect_standing(ash, "oak", "definite", ["year=1994"])
    expect_standing(ash, "oak", "absent", ["year=1995"])

    _ = load(admin, "elm", "v.3-19 lacks v.7:no.3/4")
    expect_standing(ash, "elm", "absent", ["volume=7&issue=3", "volume=7&issue=4"])
    expect_standing(ash, "elm", "definite", ["volume=7&issue=5"])

    for statement in ["[v.3-5], v.6-9", "v.3-5 (incomplete), v.6-9"] {
      _ = load(admin, "elm", statement)
      expect_standing(ash, "elm", "uncertain", ["volume=4"])
      expect_standing(ash, "elm", "definite", ["volume=6"])
    }
  })
}

test "a month makes an uncertain holder of its volume and year, unless it has an issue number" {
  with_server(() => {
    Partners { admin, ash, .. } =
      partners("v.1:no.1(1950:Jan./Feb.)-v.45:no.3(1994:May/June)", "v.3(June 1990)-v.19(2006)")
    expect_standing(ash, "elm", "definite", ["volume=1", "volume=45&issue=3"])
    expect_standing(ash, "elm", "uncertain", ["volume=45"])
    expect_standing(ash, "elm", "absent", ["volume=45&issue=4"])
    expect_standing(ash, "oak", "uncertain", ["volume=3&issue=2", "year=1990"])
    expect_standing(ash, "oak", "definite", ["volume=4", "year=1991"])

    _ = load(admin, "elm", "v.[3]-19")
    expect_standing(ash, "elm", "uncertain", ["volume=3&issue=2"])
    expect_standing(ash, "elm", "definite", ["volume=4"])

    _ = load(admin, "elm", "1990-2006 lacks 1994:spring")
    expect_standing(ash, "elm", "uncertain", ["year=1994", "year=1994&issue=2"])
    expect_standing(ash, "elm", "definite", ["year=1995"])
  })
}

test "a library that splits a year is asked for it after one that has all of it" {
  with_server(() => {
    Partners { ash, oak, .. } =
      partners("v.3(1990/91)-v.19(2006/07) lacks v.7(1994/95)", "1990-2006")
    for (volume, year) in [(3, 1990), (3, 1991), (6, 1994), (8, 1995), (19, 2007)] {
      expect_standing(ash, "elm", "definite", ["volume={volume}&year={year}"])
    }

    expect_standing(ash, "elm", "definite", ["year=2000"])
    for year in [1990, 1991, 1994, 1995, 2006, 2007] {
      expect_standing(ash, "elm", "uncertain", ["year={year}"])
    }

    expect_standing(ash, "elm", "absent", ["volume=7&year=1995", "year=1989", "year=2008"])

    id = ask(ash, `{"year":1994}`).text_at("id")
    expect place_of(ash, id) == "offered oak"
    expect act(oak, id, "decline").status() == 204 and place_of(ash, id) == "offered elm"
  })
}
