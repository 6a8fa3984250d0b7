// A statement may name its series, and so may a request or a report.
import server/scenarios
import ./scenes { Partners, correct, expect_standing, partners, with_server }

with scenarios

const dated = "v.1(1950)-v.30(1979); n.s. v.1(1980)-v.20(1999)"

test "what's held or lacking in one series has no effect on another" {
  with_server(() => {
    ash = partners("v.1-30 lacks v.9; ser.2:v.1-20 lacks v.5", "none").ash
    expect_standing(ash, "elm", "definite", ["series=1&volume=5", "series=2&volume=9"])
    expect_standing(ash, "elm", "absent", ["series=2&volume=5", "series=2&volume=25"])
    expect_standing(ash, "elm", "absent", ["series=3&volume=1", "volume=5"])
    expect_standing(ash, "elm", "uncertain", ["volume=6", "volume=25"])
  })
}

test "years stand in for the series that a run or a request leaves out" {
  with_server(() => {
    Partners { ash, oak, .. } = partners("none", "v.1(1980)-v.20(1999)")
    expect_standing(ash, "oak", "uncertain", ["series=2&volume=6"])
    expect_standing(ash, "oak", "definite", ["series=2&volume=6&year=1985"])

    _ = correct(oak, "{dated}? lacks v.5")
    expect_standing(ash, "oak", "definite", ["volume=5&year=1954", "year=1954"])
    expect_standing(ash, "oak", "uncertain", ["volume=6&year=1985"])
    expect_standing(ash, "oak", "absent", ["volume=5&year=1984"])
  })
}
