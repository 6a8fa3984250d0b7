test "a citation covers what is surely within it" {
  issue = Citation { volume: 7, issue: 2, year: 1994 }
  expect issue.covers(Citation { volume: 7, issue: 2 })
  expect issue.covers(Citation { year: 1994, issue: 2 })
  expect issue.covers(Citation { volume: 7, issue: 2, year: 1995 })
  expect Citation { volume: 7 }.covers(issue) and not issue.covers(Citation { volume: 7 })
  expect not issue.covers(Citation { issue: 2 })
}

test "an issue that's numbered straight through is known by its number" {
  (bare, dated) = (Citation { issue: 45 }, Citation { year: 1994, issue: 45 })
  expect dated.covers(bare) and bare.covers(dated)
  expect not bare.covers(Citation { issue: 46 }) and bare.is_apart_from(Citation { issue: 46 })
  for other in [Citation { year: 1994 }, Citation { volume: 7, issue: 45 }] {
    expect not bare.covers(other) and not other.covers(bare) and not bare.is_apart_from(other)
  }
}

test "citations are apart only if their numbers show it" {
  issue = Citation { volume: 7, issue: 2, year: 1994 }
  expect issue.is_apart_from(Citation { volume: 8, issue: 2, year: 1994 })
  expect issue.is_apart_from(Citation { volume: 7, issue: 3 })
  expect issue.is_apart_from(Citation { year: 1995 })
  expect not issue.is_apart_from(Citation { year: 1994 })
  expect not Citation { volume: 7 }.is_apart_from(Citation { year: 2020 })
}

expect "{Citation { volume: 7, issue: 2, year: 1994 }}" == "v.7:no.2(1994)"
expect "{Citation { issue: 2, year: 1994 }}" == "1994:no.2"
expect "{Citation { issue: 45 }}" == "no.45"
expect "{Citation { volume: 5, series: 2 }}" == "ser.2:v.5"
