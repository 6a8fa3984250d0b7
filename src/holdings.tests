import ./citation { Number, max_number }
import ./runs { Place, Span }
import ./shorthand

fn whole(first: Int, last: Int) -> Span {
  Span { first: Place { unit: first, issue: 1 }, last: Place { unit: last, issue: max_number } }
}

fn one_issue(unit: Int, issue: Number) -> Span {
  Span { first: Place { unit, issue }, last: Place { unit, issue } }
}

const dated_run = Run { volumes: whole(3, 19), years: whole(1990, 2006) }

test "volumes 3 to 19, with volume 7 missing" {
  holdings = Holdings { held: [dated_run], lacking: [Run { volumes: whole(7, 7) }] }
  issue: Number? = each(none, some(4))
  for volume in 1..=25 {
    is_held = 3 <= volume <= 19 and volume != 7
    cited = Citation { volume: Number(volume), issue }
    expect holdings.coverage(cited) == if is_held { :definite } else { :absent }
  }
}

test "a year is uncertain if a missing volume could be in it" {
  undated = Holdings { held: [dated_run], lacking: [Run { volumes: whole(7, 7) }] }
  expect undated.coverage(Citation { year: 2000 }) == :uncertain
  expect undated.coverage(Citation { year: 2007 }) == :absent

  lost = Run { volumes: whole(7, 7), years: whole(1994, 1994) }
  dated = Holdings { held: [dated_run], lacking: [lost] }
  expect dated.coverage(Citation { year: 2000 }) == :definite
  expect dated.coverage(Citation { year: 1994 }) == :absent
}

test "a volume that lacks an issue is uncertain, unless the issue is named" {
  holdings = Holdings { held: [dated_run], lacking: [Run { volumes: one_issue(7, 2) }] }
  expect holdings.coverage(Citation { volume: 7 }) == :uncertain
  expect holdings.coverage(Citation { volume: 7, issue: 2 }) == :absent
  expect holdings.coverage(Citation { volume: 7, issue: 3 }) == :definite
}

test "a year is never worked out from a volume, and has to agree with it" {
  undated = Holdings { held: [Run { volumes: whole(3, 19) }] }
  expect undated.coverage(Citation { year: 1994 }) == :absent
  expect undated.coverage(Citation { volume: 7, year: 2020 }) == :definite
  expect Holdings { held: [dated_run] }.coverage(Citation { volume: 7, year: 2020 }) == :absent
}

test "a doubt outweighs a run around it, and holds nothing by itself" {
  doubted: List<Run> = [Run { volumes: whole(19, 20) }]
  holdings = Holdings { held: [dated_run], doubted }
  expect holdings.coverage(Citation { volume: 18 }) == :definite
  expect holdings.coverage(Citation { volume: 19 }) == :uncertain
  expect holdings.coverage(Citation { volume: 20 }) == :absent
}

test "a `lacks` is another series' only if a held run's years show it, and it's not a year off" {
  // The statement, and its answer for v.5(1954).
  cases: List<(Text, Coverage)> = [
    ("v.1-30 (1950-1979) lacks v.4-6 (1983-1985)", :definite),
    ("v.1-30 (1950-1979) lacks v.5:no.2(1984)", :definite),
    ("v.1-30 (1950-1979) lacks v.5(1984)?", :definite),
    ("v.1-30 (1950-1979) lacks v.5(1984)-", :definite),
    ("1950-1979; v.1-20 (1980-1999) lacks v.5(1984)", :definite),
    ("v.1(1950)-v.5:no.2(1954) lacks v.5(1984)", :uncertain),
    ("v.1-30 (1950-1979)? lacks v.5(1984)", :uncertain),
    ("v.1-30 (1950-1979); v.1-20 (1980-1999)?", :uncertain),
    ("v.1-30 (1950-1979) lacks v.5", :absent),
    ("v.1-30 (1950-1979) lacks v.5(1979)", :absent),
    ("v.1-30 (1950-1979) lacks v.4-6 (1979-1981)", :absent),
    ("v.1-5 (1950-1954) lacks v.5(1955)", :absent),
    ("v.1-5 (1950-1954) lacks v.5(1956)", :definite),
    ("v.1(1950)- lacks v.5(1984)", :absent),
    ("v.1-30; v.1(1980)-v.20(1999) lacks v.5(1984)", :absent),
    ("v.1-30; v.31(1950)-v.40(1959) lacks v.5(1984)", :absent),
  ]

  for (statement, expected) in cases {
    expect (statement, shorthand.read(statement).coverage(Citation { volume: 5, year: 1954 }))
      == (statement, expected)
  }
}

test "a partial volume is definite only if another run has all of it" {
  for cited in [Citation { volume: 3 }, Citation { volume: 3, issue: 2 }] {
    expect shorthand.read("v.[3]-19").coverage(cited) == :uncertain
    expect shorthand.read("v.1-3; v.[3]-19").coverage(cited) == :definite
    expect shorthand.read("v.1-19 lacks v.[3]").coverage(cited) == :uncertain
  }
}

test "a series' name comes before years, which count where either side has no name" {
  // The statement, and its answers for v.5(1954) in series 1 and with no series.
  cases: List<(Text, Coverage, Coverage)> = [
    ("v.1-30 (1950-1979); n.s. v.1-20 lacks v.5(1954)", :definite, :definite),
    ("v.1-30 (1950-1979) lacks v.5(1984); n.s. v.1-20", :absent, :absent),
    ("v.1-30 (1950-1979); n.s. v.1-20; lacks v.5(1984)", :definite, :definite),
    ("v.1-30 (1950-1979); n.s. v.1-20; lacks v.5", :absent, :absent),
    ("v.1-30 (1950-1979) lacks ser.2:v.5", :definite, :absent),
    ("v.1-30; n.s. v.1-20?", :definite, :uncertain),

    // The request takes series 2, whose years say nothing of a `lacks` in series 1.
    ("v.1-30; n.s. v.1(1950)-v.20(1969); lacks v.5(1984)", :absent, :definite),

    // Both series have the year, so the request takes neither.
    ("v.1-30 (1925-1954); n.s. v.1-20 (1954-1973)", :definite, :definite),
    ("v.1-30 (1925-1954); n.s. v.1-20 (1954-1973) lacks v.5", :definite, :absent),
  ]

  for (statement, named, unnamed) in cases {
    (holdings, cited) = (shorthand.read(statement), Citation { volume: 5, year: 1954 })
    expect (statement, holdings.coverage(Citation { ..cited, series: 1 }), holdings.coverage(cited))
      == (statement, named, unnamed)
  }
}
