import ./citation { Citation, max_number }
import ./ranges { open_end }
import ./runs { Place, Span }

// It has a ~ for each partial volume or year.
fn show_place(place: Place, usual_issue: Int, partial_units: u8) -> Text {
  if place.unit == open_end { return "" }
  unit = "{place.unit}{"~".repeat(partial_units)}"
  if place.issue == usual_issue { unit } else { "{unit}:{place.issue}" }
}

fn show_runs(sign: Str, runs: [Run]) -> List<Text> {
  runs.map(run => {
    var shown = "{sign}"
    if run.series is some(series) { shown.add("s{series}") }
    for (letter, span) in [("v", run.volumes), ("n", run.numbers), ("y", run.years)] {
      Span { first, last, partial_at_start, partial_at_end } = span else continue
      shown.add("{letter}{show_place(first, 1, partial_at_start)}")
      shown.add("-{show_place(last, max_number, partial_at_end)}")
    }

    shown
  })
}

// What's held, then what's lacking after a !, what's doubted after a ?, and what may be lacking
// after both.
fn meaning(statement: Str) -> Text {
  Holdings { held, lacking, doubted, maybe_lacking } = read(statement)
  (
    show_runs("", held)
      + show_runs("!", lacking)
      + show_runs("?", doubted)
      + show_runs("!?", maybe_lacking)
  ).join(" ")
}

test "the ways of writing volumes 3 to 19 with volume 7 missing" {
  statement = each(
    "volumes 3 to 19 with volume 7 missing",
    "v.3-19 lacks v.7",
    "v.3-v.19, lacking v.7",
    "V3–19; wanting V7",
    "vols. 3-19 (missing vol. 7)",
  )
  expect meaning(statement) == "v3-19 !v7-7"
}

test "each form of a run" {
  for (statement, expected) in [
    ("none", ""),
    ("v.3-6, 8-19; v.21-", "v3-6 v8-19 v21-"),
    ("v.3:no.2-v.19:no.4", "v3:2-19:4"),
    ("v.3 no.2-19:4", "v3:2-19:4"),
    ("v.7:no.2-4, no.6-no.8, v.9", "v7:2-7:4 v7:6-7:8 v9-9"),
    ("v.3(1990)-v.19(2006)", "v3-19y1990-2006"),
    ("v.3-19 (1990-2006)", "v3-19y1990-2006"),
    ("v.3 to v.19 (1990 to 2006)", "v3-19y1990-2006"),
    ("v.3(1990)-", "v3-y1990-"),
    ("v.3- (1990-)", "v3-y1990-"),
    ("v.7(1994-1995)", "v7-7y1994-1995"),
    ("v.7:no.2-4(1994)", "v7:2-7:4y1994:2-1994:4"),
    ("v.1990-2006", "v1990-2006"),
    ("1990:no.3-2006, 2010-", "y1990:3-2006 y2010-"),
    ("1990-2006 lacks 1994:no.2-3, 1999", "y1990-2006 !y1994:2-1994:3 !y1999-1999"),
    ("no.5-250, 300- lacks no.45", "n0:5-0:250 n0:300- !n0:45-0:45"),
    ("no.5(1990)-no.2000(2006)", "n0:5-0:2000y1990:5-2006:2000"),
    ("v.3-6, 8(1995)-19(2006), 21- (2008-)", "v3-6 v8-19y1995-2006 v21-y2008-"),
    ("v.7:no.2, no.4 (1994)", "v7:2-7:2 v7:4-7:4y1994:4-1994:4"),
    ("v.7:no.1994, v.8:6505", "v7:1994-7:1994 v8:6505-8:6505"),
    ("v.1-98,100-120,122", "v1-98 v100-120 v122-122"),
    ("no.1, 200-", "n0-0:1 n0:200-"),
    ("v.1-2?, v.3 incomplete, v.4", "v1-2 v3-3 v4-4 ?v1-2 ?v3-3"),
    ("v.3-19 lacks v.7?, v.9; v.21", "v3-19 v21-21 !v9-9 !?v7-7"),
  ] {
    expect meaning(statement) == expected
  }
}

test "a month or a bracket makes its end partial" {
  for (statement, expected) in [
    ("v.3(June 1990)-v.19(2006)", "v3~-19y1990~-2006"),
    ("v.3-19 (1990-2006:spring/summer)", "v3-19~y1990-2006~"),
    ("3(Sept./Oct. 1990)-", "v3~-y1990~-"),
    ("v.7(1994:FALL)", "v7~-7~y1994~-1994~"),
    ("January 1950 to May 1994, 1996:Jan.-98:Dec.", "y1950~-1994~ y1996~-1998~"),
    ("v.1:no.1(1950:Jan./Feb.)-v.45:no.3(1994:May/June)", "v1-45:3y1950-1994:3"),
    ("v.7:no.2-4 (Apr. 1994-Oct. 1994)", "v7:2-7:4y1994:2-1994:4"),
    ("no.5(Jan. 1990)-", "n0:5-y1990:5-"),
    ("1950:no.2-June 1951:no.6", "y1950:2-1951:6"),
    ("v.[3]-19", "v3~-19"),
    ("v.3 to [19], [21]-v.[22], v.[24]", "v3-19~ v21~-22~ v24~-24~"),
    ("[1](1950)-[45](1994)", "v1~-45~y1950~-1994~"),
    ("v.[3]:no.2-4, no.6", "v3~:2-3~:4 v3~:6-3~:6"),
    ("[v.[3]-5]", "v3~-5 ?v3~-5"),
    ("1990-2006 lacks 1994:spring", "y1990-2006 !y1994~-1994~"),
  ] {
    expect meaning(statement) == expected
  }
}

test "a split year makes both years partial, but not their volume" {
  for (statement, expected) in [
    ("1990/91", "y1990~~-1991~~"),
    ("1990/1991-1999/00, 2004/05-", "y1990~~-2000~~ y2004~~-"),
    ("1950/51-94/95", "y1950~~-1995~~"),
    ("v.3(1990/91)-v.19(2006)", "v3-19y1990~~-2006"),
    ("v.3-19 (1990-2006/07)", "v3-19y1990-2007~~"),
    ("v.3(winter 1990/91)-v.19(2006/07:winter)", "v3~-19~y1990~~-2007~~"),
    ("no.5(1990/91)-", "n0:5-y1990~~:5-"),
    ("v.7:no.1, no.3-4 (1994/95)", "v7-7:1 v7:3-7:4y1994~~:3-1995~~:4"),
    ("v.2:no.2(1992/93)-v.3:no.1(1993)", "v2:2-3:1y1992~~:2-1993:1"),
    ("v.2:no.4(1992)-v.3:no.1(1992/93)", "v2:4-3:1y1992:4-1993~~:1"),
    ("1990/91:no.2-4", "y1990~~:2-1991~~:4"),
  ] {
    expect meaning(statement) == expected
  }
}

test "a name holds until a semicolon or another name, and what's before the first is series 1" {
  for (statement, expected) in [
    ("ser.2:v.1-5, 7 lacks v.3", "s2v1-5 s2v7-7 !s2v3-3"),
    ("Series 2, 1(1980)-, ser. 99 2010-", "s2v1-y1980- s99y2010-"),
    ("v.1-30, N.S.: v.1-20", "s1v1-30 s2v1-20"),
    ("no.1-60; n.s.no.1-80 (lacks no.9)", "s1n0-0:60 s2n0-0:80 !s2n0:9-0:9"),
    ("v.1-30 lacks v.9; ser.2:v.1-20 lacks v.5", "s1v1-30 s2v1-20 !s1v9-9 !s2v5-5"),
    ("v.1?; lacks v.1:2?; ser.3:[v.1]", "s1v1-1 s3v1-1 ?s1v1-1 ?s3v1-1 !?s1v1:2-1:2"),
    ("v.1-30; n.s. v.1-20; lacks v.5, v.25", "s1v1-30 s2v1-20 !v5-5 !v25-25"),
    ("v.1-30; n.s. v.1-20; ser.1 lacks v.5", "s1v1-30 s2v1-20 !s1v5-5"),
    ("v.1-30; n.s. v.1-20 lacks v.5, ser.1:v.6, 7", "s1v1-30 s2v1-20 !s2v5-5 !s1v6-6 !s1v7-7"),
    ("v.1-30; lacks ser.2:v.5, v.6; v.35", "v1-30 v35-35 !s2v5-5 !s2v6-6"),
    ("v.1-30 lacks ser.2:v.5; ser.2:v.1-20", "s1v1-30 s2v1-20 !s2v5-5"),
  ] {
    expect meaning(statement) == expected
  }
}

test "a catalog's form means what its plain one does" {
  for (statement, plain) in [
    ("v.3-present", "v.3-"),
    ("v.3-Current lacks v.7", "v.3- lacks v.7"),
    ("v.3 to date.", "v.3-"),
    ("v.3(1990)-present", "v.3(1990)-"),
    ("v.3-present (1990 to date)", "v.3(1990)-"),
    ("no.1-present; n.s. 1990-present", "no.1-; n.s. 1990-"),
    ("v.3-19. ", "v.3-19"),
    ("v.3-19 (1990-2006)?.", "v.3-19 (1990-2006)?"),
    ("v.3-.", "v.3-"),
    ("[v.3-5], v.6-9", "v.3-5?, v.6-9"),
    ("v.1, [3-5], [8]", "v.1, 3-5?, 8?"),
    ("[1990]; [v.3(1992)-]", "1990?; v.3(1992)-?"),
    ("v.3-5 (incomplete), v.6-9", "v.3-5?, v.6-9"),
    ("v.3-5 (1990-1992) (incomplete) (lacks v.4)", "v.3-5 (1990-1992)? lacks v.4"),
    ("v.3-19 lacks [v.7], v.9 (incomplete)", "v.3-19 lacks v.7?, v.9?"),
    ("1(1950)-45(1994).", "v.1(1950)-v.45(1994)"),
    (
      "3-19 (1990-2006), 21 lacks 7:no.2(1994), v.9",
      "v.3-19 (1990-2006), 21 lacks v.7:2(1994), v.9",
    ),
    ("1(1988); 3- (1990-); [2(1989)]", "v.1(1988); v.3(1990)-; v.2(1989)?"),
    ("no.1-60, 70(1952)", "no.1-60, no.70(1952)"),
    ("1950-94", "1950-1994"),
    ("2001-13 lacks 2002 to 13:no.2", "2001-2013 lacks 2002-2013:no.2"),
    ("v.1-45 (1950-94)", "v.1-45 (1950-1994)"),
    ("1950:no.2-94", "1950:no.2-no.94"),
    ("v.3-19 lacks v.7:no.3/4, no.7/8", "v.3-19 lacks v.7:no.3-4, no.7-8"),
    ("v.3:1/2(1990)-v.19:no.5/6(2006)", "v.3:no.1(1990)-v.19:no.6(2006)"),
    ("no.1/2-9/10, 13/14(1994)", "no.1-10, 13(1994)-14(1994)"),
  ] {
    expect (statement, read(statement)) == (statement, read(plain))
  }
}

test "what is broken or could be taken in two ways is flagged where it shows" {
  cases: List<(Text, Int, Problem)> = [
    ("", 0, :unexpected),
    ("v.3-19,", 7, :unexpected),
    ("v.3-19;", 7, :unexpected),
    ("v.3 v.5", 4, :unexpected),
    ("v.3-5-7", 5, :unexpected),
    ("lacks v.7", 0, :unexpected),
    ("none; v.3", 4, :unexpected),
    ("v.3-19, v.7 missing", 19, :unexpected),
    ("v.3-19 with v.7", 15, :unexpected),
    ("volumes 3 to", 10, :unexpected),
    ("v.3 to; v.9", 4, :unexpected),
    ("v.3- (1990 to)", 11, :unexpected),
    ("v.3-19 lacks some", 13, :unknown_word),
    ("v.3(1990/92)", 9, :bad_year),
    ("1990/1", 5, :bad_year),
    ("2004/5", 5, :bad_year),
    ("1990/00", 5, :bad_year),
    ("2199/00", 5, :bad_year),
    ("1990/91/92", 7, :unexpected),
    ("no.99/00", 6, :unexpected),
    ("1990/91-1990", 0, :backwards),
    ("1990/91:no.4-2", 0, :backwards),
    ("1991-1990/91", 0, :backwards),
    ("v.3-19(2006/07)", 0, :unclear_years),
    ("v.3-6, 8-19 (1990/91-2006/07)", 7, :unclear_list),
    ("v.7:1994/95", 4, :unclear_number),
    ("v.7/8", 3, :unexpected),
    (".", 0, :unexpected),
    ("v.3-19..", 6, :unknown_word),
    ("v.3-19.; v.21", 6, :unknown_word),
    ("v.1-45 + suppl.", 7, :unknown_word),
    ("v.3 present", 4, :unexpected),
    ("v.3-19-present", 6, :unexpected),
    ("[v.3-5", 6, :unexpected),
    ("[v.3-5, v.7]", 6, :unexpected),
    ("[v.3-5] (1990-1992)", 8, :unexpected),
    ("v.3-5 (incomplete", 17, :unexpected),
    ("v.3-present (2006)", 0, :unclear_years),
    ("v.1:no.1(1950:Jan.5)-", 18, :unexpected),
    ("1950:Jan./Feb./Mar.", 14, :unexpected),
    ("Jan.-June 1950", 4, :unexpected),
    ("1950:Jan.-June", 14, :unexpected),
    ("v.3-June 1990", 4, :unexpected),
    ("v.[3-5]", 4, :unexpected),
    ("[v.3]-19", 5, :unexpected),
    ("v.3:no.[2]", 7, :unexpected),
    ("Jan. 1910-June 15", 15, :bad_year),
    ("1950:Jan.:5", 10, :unclear_number),
    ("v.3, June 1990", 5, :unclear_number),
    ("v.3:June 1990", 4, :unclear_number),
    ("[3]-19", 0, :unclear_number),
    ("v.3-[1990]", 4, :unclear_number),
    ("v.3, [1990]-2006", 5, :unclear_number),
    ("v.3:no.2-[19]", 9, :unclear_number),
    ("v.19-3", 0, :backwards),
    ("v.7:no.4-2", 0, :backwards),
    ("v.3(2006)-v.19(1990)", 0, :backwards),
    ("1994-50", 0, :backwards),
    ("v.7:no.4-3/4", 0, :backwards),
    ("no.3/4-3", 0, :backwards),
    ("2001-05", 5, :bad_year),
    ("1901-12", 5, :bad_year),
    ("v.1-5 (2001-05)", 12, :bad_year),
    ("1950-094", 5, :bad_year),
    ("1950, 94", 6, :bad_year),
    ("v.1(1950)-v.45(94)", 15, :bad_year),
    ("v.7(2)", 4, :bad_year),
    ("3-19", 0, :unclear_number),
    ("3-6, 8-19 (1990-2006)", 0, :unclear_number),
    ("no.1-60 lacks 9(1952)", 14, :unclear_number),
    ("no.1-60; v.1-5; 9(1952)", 16, :unclear_number),
    ("9(1952); no.1-60", 9, :unclear_number),
    ("v.7:no.3/5", 9, :unclear_number),
    ("v.7:no.4/3", 9, :unclear_number),
    ("v.3-1990", 4, :unclear_number),
    ("v.7, 1994", 5, :unclear_number),
    ("v.7, no.2", 5, :unclear_number),
    ("v.7:no.2, 9", 10, :unclear_number),
    ("v.3-no.4", 4, :unclear_number),
    ("1990-v.4", 5, :unclear_number),
    ("v.3-19 lacks 7", 13, :unclear_number),
    ("v.3-19 lacks no.2", 13, :unclear_number),
    ("v.3-19(2006)", 0, :unclear_years),
    ("v.3(1990)-v.19", 0, :unclear_years),
    ("v.3(1990)-(2006)", 0, :unclear_years),
    ("v.3-19(1990-)", 0, :unclear_years),
    ("v.3(1990-1991)-v.19(2006)", 0, :unclear_years),
    ("v.3:no.2-19(1990-2006)", 0, :unclear_years),
    ("v.3-6, 8-19 (1990-2006)", 7, :unclear_list),
    ("v.3-6, 8- (1990-)", 7, :unclear_list),
    ("v.3-6; v.8-19 (1990-2006)", 7, :unclear_list),
    ("v.3-6; v.8- (1990-)", 7, :unclear_list),
    ("v.3-6 lacks v.4(1991); v.8-19 (1990-2006)", 23, :unclear_list),
    ("no.1-60; no.70-80 (1950-1969)", 9, :unclear_list),
    ("v.3-19 lacks v.7, v.9 (1994-1996)", 18, :unclear_list),
    ("v.7:1994", 4, :unclear_number),
    ("1990-2006 lacks 1994:1995", 21, :unclear_number),
    ("no.1-1,200", 5, :unclear_comma),
    ("no.10,050-", 3, :unclear_comma),
    ("v.3-19 lacks v.7, v.21", 18, :unclear_gap),
    ("v.3-19; lacks v.7; v.9", 19, :unclear_gap),
    ("v.1-30 lacks v.9, n.s. v.1-20", 18, :unclear_gap),
    ("v.1-30; n.s. v.1-20 lacks v.5, v.25", 31, :unclear_gap),
    ("n.s. v.1-20 lacks v.5; n.s. v.9", 28, :unclear_gap),
    ("ser.2:v.1-5; v.7-20", 13, :unclear_series),
    ("ser.2:v.1-20 lacks v.5; v.7", 24, :unclear_series),
    ("ser.100:v.1", 4, :bad_series),
    ("ser.2", 5, :unexpected),
    ("ser.2 ser.3 v.1", 6, :unexpected),
    ("v.1-20 n.s.", 7, :unexpected),
    ("n.so.1", 0, :unknown_word),
    ("v.1-30, n.s. 1-20", 13, :unclear_number),
    ("v.7:no.2, n.s. no.4", 15, :unclear_number),
    ("v.1-30; n.s. v.1-20 (1980-1999)", 13, :unclear_list),
    ("1990-2006; v.3-6, 8-19; 2010", 11, :mixed_counting),
  ]

  for (statement, offset, problem) in cases {
    _ = read(statement) catch found {
      expect (statement, found) == (statement, Unreadable { offset, problem })
      continue
    }

    panic("{statement} was read")
  }
}

test "years after a semicolon are read if they can only be that run's" {
  statement = each(
    "v.3-6 (1990-1993); v.8-19 (1995-2006)",
    "v.3-6; v.8(1995)-v.19(2006)",
    "v.3-19 (1990-2006) lacks v.7(1994); v.21-22 (2008-2009)",
    "v.3-6 (1990-1993) lacks v.4(1991); v.8-19 (1995-2006)",
  )
  expect read(statement).coverage(Citation { year: 1996 }) == :definite
  expect read(statement).coverage(Citation { year: 1994 }) == :absent
}

test "a `lacks` has no part in whose years they are" {
  expect meaning("v.3-19; lacks v.7-8 (1994-1995)") == "v3-19 !v7-8y1994-1995"
  expect meaning("v.3-19 lacks v.4; lacks v.7-8 (1994-1995)") == "v3-19 !v4-4 !v7-8y1994-1995"
  expect meaning("v.3-6 (1990-1993) lacks v.4; v.8-9 (1995-1996)")
    == "v3-6y1990-1993 v8-9y1995-1996 !v4-4"
}

type Small = Int where 1 <= it <= 8

test "a list of ranges holds just the volumes that it names" (
  first: (Small, Small),
  more: List<(Small, Small)>,
  lost: Small,
  wanted: Small,
) {
  ranges = ([first] + more).map(((a, b)) => (min(a, b), max(a, b)))
  statement = ranges.map(((from, to)) => "v.{from}-{to}").join(",") + " lacks v.{lost}"
  is_held = wanted != lost and ranges.any(((from, to)) => from <= wanted <= to)
  coverage = read(statement).coverage(Citation { volume: wanted })
  expect coverage == if is_held { :definite } else { :absent }
}

const pieces = [
  "v.", "no.", "3", "19", "1990", "2006", "-", ":", ",", ";", "(", ")", "?", " lacks ", " with ",
  "none", "é", "present", "[", "]", "incomplete", ".", "/", "4", "94", "Jan.", "/91", "/00", "ser.",
  "n.s.",
]

test "any jumble is read or flagged, and never causes a panic" (choices: List<u8>, start: u8) {
  opening = ["", "v.3", "v.3-19", "no.3", "1990"][start % 5]
  statement = "{opening}" + choices.map(choice => pieces[choice % pieces.size]).join(" ")
  _ = read(statement) catch found {
    expect 0 <= found.offset <= statement.size
    return
  }
}
