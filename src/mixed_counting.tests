// Held runs may count by volume, by straight-through number or by year alone. Only years show how
// two of those ways line up.
import server/scenarios
import ./record { Record, Statement }
import ./scenes { Partners, ask, partners, with_server }

fn problem_of(statement: Str) -> Text? {
  Record { statement: Statement(statement) }.flag().map(found => "{found.problem.name}")
}

test "years beside a volume, or issues before it, win no offer" with scenarios {
  statement = each("1994, v.7:no.2", "no.2, v.7")
  with_server(() => {
    Partners { ash, elm, .. } = partners(statement, "v.1-50?")
    expect ask(ash, `{"volume":7,"issue":3,"year":1994}`).text_at("lender") == "oak"
    expect elm.get("/corrections").text_at("holdings.0.unreadable.advice").contains("its years")
  })
}

test "runs that count in different ways are flagged if either has no years" {
  statement = each(
    "1994; v.7:no.2",
    "v.7:no.2; 1994",
    "1990-2006, v.3-6, 8-19",
    "1990-2006; v.3-6, 8-19",
    "v.3-6, 8-19; 1990-2006",
    "v.3-19 lacks 1994; 1996",
    "no.2; v.7",
    "issues 1-4, volume 7 (1994)",
    "no.1-60; v.16-30",
    "no.1-60; 1990-2006",
    "v.1-30; ser.1:1980-1999",
  )
  expect problem_of(statement) == "mixed_counting"
}

test "they're read if both have years, they're in different series, or one is a `lacks`" {
  statement = each(
    "1950-1979; v.31(1980)-v.50(1999)",
    "v.1(1950)-v.30(1979); 1980-1999",
    "no.1(1950)-no.60(1964); v.16(1965)-v.30(1979)",
    "v.1-30; ser.2:1980-1999",
    "no.1-60; n.s. v.1-20",
    "v.7:no.2-4, no.6",
    "v.3-19 lacks 1994",
    "1990-2006 lacks v.7",
  )
  expect problem_of(statement) is none
}
