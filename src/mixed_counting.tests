// Held runs may count by volume, by straight-through number or by year alone. Only years show how
// two of those ways line up.
import server/scenarios
import ./samples { problem_of }
import ./scenes { Partners, ask, partners, with_server }
import ./tokens { Problem }

test "years beside a volume, or issues before it, win no offer" with scenarios {
  statement = each("1994, v.7:no.2", "no.2, v.7")
  with_server(() => {
    Partners { ash, elm, .. } = partners(statement, "v.1-50?")
    expect ask(ash, `{"volume":7,"issue":3,"year":1994}`).text_at("lender") == "oak"
    expect elm.get("/corrections").text_at("holdings.0.unreadable.advice").contains("its years")
  })
}

test "runs that count in different ways are flagged if either has no years" {
  statement = each(
    "1994; v.7:no.2",
    "v.7:no.2; 1994",
    "1990-2006, v.3-6, 8-19",
    "1990-2006; v.3-6, 8-19",
    "v.3-6, 8-19; 1990-2006",
    "v.3-19 lacks 1994; 1996",
    "no.2; v.7",
    "issues 1-4, volume 7 (1994)",
    "no.1-60; v.16-30",
    "no.1-60; 1990-2006",
    "v.1-30; ser.1:1980-1999",
  )
  expect problem_of(statement) == :mixed_counting
}

test "they're read if both have years, they're in different series, or one is a `lacks`" {
  statement = each(
    "1950-1979; v.31(1980)-v.50(1999)",
    "v.1(1950)-v.30(1979); 1980-1999",
    "no.1(1950)-no.60(1964); v.16(1965)-v.30(1979)",
    "v.1-30; ser.2:1980-1999",
    "no.1-60; n.s. v.1-20",
    "v.7:no.2-4, no.6",
    "v.3-19 lacks 1994",
    "1990-2006 lacks v.7",
  )
  expect problem_of(statement) is none
}

// ## Drawn statements

// Each run gets its own digit for the #, so that no two overlap.
table Form      | way: Str | has_years: Bool | words: Str {
  volume        | "volume" | false           | "v.#7"
  issue         | "volume" | false           | "v.#7:no.2-4"
  dated_volumes | "volume" | true            | "v.#3(19#0)-v.#7(19#4)"
  dated_issue   | "volume" | true            | "v.#7:no.2(19#4)"
  numbers       | "number" | false           | "no.#1-#9"
  dated_numbers | "number" | true            | "no.#1(19#0)-no.#9(19#4)"
  years         | "year"   | true            | "19#0-19#6"
  year_issue    | "year"   | true            | "19#4:no.2"
}

// What comes before a run, unless it's the first. Each `lacks` is of something that no run has.
table Joint    | words: Str {
  comma        | ", "
  semicolon    | "; "
  lacks_volume | " lacks v.99; "
  lacks_year   | "; lacks 2099; "
}

type Series = Int where 1 <= it <= 3
data Held { joint: Joint, series: Series, form: Form, is_doubted: Bool }
type HeldRuns = List<Held> where 1 <= it.size <= 5

// Runs in series 1 go without its name until another has been named.
fn is_named(runs: [Held], index: Int) -> Bool { runs[..index + 1].any(run => run.series > 1) }

fn write(runs: [Held]) -> Text {
  var statement = ""
  for index, run in runs {
    if index > 0 { statement.add(run.joint.words) }
    if is_named(runs, index) { statement.add("ser.{run.series}:") }
    statement.add(run.form.words.replace("#", "{index + 1}"))
    if run.is_doubted { statement.add("?") }
  }

  statement
}

// Issues after another kind of run are unclear in themselves, as is a year that ends a list of
// volumes or numbers.
fn has_unclear_number(runs: [Held]) -> Bool {
  for index in 1..runs.size {
    (run, earlier) = (runs[index], runs[..index])
    if run.form.way == "number" and earlier.any(other => other.form.way != "number") { return true }
    is_in_list = run.joint is :comma and not is_named(runs, index)
    if is_in_list and run.form.way == "year" and runs[index - 1].form.way != "year" { return true }
  }

  false
}

// After a comma, "v.7:no.2, no.6" has no straight-through number, so that takes a semicolon.
fn tidied(drawn: [Held]) -> List<Held> {
  var runs = copy drawn
  for index in 1..runs.size {
    follows_issue = runs[index - 1].form is :issue | :dated_issue | :year_issue
    if follows_issue and runs[index].form.way == "number" and runs[index].joint is :comma {
      runs[index].joint = :semicolon
    }
  }

  runs
}

fn expect_no_guess(drawn: [Held]) {
  runs = tidied(drawn)
  is_a_guess = runs.any(
    a => runs.any(b => a.series == b.series and a.form.way != b.form.way and not a.form.has_years)
  )
  expected: Problem? = if has_unclear_number(runs) {
    :unclear_number
  } else if is_a_guess {
    :mixed_counting
  } else {
    none
  }

  statement = write(runs)
  expect (statement, problem_of(statement)) == (statement, expected)
}

test "a statement is read only if years line up its ways of counting" (runs: HeldRuns) {
  expect_no_guess(runs)
}

test "any two runs need years to line them up, in any order and whatever comes between" {
  first = Held { joint: :comma, series: 1, form: each(Form.all), is_doubted: false }
  joint = each(Joint.all)
  for form in Form.all {
    last = Held { ..first, joint, form }
    expect_no_guess([first, last])
    expect_no_guess([first, Held { ..last, series: 2 }])
    expect_no_guess([first, Held { ..first, joint: :semicolon, series: 2 }, last])
  }
}
