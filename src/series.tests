// A journal may start a new series, and use its volumes or its numbers again.
import json
import server/scenarios { TestClient }
import ./scenes { Partners, act, ask, correct, journal, partners, place_of, with_server }

with scenarios

const two_series = "v.1(1950)-v.30(1979); v.1(1980)-v.20(1999)"
const lacking_one = "{two_series} lacks v.5(1984)"

// How good a holder a library is of what `query` cites.
fn standing(client: TestClient, library: Str, query: Str) -> Text {
  holders = json.parse(client.get("/journals/{journal}/holders?{query}").body).at("holders").items()
  holder =
    holders.first_where(holder => holder.at("library").text() == library) else return "absent"
  holder.at("coverage").text()
}

fn report(lender: TestClient, citation: Str) {
  expect lender.post("/holdings/{journal}/gaps", `{"citation":` + citation + `}`).status() == 204
}

test "a `lacks` leaves the same volume of another series alone" {
  with_server(() => {
    ash = partners(lacking_one, "none").ash
    for query in ["volume=5&year=1954", "volume=5&issue=2&year=1954"] {
      expect standing(ash, "elm", query) == "definite"
    }

    for query in ["volume=5&year=1984", "volume=5&year=1985", "volume=5"] {
      expect standing(ash, "elm", query) == "absent"
    }
  })
}

test "one series' `lacks` neither corrects nor closes the other's gap" {
  with_server(() => {
    Partners { ash, elm, .. } = partners(lacking_one, "none")
    id = ask(ash, `{"volume":5,"year":1954}`).text_at("id")
    expect act(elm, id, "missing").status() == 204
    expect elm.get("/corrections").text_at("holdings.0.suggested_statement")
      == "{lacking_one}; lacks v.5(1954)"

    expect correct(elm, two_series).int_at("gaps.size") == 1 and place_of(ash, id) == "waiting"
    expect standing(ash, "elm", "volume=5&year=1984") == "definite"
    for year in [1954, 1955] {
      expect standing(ash, "elm", "volume=5&year={year}") == "absent"
    }

    expect ask(ash, `{"volume":5,"year":1984}`).text_at("lender") == "elm"
  })
}

test "a gap leaves the same number alone once the numbers have started again" {
  with_server(() => {
    Partners { ash, elm, .. } = partners("no.1(1950)-no.60(1964); no.1(1970)-no.80(1989)", "none")
    report(elm, `{"issue":9,"year":1952}`)
    expect standing(ash, "elm", "issue=9&year=1972") == "definite"
    for query in ["issue=9&year=1952", "issue=9&year=1953", "issue=9"] {
      expect standing(ash, "elm", query) == "absent"
    }
  })
}

test "a gap goes by its volume if it's a year off, or if the statement has no years" {
  with_server(() => {
    Partners { ash, elm, oak, .. } = partners("v.3(1990)-v.19(2006)", "v.3-19")
    report(elm, `{"volume":19,"year":2007}`)
    report(oak, `{"volume":7,"year":1994}`)
    expect standing(ash, "elm", "volume=19&year=2006") == "absent"
    expect standing(ash, "oak", "volume=7&year=1986") == "absent"
  })
}
