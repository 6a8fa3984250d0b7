import server/scenarios
import ./scenes { Partners, ask, correct, hire, join, journal, load, log_in, partners, with_server }

with scenarios

const three_rows = """
  \{"holdings":[
    \{"issn":"0028-0836","title":"Nature","statement":"v.3-19 lacks v.7"},
    \{"issn":"0036-8075","title":"Science","statement":"v.3-19 lacks some"},
    \{"issn":"0140-6736","statement":"1990-"}
  ]}
  """

test "a load keeps every statement, and flags those that can't be read" {
  with_server(() => {
    admin = log_in("admin")
    (elm, oak) = (join(admin, "elm"), join(admin, "oak"))
    report = admin.post("/libraries/elm/holdings", three_rows)
    expect report.int_at("loaded") == 3 and report.int_at("flagged.size") == 1
    expect report.text_at("flagged.0.issn") == "0036-8075"
    expect report.text_at("flagged.0.unreadable.problem") == "unknown_word"
    expect report.int_at("flagged.0.unreadable.offset") == 13

    first = elm.get("/holdings?limit=2")
    expect first.text_at("holdings.1.statement") == "v.3-19 lacks some"
    expect elm.get("/holdings?from={first.text_at("next")}").int_at("holdings.size") == 1
    expect oak.get("/holdings").int_at("holdings.size") == 0
    expect oak.get("/holdings/{journal}").status() == 404
  })
}

test "a load with a bad or repeated ISSN saves nothing" {
  with_server(() => {
    admin = log_in("admin")
    elm = join(admin, "elm")
    for wrong in ["0140-6737", journal] {
      reply = admin.post("/libraries/elm/holdings", three_rows.replace("0140-6736", wrong))
      expect reply.status() == 400 and reply.text_at("field") == "holdings[2].issn"
    }

    expect admin.post("/libraries/oak/holdings", three_rows).status() == 404
    expect elm.post("/libraries/elm/holdings", three_rows).status() == 403
    expect elm.get("/holdings").int_at("holdings.size") == 0
  })
}

test "a cataloger's correction lasts until the consortium loads something new" {
  with_server(() => {
    admin = log_in("admin")
    elm = join(admin, "elm")
    _ = load(admin, "elm", "3-19")
    expect correct(hire(admin, "elm", "ann", ["lending"]), "v.3-19").status() == 403
    expect correct(elm, "v.3-19").body
      == `{"issn":"0028-0836","title":"Nature","statement":"v.3-19","gaps":[]}`

    expect load(admin, "elm", "3-19").int_at("flagged.size") == 0
    expect elm.get("/holdings/{journal}").text_at("statement") == "v.3-19"
    _ = load(admin, "elm", "v.3-20")
    expect elm.get("/holdings/{journal}").text_at("statement") == "v.3-20"
  })
}

test "a title in a load replaces the cataloger's, even if the statement is a repeat" {
  with_server(() => {
    Partners { admin, elm, .. } = partners("v.3-19", "none")
    saved = elm.put("/holdings/{journal}", `{"statement":"v.3-20","title":"Nature (London)"}`)
    expect saved.text_at("title") == "Nature (London)"
    _ = load(admin, "elm", "v.3-19")
    shown = elm.get("/holdings/{journal}")
    expect shown.text_at("title") == "Nature" and shown.text_at("statement") == "v.3-20"
  })
}

// Elm's statement has to be flagged, and Elm not asked for something that it may not have.
fn expect_no_guess(statement: Str, citation: Str) {
  with_server(() => {
    Partners { ash, elm, .. } = partners(statement, "none")
    expect ask(ash, citation).text_at("status") == "waiting"
    expect elm.get("/corrections").contains("unreadable")
  })
}

test "years after a list aren't taken for its last run's" {
  expect_no_guess("v.3-6, 8-19 (1990-2006)", `{"year":1994}`)
}

test "a year after a colon isn't taken for an issue" {
  expect_no_guess("v.3-19 lacks v.7:1994", `{"volume":7,"issue":2}`)
}

test "a number with a thousands comma isn't taken for two" {
  expect_no_guess("no.1,200-", `{"issue":500}`)
}
