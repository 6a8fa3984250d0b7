import server/scenarios { kill, start }
import ./scenes {
  Partners, act, add_library, ask, correct, find_gap, hire, journal, load, partners, place_of,
  suggested, with_server,
}

with scenarios

const issue = `{"volume":7,"issue":2,"year":1994}`
const dated = "v.3-19 (1990-2006)"

test "a report moves the request on, along with other offers of that issue" {
  with_server(() => {
    Partners { admin, ash, elm, .. } = partners(dated, "v.7?")
    (first, second) = (ask(ash, issue).text_at("id"), ask(ash, issue).text_at("id"))
    other = ask(ash, `{"volume":7,"issue":3}`).text_at("id")
    clerk = hire(admin, "elm", "clerk", ["lending"])
    expect act(elm, first, "claim").status() == 200 and act(clerk, first, "missing").status() == 204
    expect place_of(ash, first) == "offered oak" and place_of(ash, second) == "offered oak"
    expect place_of(ash, other) == "offered elm"
    expect ash.get("/requests/{first}").json_at("passes.0.missing") == issue
    expect act(elm, first, "missing").status() == 404
  })
}

test "a gap outlasts a crash, new loads and edits that leave it out" {
  with_server(() => {
    Partners { admin, ash, elm, .. } = partners(dated, "none")
    id = ask(ash, issue).text_at("id")
    _ = act(elm, id, "missing")
    kill()
    start([])
    for statement in [dated, "v.3-19 lacks v.7", "v.3-20 (1990-2007)"] {
      _ = load(admin, "elm", statement)
    }

    for statement in ["a typo", "v.3-21 (1990-2008)"] { _ = correct(elm, statement) }

    expect place_of(ash, id) == "waiting"
    for same in [issue, `{"volume":7,"issue":2}`, `{"year":1994,"issue":2}`] {
      expect ask(ash, same).text_at("status") == "waiting"
    }

    expect ask(ash, `{"volume":7}`).text_at("coverage") == "uncertain"
    expect ask(ash, `{"volume":8,"issue":2}`).text_at("coverage") == "definite"
  })
}

test "a lender may say which issue of the volume is missing, but not name another" {
  with_server(() => {
    Partners { ash, elm, .. } = partners(dated, "none")
    id = ask(ash, `{"volume":7}`).text_at("id")
    expect act(elm, id, "missing", `{"volume":8}`).text_at("error") == "other_issue"
    expect act(elm, id, "missing", `{"issue":2,"year":1994}`).status() == 204
    expect place_of(ash, id) == "waiting"
    expect ask(ash, `{"year":1994,"issue":2}`).text_at("status") == "waiting"

    third = ask(ash, `{"volume":7,"issue":3}`)
    expect third.text_at("coverage") == "definite"
    expect act(elm, third.text_at("id"), "missing", `{"issue":4}`).status() == 400
  })
}

test "a lender reports a gap without a request" {
  with_server(() => {
    Partners { ash, elm, .. } = partners(dated, "v.7?")
    id = ask(ash, issue).text_at("id")
    whole_volume = `{"citation":{"volume":7}}`
    expect ash.post("/holdings/{journal}/gaps", whole_volume).status() == 404
    expect elm.post("/holdings/{journal}/gaps", whole_volume).status() == 204
    expect place_of(ash, id) == "offered oak"
  })
}

test "a report on an unclaimed request moves it once, to the lowest balance" {
  with_server(() => {
    Partners { admin, ash, elm, .. } = partners(dated, "v.7?")
    add_library(admin, "fir")
    _ = load(admin, "fir", "v.7?")
    id = ask(ash, issue).text_at("id")
    _ = act(elm, id, "missing")
    expect place_of(ash, id) == "offered fir"
  })
}

test "a gap in issues numbered straight through holds whatever year a request gives" {
  statement = each("no.1-250", "no.1-250 (1990-2006)", "no.1-250 (1990-2006); v.1(2007)-")
  with_server(() => {
    Partners { ash, elm, .. } = partners(statement, "none")
    id = ask(ash, `{"issue":45}`).text_at("id")
    expect act(elm, id, "missing", `{"year":1994}`).status() == 204
    expect ask(ash, `{"issue":45,"year":1995}`).text_at("status") == "waiting"
    expect ask(ash, `{"issue":46,"year":1994}`).text_at("coverage") == "definite"
  })
}

test "a gap in one year's issues leaves another year's alone" {
  statement = each("1990-2006", "no.1-12 (1994-1995); 1990-2006")
  with_server(() => {
    Partners { ash, elm, .. } = partners(statement, "none")
    _ = act(elm, ask(ash, `{"issue":2,"year":1994}`).text_at("id"), "missing")
    expect ask(ash, `{"issue":2,"year":1995}`).text_at("coverage") == "definite"
  })
}

test "a report that adds a volume to a straight-through number still makes a gap at that number" {
  with_server(() => {
    Partners { ash, elm, .. } = partners("no.1-250", "none")
    id = ask(ash, `{"issue":45,"year":1994}`).text_at("id")
    expect act(elm, id, "missing", `{"volume":7}`).status() == 204
    expect ask(ash, `{"issue":45}`).text_at("status") == "waiting"
  })
}

// Statements, each with the ways to cite one issue that it has.
const ways_to_cite: List<(Text, List<Text>)> = [
  ("no.1-250", [`{"issue":45}`, `{"issue":45,"year":1994}`, `{"issue":45,"year":1995}`]),
  ("no.1-250 (1990-2006)", [`{"issue":45}`, `{"issue":45,"year":1994}`]),
  ("1990-2006", [`{"issue":45,"year":1994}`]),
  ("v.3-19", [`{"volume":7,"issue":45}`, `{"volume":7,"issue":45,"year":1994}`]),
  (dated, [`{"volume":7,"issue":45,"year":1994}`]),
]

test "whatever a report adds, its library isn't asked for the issue until it's put back" {
  set_time_limit(120s)
  (statement, citations) = each(ways_to_cite)
  first = each(citations.first_items(2))
  details = each(`{}`, `{"volume":7}`, `{"year":1994}`, `{"volume":7,"issue":45,"year":1994}`)
  with_server(() => {
    Partners { ash, elm, .. } = partners(statement, "none")
    id = ask(ash, first).text_at("id")
    expect act(elm, id, "missing", details).status() == 204
    ids = [id] + citations.map(citation => ask(ash, citation).text_at("id"))
    for asked in ids { expect place_of(ash, asked) == "waiting" }

    _ = correct(elm, suggested(elm))
    expect correct(elm, statement).int_at("gaps.size") == 1
    find_gap(elm)
    for asked in ids { expect place_of(ash, asked) == "offered elm" }
  })
}

test "a gap may not be comparable with a request, until the lender gives its volume and its year" {
  (details, expected) = each((`{}`, "offered elm"), (`{"year":1994}`, "waiting"))
  with_server(() => {
    Partners { ash, elm, .. } = partners(dated, "none")
    _ = act(elm, ask(ash, `{"volume":7,"issue":2}`).text_at("id"), "missing", details)
    expect place_of(ash, ask(ash, `{"year":1994,"issue":2}`).text_at("id")) == expected
  })
}

test "a missing volume stops a request for just its year, but not for that year's other volume" {
  with_server(() => {
    Partners { ash, elm, .. } = partners("v.3-36 (1990-2006)", "none")
    _ = act(elm, ask(ash, `{"volume":11,"year":1994}`).text_at("id"), "missing")
    expect ask(ash, `{"year":1994}`).text_at("status") == "waiting"
    expect ask(ash, `{"volume":12,"year":1994}`).text_at("coverage") == "definite"
  })
}
