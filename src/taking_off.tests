// The consortium may take a journal off a library's holdings.
import server/scenarios { anonymous, kill, start }
import ./scenes {
  LoadRow, Partners, act, ask, correct, join, journal, load, load_row, log_in, partners, place_of,
  report, standing, take_off, with_server,
}

with scenarios

const nine = `{"volume":9}`
const science = "0036-8075"

test "a journal that's taken off leaves the library's lists, and its offers move on" {
  with_server(() => {
    Partners { admin, ash, elm, oak } = partners("v.3-19", "v.3-19")
    _ = load_row(admin, "elm", LoadRow { issn: science, statement: "v.1-" })
    (oaks, second) = (oak.get("/holdings/{journal}").body, elm.get("/holdings/{science}").body)
    id = ask(ash, nine).text_at("id")
    expect place_of(ash, id) == "offered elm"

    expect take_off(admin, "elm").status() == 204
    expect place_of(ash, id) == "offered oak"
    expect ash.get("/requests/{id}").int_at("passes.size") == 0
    totals = ash.get("/libraries")
    expect totals.text_at("libraries.1.code") == "elm" and totals.int_at("libraries.1.balance") == 0
    expect ash.get("/journals/{journal}/holders?volume=9").json_at("holders")
      == `[{"library":"oak","coverage":"definite"}]`
    expect elm.get("/holdings").json_at("holdings") == "[{second}]"
    expect elm.get("/holdings/{journal}").status() == 404
    expect oak.get("/holdings/{journal}").body == oaks
  })
}

test "the same load puts a journal back, without its title, and its requests return" {
  with_server(() => {
    Partners { admin, ash, elm, .. } = partners("v.3-19", "none")
    id = ask(ash, nine).text_at("id")
    expect place_of(ash, id) == "offered elm"
    expect take_off(admin, "elm").status() == 204 and place_of(ash, id) == "waiting"

    _ = load_row(admin, "elm", LoadRow { statement: "v.3-19" })
    expect place_of(ash, id) == "offered elm"
    expect elm.get("/holdings/{journal}").text_at("title") == ""
  })
}

test "a repeated load undoes a cataloger's edit only while the journal is off" {
  with_server(() => {
    Partners { admin, elm, .. } = partners("v.3-19", "none")
    _ = correct(elm, "v.3-20")
    _ = take_off(admin, "elm")
    _ = load(admin, "elm", "v.3-19")
    expect elm.get("/holdings/{journal}").text_at("statement") == "v.3-19"

    _ = take_off(admin, "elm")
    expect correct(elm, "v.3-21").text_at("title") == ""
    _ = load(admin, "elm", "v.3-19")
    expect elm.get("/holdings/{journal}").text_at("statement") == "v.3-21"
  })
}

test "a claimed request stays with its lender, who gets the credit for filling it" {
  with_server(() => {
    Partners { admin, ash, elm, .. } = partners("v.3-19", "none")
    id = ask(ash, nine).text_at("id")
    deadline = act(elm, id, "claim").text_at("lapses_at")
    expect take_off(admin, "elm").status() == 204
    expect place_of(ash, id) == "claimed elm"
    in_hand = elm.get("/lending?status=claimed")
    expect in_hand.text_at("requests.0.lapses_at") == deadline
    expect in_hand.text_at("requests.0.coverage") == "absent"

    expect act(elm, id, "fill").status() == 200
    expect ash.get("/libraries").int_at("libraries.1.given") == 1
    expect ask(ash, `{"volume":10}`).text_at("status") == "waiting"
  })
}

test "an unreadable record leaves the corrections for good, until a save puts it back" {
  with_server(() => {
    Partners { admin, ash, elm, .. } = partners("ask at desk", "none")
    expect elm.get("/corrections").int_at("holdings.size") == 1
    expect take_off(admin, "elm").status() == 204
    expect elm.get("/corrections").int_at("holdings.size") == 0

    kill()
    start([])
    for list in ["/corrections", "/holdings"] { expect elm.get(list).int_at("holdings.size") == 0 }
    expect correct(elm, "v.3-19").status() == 200 and standing(ash, "elm", "volume=9") == "definite"
    expect elm.get("/holdings").int_at("holdings.size") == 1
  })
}

test "only the consortium takes a journal off, and only one that's there" {
  with_server(() => {
    admin = log_in("admin")
    (ash, elm, _) = (join(admin, "ash"), join(admin, "elm"), join(admin, "fir"))
    _ = load(admin, "elm", "v.3-19")
    for staffer in [elm, ash] { expect take_off(staffer, "elm").status() == 403 }
    expect take_off(anonymous(), "elm").status() == 401
    expect standing(ash, "elm", "volume=9") == "definite"

    for library in ["oak", "fir"] { expect take_off(admin, library).status() == 404 }
    expect admin.delete("/libraries/elm/holdings/0028-0837").status() == 404
    expect take_off(admin, "elm").status() == 204
    expect take_off(admin, "elm").status() == 404
  })
}

test "gaps are out of reach while a journal is off, and come back with it" {
  (earlier, is_loaded) = (each("v.3-19", "v.3-19; lacks v.9"), each(true, false))
  with_server(() => {
    Partners { admin, ash, elm, .. } = partners(earlier, "none")
    report(elm, nine)
    gaps = elm.get("/holdings/{journal}").json_at("gaps")
    gap_id = elm.get("/holdings/{journal}").text_at("gaps.0.id")
    _ = take_off(admin, "elm")
    expect elm.get("/corrections").int_at("holdings.size") == 0
    expect elm.delete("/holdings/{journal}/gaps/{gap_id}").status() == 404
    expect elm.post("/holdings/{journal}/gaps", `{"citation":{"volume":10}}`).status() == 404

    _ = if is_loaded { load(admin, "elm", "v.3-19") } else { correct(elm, "v.3-19") }
    expect elm.get("/corrections").json_at("holdings.0.gaps") == gaps
    expect ask(ash, nine).text_at("status") == "waiting"
  })
}

test "a claimed request can be passed on, and that doesn't put the journal back" {
  step = each("decline", "missing")
  with_server(() => {
    Partners { admin, ash, elm, .. } = partners("v.3-19", "v.3-19?")
    id = ask(ash, nine).text_at("id")
    _ = act(elm, id, "claim")
    _ = take_off(admin, "elm")
    expect act(elm, id, step).status() == 204 and place_of(ash, id) == "offered oak"
    for list in ["/corrections", "/holdings"] { expect elm.get(list).int_at("holdings.size") == 0 }
    expect standing(ash, "elm", "volume=10") == "absent"

    _ = load(admin, "elm", "v.3-19")
    expect standing(ash, "elm", "volume=9") == if step == "missing" { "absent" } else { "definite" }
  })
}

test "a report is read by the statement that was taken off" {
  statement = "no.1(1950)-no.60(1964); n.s. no.1(1970)-"
  with_server(() => {
    Partners { admin, ash, elm, .. } = partners(statement, "none")
    cited = `{"issue":9,"year":1952}`
    id = ask(ash, cited).text_at("id")
    _ = act(elm, id, "claim")
    _ = take_off(admin, "elm")
    expect act(elm, id, "missing", `{"series":2}`).text_at("error") == "other_issue"
    expect act(elm, id, "missing", `{"volume":3}`).status() == 204
    expect correct(elm, statement).json_at("gaps.0.citation") == cited
  })
}
