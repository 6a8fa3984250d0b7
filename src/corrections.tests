import server/scenarios
import ./scenes {
  Partners, act, ask, correct, hire, journal, load, partners, place_of, with_server,
}

with scenarios

const issue = `{"volume":7,"issue":2}`

test "a cataloger accepts a suggestion, and puts the issue back once it's replaced" {
  with_server(() => {
    Partners { admin, ash, elm, oak } = partners("v.3-19", "none")
    id = ask(ash, issue).text_at("id")
    _ = act(elm, id, "missing")
    listed = elm.get("/corrections")
    expect listed.json_at("holdings.0.gaps.0.citation") == issue
    expect oak.get("/corrections").int_at("holdings.size") == 0

    suggestion = listed.text_at("holdings.0.suggested_statement")
    expect suggestion == "v.3-19; lacks v.7:no.2" and correct(elm, suggestion).status() == 200
    expect elm.get("/corrections").int_at("holdings.size") == 0

    // A load that doesn't know of the gap puts it back on the list.
    _ = load(admin, "elm", "v.3-20")
    expect place_of(ash, id) == "waiting"
    _ = correct(elm, elm.get("/corrections").text_at("holdings.0.suggested_statement"))
    expect place_of(ash, id) == "waiting"

    expect correct(elm, "v.3-20").int_at("gaps.size") == 0
    expect place_of(ash, id) == "offered elm"
  })
}

test "a slip in a statement, once it's undone, leaves the gap as it was" {
  with_server(() => {
    Partners { ash, elm, .. } = partners("v.3-19", "none")
    id = ask(ash, issue).text_at("id")
    _ = act(elm, id, "missing")
    for statement in ["v.13-19", "v.3-19", "none", "v.3-19"] { _ = correct(elm, statement) }
    expect place_of(ash, id) == "waiting"
  })
}

test "only the library's cataloger says that an issue has been found" {
  with_server(() => {
    Partners { admin, ash, elm, oak } = partners("v.3-19?", "none")
    id = ask(ash, `{"volume":7}`).text_at("id")
    _ = act(elm, id, "missing", `{"issue":2}`)
    gap = elm.get("/corrections").text_at("holdings.0.gaps.0.id")
    path = "/holdings/{journal}/gaps/{gap}"
    expect hire(admin, "elm", "clerk", ["lending"]).delete(path).status() == 403
    expect admin.delete(path).status() == 403 and oak.delete(path).status() == 404
    expect place_of(ash, id) == "waiting"

    expect elm.delete(path).status() == 200 and place_of(ash, id) == "offered elm"
    expect elm.get("/corrections").int_at("holdings.size") == 0
  })
}

test "an unreadable statement is on the list until it's rewritten" {
  with_server(() => {
    elm = partners("3-19", "none").elm
    listed = elm.get("/corrections")
    expect listed.text_at("holdings.0.unreadable.problem") == "unclear_number"
    expect not listed.contains("suggested_statement")
    _ = correct(elm, "v.3-19")
    expect elm.get("/corrections").int_at("holdings.size") == 0
  })
}

test "a gap outlasts a statement that leaves its issue out in other terms" {
  rewritten = each("1990-1993, 1995-2006", "v.3-6, 8-19; 2010-")
  with_server(() => {
    Partners { admin, ash, elm, .. } = partners("v.3-19", "none")
    id = ask(ash, issue).text_at("id")
    _ = act(elm, id, "missing")
    for statement in ["v.3-19 lacks v.7", rewritten] { _ = correct(elm, statement) }
    _ = load(admin, "elm", "v.3-20")
    expect place_of(ash, id) == "waiting"
  })
}
