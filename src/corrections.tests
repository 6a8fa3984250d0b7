import server/scenarios
import ./scenes {
  Partners, act, ask, correct, find_gap, hire, journal, load, partners, place_of, suggested,
  with_server,
}

with scenarios

const issue = `{"volume":7,"issue":2}`

test "a cataloger accepts a suggestion, and puts the issue back once it's replaced" {
  with_server(() => {
    Partners { admin, ash, elm, oak } = partners("v.3-19", "none")
    id = ask(ash, issue).text_at("id")
    _ = act(elm, id, "missing")
    expect elm.get("/corrections").json_at("holdings.0.gaps.0.citation") == issue
    expect oak.get("/corrections").int_at("holdings.size") == 0

    suggestion = suggested(elm)
    expect suggestion == "v.3-19; lacks v.7:no.2" and correct(elm, suggestion).status() == 200
    expect elm.get("/corrections").int_at("holdings.size") == 0

    // A load that doesn't know of the gap puts it back on the list.
    _ = load(admin, "elm", "v.3-20")
    expect place_of(ash, id) == "waiting"
    _ = correct(elm, suggested(elm))
    expect place_of(ash, id) == "waiting"

    expect correct(elm, "v.3-20").int_at("gaps.size") == 1 and place_of(ash, id) == "waiting"
    find_gap(elm)
    expect place_of(ash, id) == "offered elm"
  })
}

test "only the library's cataloger says that an issue has been found" {
  with_server(() => {
    Partners { admin, ash, elm, oak } = partners("v.3-19?", "none")
    id = ask(ash, `{"volume":7}`).text_at("id")
    _ = act(elm, id, "missing", `{"issue":2}`)
    gap = elm.get("/corrections").text_at("holdings.0.gaps.0.id")
    path = "/holdings/{journal}/gaps/{gap}"
    expect hire(admin, "elm", "clerk", ["lending"]).delete(path).status() == 403
    expect admin.delete(path).status() == 403 and oak.delete(path).status() == 404
    expect place_of(ash, id) == "waiting"

    expect elm.delete(path).status() == 200 and place_of(ash, id) == "offered elm"
    expect elm.get("/corrections").int_at("holdings.size") == 0
  })
}

test "an unreadable statement is on the list until it's rewritten" {
  with_server(() => {
    elm = partners("3-19", "none").elm
    listed = elm.get("/corrections")
    expect listed.text_at("holdings.0.unreadable.problem") == "unclear_number"
    expect not listed.contains("suggested_statement")
    _ = correct(elm, "v.3-19")
    expect elm.get("/corrections").int_at("holdings.size") == 0
  })
}

// Elm is loaded with `first` and reports `cited` missing. Its cataloger then makes the `saves`, and
// the consortium loads `last`. `lacks` is how a suggestion writes the gap.
data History { first: Text, cited: Text, lacks: Text, saves: List<Text>, last: Text }

const volumes = History {
  first: "v.3-19",
  cited: issue,
  lacks: "v.7:no.2",
  saves: [],
  last: "v.3-20",
}

const histories: List<History> = [
  History { ..volumes, saves: ["v.13-19", "v.3-19", "none", "v.3-19"] },
  History { ..volumes, saves: ["v.3-19 lacks v.7", "1990-1993, 1995-2006"] },
  History { ..volumes, saves: ["v.3-19 lacks v.7", "v.3-6 (1990-1993), 8-19 (1995-2006); 2010-"] },
  History {
    first: "1990-2006",
    cited: `{"year":1994}`,
    lacks: "1994",
    saves: ["1990-2006; lacks 1994", "1990-2006; lacks 1994:Jan.-1994:Dec."],
    last: "1990-2007",
  },
  History {
    first: "v.1-30; ser.2:v.1-20",
    cited: `{"volume":5,"issue":2,"series":2}`,
    lacks: "ser.2:v.5:no.2",
    saves: ["v.1-30; ser.2:v.1-20; lacks ser.2:v.5:no.2", "v.1-30; ser.2:v.1-20"],
    last: "v.1-30; ser.2:v.1-21",
  },
  History {
    first: "v.1-30; ser.2:v.1-20",
    cited: `{"volume":5}`,
    lacks: "v.5",
    saves: ["v.1-30; ser.2:v.1-20 lacks v.5", "v.1-30; ser.2:v.1-20"],
    last: "v.1-30; ser.2:v.1-21",
  },
  History {
    first: "v.1(1950)-v.30(1979); n.s. v.1(1980)-v.20(1999)",
    cited: `{"volume":5,"year":1954}`,
    lacks: "ser.1:v.5(1954)",
    saves: [
      "v.1(1950)-v.30(1979); n.s. v.1(1980)-v.20(1999); lacks ser.1:v.5(1954)",
      "v.1(1950)-v.30(1979); n.s. v.1(1980)-v.20(1999)",
    ],
    last: "v.1(1950)-v.30(1979); n.s. v.1(1980)-",
  },
  History {
    first: "v.1(1950)-v.30(1979); v.1(1980)-v.20(1999) lacks v.5(1984)",
    cited: `{"volume":5,"year":1954}`,
    lacks: "v.5(1954)",
    saves: ["v.1(1950)-v.30(1979); v.1(1980)-v.20(1999)"],
    last: "v.1(1950)-v.30(1979); v.1(1980)-",
  },
]

test "no save or load closes a gap" {
  History { first, cited, lacks, saves, last } = each(histories)
  with_server(() => {
    Partners { admin, ash, elm, .. } = partners(first, "none")
    id = ask(ash, cited).text_at("id")
    expect act(elm, id, "missing").status() == 204 and suggested(elm) == "{first}; lacks {lacks}"
    for statement in saves {
      expect correct(elm, statement).int_at("gaps.size") == 1 and place_of(ash, id) == "waiting"
    }

    _ = load(admin, "elm", last)
    expect place_of(ash, id) == "waiting" and ask(ash, cited).text_at("status") == "waiting"
    expect suggested(elm) == "{last}; lacks {lacks}"
  })
}

test "an issue is put back once it's found and has no `lacks`, and other gaps stay" {
  with_server(() => {
    Partners { ash, elm, .. } = partners("v.3-19", "none")
    (nine, five) = (ask(ash, `{"volume":9}`).text_at("id"), ask(ash, `{"volume":5}`).text_at("id"))
    for id in [nine, five] { _ = act(elm, id, "missing") }
    newer = suggested(elm)
    expect newer == "v.3-19; lacks v.9; lacks v.5"
    _ = correct(elm, newer)
    expect correct(elm, "v.3-19; lacks v.9").int_at("gaps.size") == 2
    expect place_of(ash, nine) == "waiting" and place_of(ash, five) == "waiting"
    expect suggested(elm) == newer

    find_gap(elm, index: 1)
    expect place_of(ash, five) == "offered elm"
    expect ash.get("/requests/{five}").text_at("coverage") == "definite"
    expect elm.get("/corrections").int_at("holdings.size") == 0

    _ = correct(elm, "v.3-19")
    expect place_of(ash, nine) == "waiting" and suggested(elm) == "v.3-19; lacks v.9"
    find_gap(elm)
    expect place_of(ash, nine) == "offered elm"
  })
}
