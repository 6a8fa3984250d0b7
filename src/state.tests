// These tests break each rule in `State.rules` on purpose. The routes never do, so nothing else
// would notice if a rule were weakened or removed.
import ./article_request { Article, Delivery, Pass, Reason, Status, Turn }
import ./citation { Citation }
import ./record { Gap, Statement }

const issn = "0028-0836"
const dropped = "0036-8075"  // a journal that has been taken off Oak's holdings

fn turn(lender: Str) -> Turn { Turn { lender, lapses_at: Moment.epoch() + 96h } }

fn request(volume: citation.Number, take status: Status) -> ArticleRequest {
  ArticleRequest {
    borrower: "ash",
    issn,
    cited: Citation { volume },
    article: Article { title: "On shelves" },
    made_at: Moment.epoch(),
    status,
  }
}

// Elm is a definite holder that has lost v.9, and Oak an uncertain one. Each has a "lending" and a
// "cataloging" staffer, as in "elm lending", and Ash has "ash borrowing".
fn sample() -> State {
  var state = State {}
  for library in ["elm", "oak"] {
    for duty in [Duty.lending, Duty.cataloging] {
      state.staff.put("{library} {duty}", Staffer { name: "", library, duties: [duty] })
    }
  }

  state.staff.put("ash borrowing", Staffer { name: "", library: "ash", duties: [:borrowing] })
  lost = Gap { id: "gap", cited: Citation { volume: 9 }, reported_at: Moment.epoch() }
  state.records.put((issn, "elm"), Record { statement: "v.3-19", gaps: [lost] })
  state.records.put((issn, "oak"), Record { statement: "v.3-19?" })
  state.records.put((dropped, "oak"), Record { statement: "v.1-", is_taken_off: true })
  state.requests.put("offered", request(7, :offered(turn("elm"))))
  state.requests.put("claimed", request(7, :claimed(turn("elm"))))
  state.requests.put("canceled", request(7, :canceled))
  state.requests.put("stopping", ArticleRequest {
    ..request(7, :claimed(turn("elm"))),
    cancel_requested: true,
  })

  pass = Pass { lender: "elm", at: Moment.epoch(), reason: :declined }
  state.requests.put("declined", ArticleRequest { ..request(2, :waiting), passes: [pass] })
  state
}

fn broken_rule(user_id: Str, make_edit: fn(edit State), now: Moment = Moment.epoch()) -> Text? {
  before = sample()
  role = if user_id == "admin" { consortium_role } else { 0 }
  var after = copy before, tx = saved_state.fake_tx(user_id, now, role)
  make_edit(edit after)
  saved_state.run_rules(before, after, edit tx)
  tx.broken_rule.map(name => "{name}")
}

fn is_allowed(user_id: Str, make_edit: fn(edit State)) -> Bool {
  broken_rule(user_id, make_edit) is none
}

fn change(edit state: State, id: Str, make_edit: fn(edit ArticleRequest)) {
  expect state.requests.update(id, make_edit)
}

// Elm's turn ends, and the request goes to Oak.
fn pass_to_oak(edit state: State, id: Str, reason: Reason) {
  change(edit state, id, found => {
    found.passes.push(Pass { lender: "elm", at: Moment.epoch(), reason })
    found.status = :offered(turn("oak"))
  })
}

fn may_set(user_id: Str, id: Str, status: Status) -> Bool {
  is_allowed(user_id, state => state.requests.put(id, request(7, status)))
}

fn may_restate(user_id: Str, library: Str, statement: Statement) -> Bool {
  is_allowed(user_id, state => {
    _ = state.records.update((issn, library), record => record.statement = statement)
  })
}

test "only the consortium manages libraries and staff" {
  user_id = each("admin", "elm cataloging")
  expect is_allowed(user_id, state => state.libraries.put("fir", Library { name: "Fir" }))
    == (user_id == "admin")
  expect is_allowed(user_id, state => state.staff.remove("oak lending")) == (user_id == "admin")
}

test "only its cataloger or the consortium changes a statement" {
  for user_id in ["admin", "elm cataloging"] { expect may_restate(user_id, "elm", "v.3-20") }
  for user_id in ["", "elm lending", "oak cataloging"] {
    expect not may_restate(user_id, "elm", "v.3-20")
  }
}

test "only the consortium takes a journal off, and only it or the cataloger puts it back" {
  user_id = each("admin", "oak cataloging", "oak lending", "elm cataloging")
  take_off_is_allowed = is_allowed(user_id, state => {
    _ = state.records.update((issn, "oak"), record => record.take_off())
  })

  expect take_off_is_allowed == (user_id == "admin")
  expect not is_allowed("oak cataloging", state => state.records.remove((issn, "oak")))
  expect is_allowed(user_id, state => state.records.put((dropped, "oak"), Record {
    statement: "v.1-",
  })) == (user_id is "admin" | "oak cataloging")
}

test "a journal can't be taken off and leave its offers, or take a claim with it" {
  (moves_offer, moves_claim) = (each(true, false), each(true, false))
  is_taken_off = is_allowed("admin", state => {
    _ = state.records.update((issn, "elm"), record => record.take_off())
    if moves_offer {
      state.requests.put("offered", request(7, :offered(turn("oak"))))
    }

    if moves_claim {
      state.requests.put("claimed", request(7, :offered(turn("oak"))))
    }
  })

  expect is_taken_off == (moves_offer and not moves_claim)
}

test "only its library's cataloger closes a gap" {
  user_id = each("elm cataloging", "elm lending", "admin")
  is_closed =
    is_allowed(user_id, state => state.records.put((issn, "elm"), Record { statement: "v.3-19" }))
  expect is_closed == (user_id == "elm cataloging")
}

test "closing a gap changes nothing else in its record" {
  saved = each(
    Record { statement: "v.3-20" },
    Record { statement: "v.3-19", title: "Nature" },
    Record { statement: "v.3-19", last_loaded: "v.3-19" },
  )
  expect broken_rule("elm cataloging", state => state.records.put((issn, "elm"), saved))
    == "closing a gap changes nothing else in its record"
}

test "a request is claimed and then filled, by the library that it's with" {
  filled = Status.filled(Delivery { lender: "elm", at: Moment.epoch(), note: none })
  expect may_set("elm lending", "offered", :claimed(turn("elm")))
  expect not may_set("oak lending", "offered", :claimed(turn("elm")))
  expect not may_set("oak lending", "offered", :claimed(turn("oak")))
  expect may_set("elm lending", "claimed", filled)
  expect not may_set("oak lending", "claimed", filled)
  expect not may_set("elm lending", "offered", filled)
  expect not may_set("elm lending", "canceled", :offered(turn("elm")))
}

test "a request is never lost, or turned into another" {
  rule = "a request is never lost, or turned into another"
  expect broken_rule("ash borrowing", state => state.requests.remove("claimed")) == rule
  expect broken_rule(
    "ash borrowing",
    state => change(edit state, "offered", found => found.cited = Citation { volume: 8 }),
  ) == rule
}

test "only its borrower makes, cancels or retries a request" {
  user_id = each("ash borrowing", "elm lending", "admin", "")
  is_borrower = user_id == "ash borrowing"
  expect may_set(user_id, "new", :offered(turn("elm"))) == is_borrower
  expect may_set(user_id, "offered", :canceled) == is_borrower
  expect is_allowed(
    user_id,
    state => change(edit state, "claimed", found => found.cancel_requested = true),
  ) == is_borrower
  expect is_allowed(user_id, state => state.requests.put("declined", request(2, :waiting)))
    == is_borrower
}

test "only its lender passes a request on, until its time is up" {
  (user_id, id) =
    (each("elm lending", "oak lending", "ash borrowing", ""), each("offered", "claimed"))
  expect is_allowed(user_id, state => pass_to_oak(edit state, id, :declined))
    == (user_id == "elm lending")

  due = turn("elm").lapses_at
  expect broken_rule(user_id, state => pass_to_oak(edit state, id, :lapsed), due) is none
  expect broken_rule(user_id, state => pass_to_oak(edit state, id, :lapsed), due - 1s) is not none
  expect not may_set(user_id, "claimed", :offered(turn("elm")))
}

test "its borrower can't end a lender's claim" {
  cut_short = Status.claimed(Turn { lender: "elm", lapses_at: Moment.epoch() })
  for status in [
    Status.canceled,
    :waiting,
    :offered(turn("elm")),
    :claimed(turn("oak")),
    cut_short,
  ] {
    expect not may_set("ash borrowing", "claimed", status)
  }
}

test "a lender's pass cancels a request only if its borrower has asked for that" {
  id = each("stopping", "claimed")
  is_canceled = is_allowed("elm lending", state => change(edit state, id, found => {
    found.passes.push(Pass { lender: "elm", at: Moment.epoch(), reason: :declined })
    found.status = :canceled
  }))

  expect is_canceled == (id == "stopping")
}

test "a request that's being canceled is never offered again" {
  rule = "a request that's being canceled is never offered again"
  expect broken_rule("elm lending", state => pass_to_oak(edit state, "stopping", :declined)) == rule
  expect broken_rule(
    "ash borrowing",
    state => change(edit state, "stopping", found => found.cancel_requested = false),
  ) == rule
}

test "a report of a missing issue records its gap" {
  is_recorded = each(true, false)
  gap = Gap { id: "new", cited: Citation { volume: 7, issue: 2 }, reported_at: Moment.epoch() }
  broken = broken_rule("elm lending", state => {
    pass_to_oak(edit state, "claimed", :missing(gap.cited))
    if is_recorded {
      _ = state.records.update((issn, "elm"), record => record.gaps.push(gap))
    }
  })

  expect broken == if is_recorded { none } else { "a report of a missing issue records its gap" }
}

test "an unclaimed request is with a best holder" {
  expect may_set("ash borrowing", "new", :offered(turn("elm")))
  for wrong in [Status.waiting, :offered(turn("oak")), :offered(turn("fir"))] {
    expect not may_set("ash borrowing", "new", wrong)
  }

  expect not is_allowed(
    "ash borrowing",
    state => state.requests.put("new", request(9, :offered(turn("elm")))),
  )
  expect not may_restate("admin", "elm", "v.8-19") and not may_restate("admin", "elm", "3-19")
}

test "a library can't add to 1,000 unclaimed requests" {
  count = each(998, 999)  // It has two already.
  are_added = is_allowed(
    "ash borrowing",
    state => for i in 0..count { state.requests.put("{i}", request(1, :waiting)) },
  )
  expect are_added == (count == 998)
}
