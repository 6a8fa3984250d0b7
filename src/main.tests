// Tests of the whole server, which find each route by themselves.
import json
import tasks
import server/access_test { Customer }
import server/request_search
import server/scenarios { Reply, TestClient, anonymous }
import server/two_worlds
import ./scenes {
  LoadRow, Partners, act, add_library, ask, hire, journal, load_row, log_in, partners, place_of,
  take_off, with_server,
}

with scenarios

const issue = `{"volume":7,"issue":2}`

fn with_key(client: TestClient, key: Str) -> TestClient {
  client.with_header("idempotency-key", key)
}

test "whatever fails, a report saves both the gap and the move, or neither" {
  with_server(() => {
    Partners { ash, elm, .. } = partners("v.3-19", "v.3-19?")
    id = ask(ash, issue).text_at("id")
    reply = simulate(() => act(with_key(elm, "report"), id, "missing"))

    gap_count = elm.get("/holdings/{journal}").int_at("gaps.size")
    if reply.end is :status(204) { expect gap_count == 1 }
    expect place_of(ash, id) == if gap_count == 1 { "offered oak" } else { "offered elm" }
    expect act(with_key(elm, "report"), id, "missing").status() == 204
    expect place_of(ash, id) == "offered oak"
  })
}

test "whatever fails, an acknowledged request is kept and a retry doesn't make it twice" {
  with_server(() => {
    ash = partners("v.3-19", "v.3-19").ash
    replies = simulate(() => tasks.map_index(2, i => ask(with_key(ash, "key-{i}"), issue)))
    saved = ash.get("/requests")
    for reply in replies {
      if reply.end is :status(201) { expect saved.contains(reply.text_at("id")) }
    }

    lenders = tasks.map_index(2, i => ask(with_key(ash, "key-{i}"), issue).text_at("lender"))
    expect lenders.sorted() == ["elm", "oak"] and ash.get("/requests").int_at("requests.size") == 2
  })
}

test "a request that's made during a report never stays with the library that reported" {
  with_server(() => {
    Partners { ash, elm, .. } = partners("v.3-19", "v.3-19?")
    id = ask(ash, issue).text_at("id")
    replies = simulate(only: [], () => tasks.map_index(2, i => if i == 0 {
      ask(ash, issue)
    } else {
      act(elm, id, "missing")
    }))

    expect place_of(ash, replies[0].text_at("id")) == "offered oak"
  })
}

test "whatever fails, a journal is taken off and its offer moves, or neither" {
  with_server(() => {
    Partners { admin, ash, elm, .. } = partners("v.3-19", "v.3-19?")
    id = ask(ash, issue).text_at("id")
    reply = simulate(() => take_off(with_key(admin, "off"), "elm"))

    is_off = elm.get("/holdings/{journal}").status() == 404
    if reply.end is :status(204) { expect is_off }
    expect place_of(ash, id) == if is_off { "offered oak" } else { "offered elm" }
    expect take_off(with_key(admin, "off"), "elm").status() == 204
    expect place_of(ash, id) == "offered oak"
  })
}

test "as a journal is taken off, a claim either stands or is refused, and a new request moves on" {
  with_server(() => {
    Partners { admin, ash, elm, .. } = partners("v.3-19", "v.3-19?")
    id = ask(ash, issue).text_at("id")
    replies = simulate(only: [], () => tasks.map_index(3, i => match i {
      0 => take_off(admin, "elm")
      1 => act(elm, id, "claim")
      else => ask(ash, issue)
    }))

    expect replies[0].status() == 204 and place_of(ash, replies[2].text_at("id")) == "offered oak"
    if replies[1].status() == 200 {
      expect act(elm, id, "fill").status() == 200 and place_of(ash, id) == "filled elm"
    } else {
      expect replies[1].status() == 404 and place_of(ash, id) == "offered oak"
    }
  })
}

// A customer here is two libraries that borrow from each other, and have a journal to themselves.
fn set_up_customer(name: Str) -> Customer {
  admin = log_in("admin")
  issn = if name == access_test.names[0] { "0036-8075" } else { "0140-6736" }
  (borrower, lender) = (scenes.join(admin, "{name}-east"), scenes.join(admin, "{name}-west"))
  spare = hire(admin, "{name}-west", "{name}-spare", ["lending"])
  _ = load_row(admin, "{name}-west", LoadRow { issn, title: "{name} review", statement: "v.1-" })

  for volume, steps in [
    [],
    ["claim"],
    ["claim", "fill"],
    ["claim", "cancel"],
    ["missing"],
    ["decline", "retry"],
    ["decline"],
  ] {
    cited = json.object().put("volume", volume + 1)
    new = json.object()
      .put("issn", issn)
      .object("citation", if volume == 1 { cited.put("series", 2) } else { cited })
      .object(
        "article",
        json.object().put("title", "{name} article").put("author", name).put("pages", "1-9"),
      )
    body = new.finish()
    if volume == 0 { _ = lender.post("/requests", body) }
    id = borrower.post("/requests", body).text_at("id")
    for step in steps {
      _ = act(if step is "retry" | "cancel" { borrower } else { lender }, id, step)
    }
  }

  spare_path = "/libraries/{name}-west/staff/{spare.get("/me").text_at("id")}"
  Customer {
    people: [lender, borrower],
    staff: [admin],
    staff_only: ["POST /libraries", "/libraries/:library/*"],
    leavers: [(spare, admin.new_request("DELETE", spare_path, ""))],
  }
}

test "each route keeps libraries apart" {
  set_time_limit(5m)
  access_test.run(with_server, set_up_customer, [
    :shared_reply("GET /libraries"),  // Every partner sees every balance.
    :shared("/journals/*"),           // Anyone's staff may ask who has an issue.

    // A journal is nobody's. Any library may hold it or request from it.
    :shared_input("/holdings/*", "issn"),
    :shared_input("POST /requests", "issn"),
  ])
}

// That a request exists shows in its lender's balance, which every partner may see.
test "nobody else can tell what a request is for" {
  set_time_limit(5m)
  two_worlds.run(with_server, worlds => {
    Partners { admin, ash, oak, .. } = partners("v.3-19", "v.3-19?")
    other =
      `{"issn":"0028-0836","citation":{"volume":9},"article":{"title":"On dust","author":"Page"}}`
    made = worlds.secretly_either(
      owner: ash,
      outsiders: [oak, admin, anonymous()],
      () => ask(ash, issue),
      () => ash.post("/requests", other),
    )

    // The test can't make up these two calls by itself.
    for outsider in [oak, admin] {
      _ = act(outsider, made.text_at("id"), "retry")
      _ = outsider.post("/password", `{"password":"On shelves","new_password":"a new password"}`)
    }
  })
}

test "a library that passed on a request can't tell if it was filled with a note" {
  set_time_limit(5m)
  two_worlds.run(with_server, worlds => {
    Partners { ash, elm, oak, .. } = partners("v.3-19", "v.3-19?")
    id = ask(ash, issue).text_at("id")
    expect act(elm, id, "decline").status() == 204 and act(oak, id, "claim").status() == 200
    _ = worlds.secretly_either(
      owner: ash,
      outsiders: [elm],
      () => act(oak, id, "fill", `{"note":"By email"}`),
      () => act(oak, id, "fill"),
    )

    _ = act(elm, id, "retry")
  })
}

// This fails if a generated request breaks a rule in state.stet, causes a panic or gets a 500.
test "no sequence of requests breaks a rule" (seed: request_search.Seed) {
  set_time_limit(5m)

  // A change of password needs the old one, which the search can't guess. staff.tests covers it.
  request_search.run(with_server, seed, set_up_customer, except: ["POST /password"])
}
