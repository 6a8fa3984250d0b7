// What a cancel does, before and after a lender has claimed the request.
import tasks
import server/scenarios { TestClient, kill, start, wait }
import ./scenes { Partners, act, ask, journal, partners, place_of, with_server }

with scenarios

fn balances(client: TestClient) -> List<Int> {
  totals = client.get("/libraries")
  List.filled_by(3, partner => totals.int_at("libraries.{partner}.balance"))
}

test "a lender that has claimed a request can fill it after a cancel, and gets the credit" {
  with_server(() => {
    Partners { ash, elm, .. } = partners("v.3-19", "none")
    id = ask(ash, `{"volume":9}`).text_at("id")
    claimed = act(elm, id, "claim")
    expect not claimed.contains("cancel_requested")
    for _ in 0..2 {
      wait(1h)
      reply = act(ash, id, "cancel")
      expect reply.status() == 200 and reply.text_at("status") == "claimed"
      expect reply.json_at("cancel_requested") == "true"
      expect reply.text_at("lapses_at") == claimed.text_at("lapses_at")
    }

    kill()
    start([])
    expect elm.get("/lending?status=claimed").json_at("requests.0.cancel_requested") == "true"
    filled = act(elm, id, "fill")
    expect filled.text_at("status") == "filled" and not filled.contains("cancel_requested")
    expect balances(ash) == [-1, 1, 0]
    expect act(ash, id, "cancel").status() == 409
  })
}

test "a canceled claim that isn't filled ends there, and a report still records its gap" {
  ending = each("missing", "decline", "lapse")
  with_server(() => {
    Partners { ash, elm, oak, .. } = partners("v.3-19", "v.3-19")
    issue = `{"volume":9,"issue":2}`
    id = ask(ash, issue).text_at("id")
    expect act(elm, id, "claim").status() == 200 and act(ash, id, "cancel").status() == 200
    expect act(ash, id, "retry").status() == 409
    if ending == "lapse" { wait(337h) } else { expect act(elm, id, ending).status() == 204 }

    expect place_of(ash, id) == "canceled" and act(ash, id, "retry").status() == 409
    expect not ash.get("/requests/{id}").contains("cancel_requested")
    expect oak.get("/lending").int_at("requests.size") == 0 and balances(ash) == [0, 0, 0]
    record = elm.get("/holdings/{journal}")
    expect record.int_at("gaps.size") == if ending == "missing" { 1 } else { 0 }
    if ending == "missing" { expect record.json_at("gaps.0.citation") == issue }
  })
}

test "a cancel that races with a claim either refuses the claim or leaves it to be filled" {
  with_server(() => {
    Partners { ash, elm, .. } = partners("v.3-19", "v.3-19")
    id = ask(ash, `{"volume":9}`).text_at("id")
    replies = simulate(only: [], () => tasks.map_index(2, i => if i == 0 {
      act(ash, id, "cancel")
    } else {
      act(elm, id, "claim")
    }))

    outcome = (replies[0].text_at("status"), replies[1].status(), act(elm, id, "fill").status())
    expect outcome is ("canceled", 404, 404) | ("claimed", 200, 200)
  })
}

test "a cancel that races with a decline leaves the request with nobody" {
  with_server(() => {
    Partners { ash, elm, oak, .. } = partners("v.3-19", "v.3-19")
    id = ask(ash, `{"volume":9}`).text_at("id")
    _ = act(elm, id, "claim")
    statuses = simulate(only: [], () => tasks.map_index(2, i => if i == 0 {
      act(ash, id, "cancel").status()
    } else {
      act(elm, id, "decline").status()
    }))

    expect statuses == [200, 204] and place_of(ash, id) == "canceled"
    expect oak.get("/lending").int_at("requests.size") == 0
  })
}

test "a request that's only offered is canceled at once" {
  with_server(() => {
    Partners { ash, elm, .. } = partners("v.3-19", "none")
    id = ask(ash, `{"volume":9}`).text_at("id")
    reply = act(ash, id, "cancel")
    expect reply.text_at("status") == "canceled" and not reply.contains("cancel_requested")
    expect act(elm, id, "claim").status() == 404
  })
}
