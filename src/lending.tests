import tasks
import server/scenarios { TestClient, kill, start, wait }
import ./scenes { Partners, act, add_library, ask, hire, load, partners, place_of, with_server }

with scenarios

const issue = `{"volume":7,"issue":2}`

fn supply(lender: TestClient, id: Str) {
  for step in ["claim", "fill"] { expect act(lender, id, step).status() == 200 }
}

test "the library that's offered a request claims it, and fills it once" {
  with_server(() => {
    Partners { admin, ash, elm, oak } = partners("v.1-", "v.1-")
    id = ask(ash, issue).text_at("id")
    expect elm.get("/lending").text_at("requests.0.id") == id
    expect oak.get("/lending").int_at("requests.size") == 0
    expect act(oak, id, "claim").status() == 404 and act(ash, id, "claim").status() == 404
    expect act(hire(admin, "elm", "clerk", ["borrowing"]), id, "claim").status() == 403
    expect act(elm, id, "fill").status() == 409
    expect act(elm, id, "claim").text_at("status") == "claimed"
    expect elm.get("/lending?status=claimed").text_at("requests.0.id") == id

    // Someone is already on the way to the shelf, so a new statement doesn't take it from them.
    _ = load(admin, "elm", "none")
    expect act(elm, id, "fill", `{"note":"Sent by email"}`).text_at("status") == "filled"
    expect ash.get("/requests/{id}").text_at("note") == "Sent by email"
    for step in ["claim", "fill", "decline"] { expect act(elm, id, step).status() == 409 }
    expect act(ash, id, "cancel").status() == 409
  })
}

test "a declined request goes to the next holder, and then waits" {
  with_server(() => {
    Partners { ash, elm, oak, .. } = partners("v.1-?", "v.1-")
    id = ask(ash, issue).text_at("id")
    expect act(oak, id, "decline").status() == 204 and place_of(ash, id) == "offered elm"
    expect act(elm, id, "claim").status() == 200 and act(elm, id, "decline").status() == 204
    expect place_of(ash, id) == "waiting"
    expect ash.get("/requests/{id}").text_at("passes.1.reason") == "declined"
  })
}

test "a library that has received more is asked more, until they're even" {
  with_server(() => {
    Partners { ash, elm, oak, .. } = partners("v.1-", "v.1-")
    for _ in 0..2 { supply(elm, ask(oak, issue).text_at("id")) }
    totals = ash.get("/libraries")
    expect totals.int_at("libraries.1.given") == 2 and totals.int_at("libraries.2.received") == 2
    expect totals.int_at("libraries.2.balance") == -2

    lenders = List.filled_by(8, _ => ask(ash, issue).text_at("lender"))
    expect lenders.join(" ") == "oak oak oak oak elm oak elm oak"
  })
}

test "a library that loses one offer has its lower balance for the next, within one load" {
  with_server(() => {
    Partners { admin, ash, .. } = partners("v.8", "v.7-8?")
    add_library(admin, "fir")
    _ = load(admin, "fir", "v.7-8?")
    (first, second) =
      (ask(ash, `{"volume":7}`).text_at("id"), ask(ash, `{"volume":8}`).text_at("id"))
    expect place_of(ash, first) == "offered fir" and place_of(ash, second) == "offered elm"

    _ = load(admin, "elm", "v.7")
    expect place_of(ash, first) == "offered elm" and place_of(ash, second) == "offered fir"
  })
}

test "of two lenders and a borrower who act at once, one claims and one fills" {
  with_server(() => {
    Partners { admin, ash, elm, .. } = partners("v.1-", "none")
    lenders = [elm, hire(admin, "elm", "clerk", ["lending"])]
    id = ask(ash, issue).text_at("id")
    (claims, closes) = simulate(
      only: [],
      () => (
        tasks.map_index(2, i => act(lenders[i], id, "claim").status()),
        tasks.map_index(3, i => if i < 2 {
          act(lenders[i], id, "fill").status()
        } else {
          act(ash, id, "cancel").status()
        }),
      ),
    )

    expect claims.sorted() == [200, 409]
    expect closes[..2].sorted() == [200, 409] and place_of(ash, id) == "filled elm"
    expect closes[2] is 200 | 409  // It came before the fill, or after it.
  })
}

test "an offer lapses after four days and a claim after fourteen, even across a restart" {
  with_server(() => {
    Partners { ash, oak, .. } = partners("v.1-", "v.1-?")
    id = ask(ash, issue).text_at("id")
    wait(95h)
    expect place_of(ash, id) == "offered elm"
    kill()
    start([])
    wait(2h)
    expect place_of(ash, id) == "offered oak"

    _ = act(oak, id, "claim")
    wait(335h)
    expect place_of(ash, id) == "claimed oak"
    wait(2h)
    expect place_of(ash, id) == "waiting"
    expect ash.get("/requests/{id}").text_at("passes.1.reason") == "lapsed"
  })
}

test "a retry asks those who declined, but not one that couldn't find the issue" {
  with_server(() => {
    Partners { ash, elm, oak, .. } = partners("v.1-", "v.1-?")
    id = ask(ash, `{"volume":7}`).text_at("id")
    expect act(ash, id, "retry").status() == 409
    _ = act(elm, id, "missing", `{"issue":2}`)
    _ = act(oak, id, "decline")
    expect act(ash, id, "retry").text_at("lender") == "oak"
  })
}
