import server/scenarios
import ./scenes { act, ask, correct, hire, join, load, log_in, place_of, with_server }

with scenarios

test "a request follows the holdings as they change" {
  with_server(() => {
    admin = log_in("admin")
    (ash, elm) = (join(admin, "ash"), join(admin, "elm"))
    _ = join(admin, "oak")
    _ = load(admin, "ash", "v.1-")
    made = ask(ash, `{"volume":7,"issue":2}`)
    expect made.status() == 201 and made.text_at("status") == "waiting"

    id = made.text_at("id")
    _ = load(admin, "elm", "v.3-19?")
    expect place_of(ash, id) == "offered elm"
    expect elm.get("/requests/{id}").text_at("coverage") == "uncertain"
    _ = load(admin, "oak", "v.7")
    expect place_of(ash, id) == "offered oak" and elm.get("/requests/{id}").status() == 404
    _ = load(admin, "oak", "v.7 but water damaged")
    expect place_of(ash, id) == "offered elm"
    _ = correct(elm, "none")
    expect place_of(ash, id) == "waiting"
  })
}

test "only a library's borrowing staff make and cancel its requests" {
  with_server(() => {
    admin = log_in("admin")
    (ash, elm) = (join(admin, "ash"), join(admin, "elm"))
    clerk = hire(admin, "ash", "clerk", ["lending"])
    _ = load(admin, "elm", "v.1-")
    expect ask(clerk, `{"volume":1}`).status() == 403 and ask(admin, `{"volume":1}`).status() == 403
    (first, second) =
      (ask(ash, `{"volume":1}`).text_at("id"), ask(ash, `{"volume":2}`).text_at("id"))
    expect act(clerk, first, "cancel").status() == 403 and act(elm, first, "cancel").status() == 404
    expect act(ash, first, "cancel").text_at("status") == "canceled"
    expect act(ash, first, "cancel").text_at("error") == "wrong_status"

    all = clerk.get("/requests")
    expect all.text_at("requests.0.id") == second and all.text_at("requests.1.id") == first
    canceled = ash.get("/requests?status=canceled")
    expect canceled.int_at("requests.size") == 1 and canceled.text_at("requests.0.id") == first
    expect elm.get("/requests").int_at("requests.size") == 0
  })
}

test "a citation has to name something that could have been published" {
  with_server(() => {
    ash = join(log_in("admin"), "ash")
    for citation in [`{}`, `{"volume":0}`, `{"issue":1000000}`, `{"year":94}`, `{"year":2029}`] {
      expect ask(ash, citation).status() == 400
    }

    for citation in [`{"series":2}`, `{"series":0,"volume":5}`, `{"series":100,"volume":5}`] {
      expect ask(ash, citation).status() == 400
    }

    expect ask(ash, `{"series":99,"volume":5}`).int_at("citation.series") == 99
    expect ask(ash, `{"year":2028}`).status() == 201  // Scenes take place in 2027.
  })
}
