// Helpers for the scenes, which run the real server on a simulated network, disk and clock.
import json { Json }
import server/scenarios { Reply, TestClient, anonymous, as_user }
import ./main

pub fn with_server(scene: fn()) {
  scenarios.run(main.main, settings: ["ADMIN_NAME=admin", "ADMIN_PASSWORD=admin password"], scene)
}

pub fn log_in(name: Str) -> TestClient {
  login = json.object().put("name", name).put("password", "{name} password").finish()
  as_user(name).with_login(anonymous().post("/login", login))
}

pub fn add_library(admin: TestClient, code: Str) {
  library = json.object().put("code", code).put("name", "The {code} library").finish()
  expect admin.post("/libraries", library).status() == 201
}

pub fn hire(admin: TestClient, library: Str, name: Str, duties: List<Text>) -> TestClient {
  staffer = json.object().put("name", name).put("password", "{name} password").put("duties", duties)
  expect admin.post("/libraries/{library}/staff", staffer.finish()).status() == 201
  log_in(name)
}

// Adds a library, and returns someone who has every duty there.
pub fn join(admin: TestClient, library: Str) -> TestClient {
  add_library(admin, library)
  hire(admin, library, library, ["borrowing", "lending", "cataloging"])
}

// The ISSN of the journal that most scenes are about.
pub const journal = "0028-0836"

pub data LoadRow is Json { issn: Text = journal, title: Text? = none, statement: Text }

pub fn send_load(admin: TestClient, library: Str, rows: List<LoadRow>) -> Reply {
  admin.post("/libraries/{library}/holdings", json.object().put("holdings", rows).finish())
}

pub fn load_row(admin: TestClient, library: Str, row: LoadRow) -> Reply {
  reply = send_load(admin, library, [row])
  expect reply.status() == 200
  reply
}

// Loads a statement for `journal`, with its title.
pub fn load(admin: TestClient, library: Str, statement: Str) -> Reply {
  load_row(admin, library, LoadRow { title: "Nature", statement })
}

pub fn take_off(client: TestClient, library: Str) -> Reply {
  client.delete("/libraries/{library}/holdings/{journal}")
}

pub fn correct(cataloger: TestClient, statement: Str) -> Reply {
  cataloger.put("/holdings/{journal}", json.object().put("statement", statement).finish())
}

// Requests an article from `journal`. `citation` is JSON.
pub fn ask(borrower: TestClient, citation: Str) -> Reply {
  body = `{"issn":"0028-0836","article":{"title":"On shelves"},"citation":CITATION}`
  borrower.post("/requests", body.replace("CITATION", citation))
}

// Takes one step with a request, such as "cancel".
pub fn act(client: TestClient, id: Str, step: Str, body: Str = `{}`) -> Reply {
  client.post("/requests/{id}/{step}", body)
}

// Where a request is, as in "offered elm" or "waiting".
pub fn place_of(borrower: TestClient, id: Str) -> Text {
  shown = json.parse(borrower.get("/requests/{id}").body)
  status = shown.at("status").text()
  if shown.at("lender").opt_text() is some(lender) { "{status} {lender}" } else { status }
}

// How good a holder a library is of what `query` cites.
pub fn standing(client: TestClient, library: Str, query: Str) -> Text {
  holders = json.parse(client.get("/journals/{journal}/holders?{query}").body).at("holders").items()
  holder =
    holders.first_where(holder => holder.at("library").text() == library) else return "absent"
  holder.at("coverage").text()
}

// Checks a library's standing for each of some queries.
pub fn expect_standing(client: TestClient, library: Str, expected: Str, queries: [Str]) {
  for query in queries {
    expect (query, standing(client, library, query)) == (query, "{expected}")
  }
}

// Reports a gap without a request. `citation` is JSON.
pub fn report(lender: TestClient, citation: Str) {
  expect lender.post("/holdings/{journal}/gaps", `{"citation":` + citation + `}`).status() == 204
}

// Says that the record's oldest gap, or a later one, has been found.
pub fn find_gap(cataloger: TestClient, index: Int = 0) {
  id = cataloger.get("/holdings/{journal}").text_at("gaps.{index}.id")
  expect cataloger.delete("/holdings/{journal}/gaps/{id}").status() == 200
}

// The suggestion for the first record on the list of corrections.
pub fn suggested(cataloger: TestClient) -> Text {
  cataloger.get("/corrections").text_at("holdings.0.suggested_statement")
}

pub data Partners { admin: TestClient, ash: TestClient, elm: TestClient, oak: TestClient }

// Ash holds nothing, and Elm and Oak have these statements.
pub fn partners(elm_holds: Str, oak_holds: Str) -> Partners {
  admin = log_in("admin")
  joined = Partners {
    admin,
    ash: join(admin, "ash"),
    elm: join(admin, "elm"),
    oak: join(admin, "oak"),
  }

  _ = load(admin, "elm", elm_holds)
  _ = load(admin, "oak", oak_holds)
  joined
}
