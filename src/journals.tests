import server/scenarios { TestClient }
import ./scenes { add_library, join, journal, load, log_in, with_server }

with scenarios

fn holders(client: TestClient, query: Str) -> Text {
  reply = client.get("/journals/{journal}/holders?{query}")
  found = json.decode<Holders>(reply.body).holders
  found.map(holder => "{holder.library} {holder.coverage}").join(", ")
}

test "definite holders are listed first, and an unreadable statement holds nothing" {
  with_server(() => {
    admin = log_in("admin")
    reader = join(admin, "fir")
    for (library, statement) in [
      ("ash", "v.1-10?"),
      ("elm", "v.3-19 (1990-2006) lacks v.7(1994)"),
      ("oak", "v.1-30 lacks a few"),
    ] {
      add_library(admin, library)
      _ = load(admin, library, statement)
    }

    expect holders(reader, "volume=5&issue=1") == "elm definite, ash uncertain"
    expect holders(reader, "volume=7") == "ash uncertain"
    expect holders(reader, "year=2000") == "elm definite"
    expect holders(reader, "volume=25") == ""
    for query in ["", "volume=0", "year=94", "series=2", "series=0&volume=5"] {
      expect reader.get("/journals/{journal}/holders?{query}").status() == 400
    }

    expect reader.get("/journals/0028-0837/holders?volume=5").status() == 404
  })
}
