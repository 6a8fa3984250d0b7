// Statements are read afresh each time, so a new version may take a saved one in another way. These
// scenes start the server on rows that an older version could have saved.
import server/rules
import server/saved_state
import server/scenarios
import server/store
import ./article_request { Article, ArticleRequest, Status, Turn }
import ./citation { Citation }
import ./main
import ./record { Gap, Record, Statement }
import ./scenes { join, journal, log_in, place_of, suggested }

with scenarios

// Two of State's tables, without its rules.
type OldState {
  records: store.Table<(Text, Text), Record> = store.Table(),
  requests: store.Table<Text, ArticleRequest> = store.Table(),
}

OldState is store.Tables

OldState is saved_state.Stored {
  fn rules(_before: OldState, _after: OldState, edit _tx: saved_state.Tx) {}
}

const old_database = saved_state.Database<OldState>.new()

// Starts the server on these records of the journal, by library, and Ash's requests, by id.
fn with_old_rows(records: [(Text, Record)], requests: [(Text, Citation, Status)], scene: fn()) {
  scenarios.run(
    () => {
      save_old_rows(records, requests) catch e { panic("they weren't saved: {e}") }
      main.main()
    },
    settings: ["ADMIN_NAME=admin", "ADMIN_PASSWORD=admin password"],
    scene,
  )
}

fn save_old_rows(records: [(Text, Record)], requests: [(Text, Citation, Status)]) {
  with saved_state.Store = old_database.open() {
    old_database.change(rules.no_caller(), (state, tx) => {
      for (library, record) in records { state.records.put((journal, library), record) }
      for (id, cited, status) in requests {
        state.requests.put(id, ArticleRequest {
          borrower: "ash",
          issn: journal,
          cited,
          article: Article { title: "On shelves" },
          made_at: tx.now,
          status,
        })
      }
    })

    old_database.close()
  }
}

// Checks where Ash's saved request for v.7 is, once the server has started.
fn expect_place(elm_holds: Statement, oak_holds: Statement, status: Status, expected: Str) {
  with_old_rows(
    [("elm", Record { statement: elm_holds }), ("oak", Record { statement: oak_holds })],
    [("old", Citation { volume: 7 }, status)],
    () => {
      expect place_of(join(log_in("admin"), "ash"), "old") == expected
    },
  )
}

const elms_turn = Turn { lender: "elm", lapses_at: Moment.epoch() + 100 * 365 * 24h }

test "an offer that was made on a guess at a statement moves on" {
  expect_place("volumes 3 to", "v.3-19?", :offered(elms_turn), "offered oak")
}

test "a saved statement that mixes its counting loses its offer, but not its claim" {
  (status, expected) =
    each((Status.offered(elms_turn), "offered oak"), (Status.claimed(elms_turn), "claimed elm"))
  with_old_rows(
    [("elm", Record { statement: "no.2, v.7" }), ("oak", Record { statement: "v.1-50?" })],
    [("old", Citation { volume: 7, issue: 3 }, status)],
    () => {
      admin = log_in("admin")
      expect place_of(join(admin, "ash"), "old") == expected
      expect join(admin, "elm").get("/corrections").text_at("holdings.0.unreadable.problem")
        == "mixed_counting"
    },
  )
}

test "a saved offer that took an issue for a straight-through number goes to a surer holder" {
  numbered = Record { statement: "no.1(1950)-no.60(1964) lacks no.41(1961)-no.44(1961)" }
  with_old_rows(
    [("elm", numbered), ("oak", Record { statement: "v.1(1950)-v.15(1964)" })],
    [("old", Citation { volume: 12, issue: 2, year: 1961 }, :offered(elms_turn))],
    () => {
      expect place_of(join(log_in("admin"), "ash"), "old") == "offered oak"
    },
  )
}

test "a saved run that was flagged as backwards gets its request, and leaves the corrections" {
  with_old_rows(
    [("elm", Record { statement: "v.11:no.4(1994)-v.12:no.2(1994)" })],
    [("old", Citation { volume: 11, issue: 5 }, :waiting)],
    () => {
      admin = log_in("admin")
      expect place_of(join(admin, "ash"), "old") == "offered elm"
      expect join(admin, "elm").get("/corrections").int_at("holdings.size") == 0
    },
  )
}

test "a saved statement that used to be flagged gets offers, except for its gap" {
  gap = Gap { id: "gap", cited: Citation { volume: 4 }, reported_at: Moment.epoch() }
  with_old_rows(
    [("elm", Record { statement: "v.3-present", gaps: [gap] })],
    [("four", Citation { volume: 4 }, :waiting), ("nine", Citation { volume: 9 }, :waiting)],
    () => {
      admin = log_in("admin")
      ash = join(admin, "ash")
      expect place_of(ash, "nine") == "offered elm" and place_of(ash, "four") == "waiting"

      elm = join(admin, "elm")
      expect not elm.get("/corrections").contains("unreadable")
      expect suggested(elm) == "v.3-present; lacks v.4"
    },
  )
}

// From the worst holder of v.7 to the best.
const ranked: List<(Statement, Int)> = [("3-19", 0), ("v.8-19", 0), ("v.3-19?", 1), ("v.3-19", 2)]

test "wherever a request was saved, it's with a best holder once the server has started" {
  set_time_limit(120s)
  (elm_holds, elm_rank) = each(ranked)
  (oak_holds, oak_rank) = each(ranked)
  status: Status = each(:waiting, :offered(elms_turn), :claimed(elms_turn))
  expected = if status is :claimed(_) {
    "claimed elm"
  } else if oak_rank > elm_rank {
    "offered oak"
  } else if elm_rank > 0 {
    "offered elm"
  } else {
    "waiting"
  }

  expect_place(elm_holds, oak_holds, status, expected)
}
