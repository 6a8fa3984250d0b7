// Statements are read afresh each time, so a new version may take a saved one in another way. These
// scenes start the server on rows that an older version could have saved.
import server/rules
import server/saved_state
import server/scenarios
import server/store
import ./article_request { Article, ArticleRequest, Status, Turn }
import ./citation { Citation }
import ./main
import ./record { Record, Statement }
import ./scenes { join, journal, log_in, place_of }

with scenarios

// Two of State's tables, without its rules.
type OldState {
  records: store.Table<(Text, Text), Record> = store.Table(),
  requests: store.Table<Text, ArticleRequest> = store.Table(),
}

OldState is store.Tables

OldState is saved_state.Stored {
  fn rules(_before: OldState, _after: OldState, edit _tx: saved_state.Tx) {}
}

const old_database = saved_state.Database<OldState>.new()

fn save_old_rows(elm_holds: Statement, oak_holds: Statement, status: Status) {
  with saved_state.Store = old_database.open() {
    old_database.change(rules.no_caller(), (state, tx) => {
      state.records.put((journal, "elm"), Record { statement: elm_holds })
      state.records.put((journal, "oak"), Record { statement: oak_holds })
      state.requests.put("old", ArticleRequest {
        borrower: "ash",
        issn: journal,
        cited: Citation { volume: 7 },
        article: Article { title: "On shelves" },
        made_at: tx.now,
        status,
      })
    })

    old_database.close()
  }
}

// Checks where Ash's saved request for v.7 is, once the server has started.
fn expect_place(elm_holds: Statement, oak_holds: Statement, status: Status, expected: Str) {
  scenarios.run(
    () => {
      save_old_rows(elm_holds, oak_holds, status) catch e { panic("they weren't saved: {e}") }
      main.main()
    },
    settings: ["ADMIN_NAME=admin", "ADMIN_PASSWORD=admin password"],
    () => {
      expect place_of(join(log_in("admin"), "ash"), "old") == expected
    },
  )
}

const elms_turn = Turn { lender: "elm", lapses_at: Moment.epoch() + 100 * 365 * 24h }

test "an offer that was made on a guess at a statement moves on" {
  expect_place("volumes 3 to", "v.3-19?", :offered(elms_turn), "offered oak")
}

// From the worst holder of v.7 to the best.
const ranked: List<(Statement, Int)> = [("3-19", 0), ("v.8-19", 0), ("v.3-19?", 1), ("v.3-19", 2)]

test "wherever a request was saved, it's with a best holder once the server has started" {
  set_time_limit(120s)
  (elm_holds, elm_rank) = each(ranked)
  (oak_holds, oak_rank) = each(ranked)
  status: Status = each(:waiting, :offered(elms_turn), :claimed(elms_turn))
  expected = if status is :claimed(_) {
    "claimed elm"
  } else if oak_rank > elm_rank {
    "offered oak"
  } else if elm_rank > 0 {
    "offered elm"
  } else {
    "waiting"
  }

  expect_place(elm_holds, oak_holds, status, expected)
}
