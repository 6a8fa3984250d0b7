import ./article_request { Article, Status }
import ./citation { Citation }
import ./record { Record }

fn shelf(library: Str, statement: record.Statement) -> Shelf {
  Shelf(library, Record { statement })
}

fn balance(library: Str) -> Int {
  match library {
    "giver" => 5
    "taker" => -5
    else => 0
  }
}

// Where a request from "home" for v.7 goes, if it starts out with `lender`.
fn routed(shelves: [Shelf], lender: Text? = none) -> Text? {
  var request = ArticleRequest {
    borrower: "home",
    issn: "0028-0836",
    cited: Citation { volume: 7 },
    article: Article { title: "On shelves" },
    made_at: Moment.epoch(),
  }

  if lender is some(library) {
    request.status = :offered(Turn { lender: library, lapses_at: Moment.epoch() })
  }

  route(edit request, shelves, Moment.epoch(), library => balance(library))
  request.lender()
}

test "a request waits if nobody else holds it" {
  expect routed([]) is none
  expect routed([shelf("home", "v.7"), shelf("elm", "v.8"), shelf("oak", "v.7 or so")]) is none
}

test "a definite holder comes first, whatever its balance" {
  expect routed([shelf("taker", "v.7?"), shelf("giver", "v.7")]) == "giver"
  expect routed([shelf("taker", "v.7?"), shelf("giver", "v.8")]) == "taker"
}

test "the lowest balance decides among equals, and then the first" {
  expect routed([shelf("giver", "v.7"), shelf("elm", "v.7"), shelf("taker", "v.7")]) == "taker"
  expect routed([shelf("giver", "v.7"), shelf("elm", "v.7"), shelf("oak", "v.7")]) == "elm"
}

test "an offer moves for a better holder, but not for a lower balance" {
  expect routed([shelf("giver", "v.7"), shelf("taker", "v.7")], "giver") == "giver"
  expect routed([shelf("giver", "v.7?"), shelf("taker", "v.7")], "giver") == "taker"
  expect routed([shelf("giver", "none")], "giver") is none
}
