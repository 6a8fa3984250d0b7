// Requests and records are saved through here, so that each request is always where it should be.
import server/http
import server/rules
import ./article_request { ArticleRequest }
import ./promises { are_kept, is_rightly_saved, shelves_decide }
import ./record { Record }
import ./routing
import ./state { State, database }

// For the routes that save a record, which may move thousands of requests.
pub const slow = http.Options { cpu: 10s }

// Saves a request, and offers it to a holder if it needs one.
pub fn save_request(edit state: State, id: Str, take request: ArticleRequest, now: Moment) {
  claim if are_kept(old state) { are_kept(state) }
  claim state.requests.row(id) is some(saved)
    and saved == ArticleRequest { ..old request, status: saved.status }

  if request.is_unclaimed() {
    shelves = state.shelves(request.issn)
    routing.route(edit request, shelves, now, library => state.balance(library))
    proof shelves_decide(request, shelves, state.records.contents())
  }

  state.requests.put(id, request)
}

// Saves a record, and moves the journal's requests to suit it.
pub fn save_record(edit state: State, issn: Str, library: Str, take record: Record, now: Moment) {
  claim if are_kept(old state) { are_kept(state) }
  claim state.records.row((issn, library)) == old record
  claim state.records.differs_only_at(old state.records, (issn, library))
  claim only_moves(old state, state)

  if state.records.get((issn, library)) == record { return }
  state.records.put((issn, library), record)
  route_journal(edit state, issn, now)
}

// Saves a failed shelf check: the request that the library passed on, and its record with the gap.
// Saving them one after the other would route the request twice.
pub fn save_report(
  edit state: State,
  id: Str,
  take request: ArticleRequest,
  library: Str,
  take record: Record,
  now: Moment,
) {
  claim if are_kept(old state) { are_kept(state) }
  claim state.records.row((old request.issn, library)) == old record
  claim state.records.differs_only_at(old state.records, (old request.issn, library))
  claim every key: Text {
    is_only_moved(
      if key == id { old request } else { (old state).requests.row(key) },
      state.requests.row(key),
    )
  }

  issn = request.issn
  state.requests.put(id, request)
  state.records.put((issn, library), record)
  route_journal(edit state, issn, now)
}

// For when the server starts, since an older version may have read a statement in another way.
pub fn route_saved_requests() {
  journals =
    Set.of(database.state().requests.all_by(it => it.unclaimed).map(row => row.value().issn))
  for issn in journals {
    // A full disk mustn't keep the server from starting, since it can still answer reads.
    database.change(
      rules.no_caller(),
      (state, tx) => route_journal(edit state, issn, tx.now),
    ) catch e {
      Log.line("couldn't route the saved requests for {issn}: {e}")
    }
  }
}

// Routes each of a journal's unclaimed requests, oldest first.
fn route_journal(edit state: State, issn: Str, now: Moment) {
  claim only_moves(old state, state)
  claim every id: Text {
    if state.requests.row(id) is some(request) {
      if request.issn == issn {
        is_rightly_saved(request, state.records.contents())
      } else {
        (old state).requests.row(id) == request
      }
    }
  }

  unclaimed = state.requests.all_with_key(it => it.unclaimed, issn).to_list()
  if unclaimed.is_empty() { return }
  shelves = state.shelves(issn)

  // Counting every holder's requests again for each move would take most of the time.
  var balances = Map.of(shelves, shelf => (shelf.library, state.balance(shelf.library)))
  for done, (id, stored) in unclaimed {
    // Each request that's been reached is in a right place, and none has done more than move.
    invariant only_moves(old state, state)
    invariant every key: Text {
      if state.requests.row(key) is some(saved) {
        if saved.issn == issn {
          is_rightly_saved(saved, state.records.contents())
            or any i in done..unclaimed.size { unclaimed[i].0 == key }
        } else {
          (old state).requests.row(key) == saved
        }
      }
    }

    invariant every i in done..unclaimed.size {
      state.requests.row(unclaimed[i].0) == unclaimed[i].1
    }

    var request = stored
    routing.route(
      edit request,
      shelves,
      now,
      holder => balances.get(holder) else panic("each shelf has a balance"),
    )
    proof shelves_decide(request, shelves, state.records.contents())
    if request.status == stored.status { continue }
    state.requests.put(id, request)
    for lender in [stored.lender(), request.lender()] {
      if lender is some(code) { balances[code] = state.balance(code) }
    }
  }
}

pub spec fn only_moves(before: State, after: State) -> Bool {
  every id: Text {
    is_only_moved(before.requests.row(id), after.requests.row(id))
  }
}

// A request is as it was, or else it was unclaimed and has gone to another library or back to wait.
spec fn is_only_moved(before: ArticleRequest?, after: ArticleRequest?) -> Bool {
  (some(was), some(now)) = (before, after) else return before == after
  now == was
    or (was.is_unclaimed()
      and now.is_unclaimed()
      and now == ArticleRequest { ..was, status: now.status })
}
