// Requests and records are saved through here, so that each request is always where it should be.
import server/http
import ./article_request { ArticleRequest }
import ./record { Record }
import ./routing
import ./state { State }

// For the routes that save a record, which may move thousands of requests.
pub const slow = http.Options { cpu: 10s }

// Saves a request, and offers it to a holder if it needs one.
pub fn save_request(edit state: State, id: Str, take request: ArticleRequest, now: Moment) {
  if request.is_unclaimed() {
    routing.route(edit request, state.shelves(request.issn), now, library => state.balance(library))
  }

  state.requests.put(id, request)
}

// Saves a record, and moves the journal's requests to suit it.
pub fn save_record(edit state: State, issn: Str, library: Str, take record: Record, now: Moment) {
  if state.records.get((issn, library)) == record { return }
  state.records.put((issn, library), record)
  route_journal(edit state, issn, now)
}

// Saves a failed shelf check: the request that the library passed on, and its record with the gap.
// Saving them one after the other would route the request twice.
pub fn save_report(
  edit state: State,
  id: Str,
  take request: ArticleRequest,
  library: Str,
  take record: Record,
  now: Moment,
) {
  issn = request.issn
  state.requests.put(id, request)
  state.records.put((issn, library), record)
  route_journal(edit state, issn, now)
}

// Routes each of a journal's unclaimed requests, oldest first.
fn route_journal(edit state: State, issn: Str, now: Moment) {
  unclaimed = state.requests.all_with_key(it => it.unclaimed, issn).to_list()
  if unclaimed.is_empty() { return }
  shelves = state.shelves(issn)

  // Counting every holder's requests again for each move would take most of the time.
  var balances = Map.of(shelves, shelf => (shelf.library, state.balance(shelf.library)))
  for (id, stored) in unclaimed {
    var request = stored
    routing.route(
      edit request,
      shelves,
      now,
      holder => balances.get(holder) else panic("each shelf has a balance"),
    )
    if request.status == stored.status { continue }
    state.requests.put(id, request)
    for lender in [stored.lender(), request.lender()] {
      if lender is some(code) { balances[code] = state.balance(code) }
    }
  }
}
