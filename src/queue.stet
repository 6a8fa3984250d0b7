// Requests and records are saved through here, so that each request is always where it should be.
import ./article_request { ArticleRequest }
import ./record { Record }
import ./routing
import ./state { State }

// Saves a request, and offers it to a holder if it needs one.
pub fn save_request(edit state: State, id: Str, take request: ArticleRequest, now: Moment) {
  if request.is_unclaimed() {
    routing.route(edit request, state.shelves(request.issn), now, library => state.balance(library))
  }

  state.requests.put(id, request)
}

// Saves a record, and moves the journal's unclaimed requests to suit it, oldest first.
pub fn save_record(edit state: State, issn: Str, library: Str, take record: Record, now: Moment) {
  if state.records.get((issn, library)) == record { return }
  state.records.put((issn, library), record)

  unclaimed = state.requests.all_with_key(it => it.unclaimed, issn).to_list()
  if unclaimed.is_empty() { return }
  shelves = state.shelves(issn)
  for (id, stored) in unclaimed {
    var request = stored
    routing.route(edit request, shelves, now, holder => state.balance(holder))
    if request.status != stored.status { state.requests.put(id, request) }
  }
}
