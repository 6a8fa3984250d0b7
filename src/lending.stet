// The routes for the requests that a library is asked to supply.
import json { Json }
import server/http { Request, Response, SignedIn }
import server/jobs
import server/saved_state { Tx }
import server/verbs { Verbs }
import ./access
import ./article_request { Stage, Words }
import ./paging { PageSize }
import ./queue
import ./request_views { RequestPage, view, view_saved }
import ./state { database, State }

pub fn add_routes(edit router: http.Router<Text>) {
  router.read("GET /lending", list)
  router.write("POST /requests/:id/claim", claim_request)
  router.write("POST /requests/:id/fill", fill)
  router.write("POST /requests/:id/decline", decline)
  router.background(
    () => jobs.when_due(database, state => state.requests.times(it => it.lapses), lapse)
  )
}

data Filter is http.Query { status: Stage = :offered, from: Text = "", limit: PageSize = 50 }

fn list(caller: SignedIn<Text>, request: Request, filter: Filter) -> RequestPage {
  database.read(request, state => requests_to_lend(state, caller.id, filter))
}

// The oldest come first.
fn requests_to_lend(state: State, user_id: Str, filter: Filter) -> RequestPage {
  claim if succeeds {
    state.staff.row(user_id) is some(staffer)
      and every shown in result.requests { shown.lender == staffer.library }
  }

  library = access.desk(state, user_id).library
  rows = state.requests.all_with_key(it => it.lender_stage, (library, filter.status.name))
  page = rows.page(filter.from, filter.limit, (id, found) => (id, found))
  RequestPage { requests: page.items.map(((id, found)) => view(state, id, found)), next: page.next }
}

fn claim_request(caller: SignedIn<Text>, request: Request, id: Str) -> Response {
  database.write(request, caller, (state, tx) => {
    var found = access.request_to_lend(state, tx.user_id, id)
    found.accept_offer(tx.now)
    queue.save_request(edit state, id, found, tx.now)
    http.json_of(200, view_saved(state, id))
  })
}

// The note says how the article was sent.
data Sent is Json { note: Words? }

fn fill(caller: SignedIn<Text>, request: Request, id: Str, sent: Sent) -> Response {
  database.write(request, caller, (state, tx) => {
    var found = access.request_to_lend(state, tx.user_id, id)
    found.fill(sent.note, tx.now)
    queue.save_request(edit state, id, found, tx.now)
    http.json_of(200, view_saved(state, id))
  })
}

// The request is no longer the caller's to see, so the reply is empty.
fn decline(caller: SignedIn<Text>, request: Request, id: Str) -> Response {
  database.write(request, caller, (state, tx) => {
    var found = access.request_to_lend(state, tx.user_id, id)
    found.pass_on(:declined, tx.now)
    queue.save_request(edit state, id, found, tx.now)
    http.empty(204)
  })
}

fn lapse(edit state: State, edit tx: Tx, id: Str) {
  var found = state.requests.get(id) else panic("a request that's due is there")

  // The clock may have been set back since it fell due.
  if found.status is :offered(turn) | :claimed(turn) and tx.now < turn.lapses_at { return }
  found.pass_on(:lapsed, tx.now)
  queue.save_request(edit state, id, found, tx.now)
}
