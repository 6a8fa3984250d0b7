// The routes for a library's own requests.
import error
import json { Json }
import time
import server/http { Created, Reply, Request, Response, SignedIn }
import server/verbs { Verbs }
import ./access
import ./article_request { Article, ArticleRequest, Stage }
import ./citation { Citation }
import ./issn { Issn }
import ./paging { PageSize }
import ./queue
import ./request_views { RequestPage, RequestView, view, view_saved }
import ./state { database, State }

pub fn add_routes(edit router: http.Router<Text>) {
  router.write("POST /requests", create)
  router.read("GET /requests", list)
  router.read("GET /requests/:id", show)
  router.write("POST /requests/:id/cancel", cancel)
  router.write("POST /requests/:id/retry", retry)
}

data NewRequest is Json { issn: Issn, citation: Citation, article: Article }

fn create(caller: SignedIn<Text>, request: Request, new: NewRequest) -> Response {
  database.write(request, caller, (state, tx) => {
    borrower = access.desk_for(state, tx.user_id, :borrowing).library

    // A run that's still being received would cover any year. Next year's issues may be out early.
    if new.citation.year is some(year) and year > time.date(tx.now).year + 1 {
      fail error.with_field(error.bad_request("is in the future"), "citation.year")
    }

    id = tx.new_id()
    if state.requests.has(id) { panic("a new id isn't in use") }
    made = ArticleRequest {
      borrower,
      issn: new.issn,
      cited: new.citation,
      article: new.article,
      made_at: tx.now,
    }

    queue.save_request(edit state, id, made, tx.now)

    Created(view_saved(state, id)).respond()
  })
}

data Filter is http.Query { status: Stage?, from: Text = "", limit: PageSize = 50 }

fn list(caller: SignedIn<Text>, request: Request, filter: Filter) -> RequestPage {
  database.read(request, state => own_requests(state, caller.id, filter))
}

// The newest come first.
fn own_requests(state: State, user_id: Str, filter: Filter) -> RequestPage {
  claim if succeeds {
    state.staff.row(user_id) is some(staffer)
      and every shown in result.requests { shown.borrower == staffer.library }
  }

  library = access.desk(state, user_id).library
  rows = match filter.status {
    some(stage) => state.requests.all_with_key(it => it.borrower_stage, (library, stage.name))
    none => state.requests.all_with_key(it => it.borrower, library)
  }

  page = rows.reversed().page(filter.from, filter.limit, (id, found) => (id, found))
  RequestPage { requests: page.items.map(((id, found)) => view(state, id, found)), next: page.next }
}

fn show(caller: SignedIn<Text>, request: Request, id: Str) -> RequestView {
  database.read(request, state => one_request(state, caller.id, id))
}

fn one_request(state: State, user_id: Str, id: Str) -> RequestView {
  view(state, id, access.visible_request(state, user_id, id))
}

// Nothing calls this. It proves that a request which is neither from the caller's library nor with
// it makes no difference to what they're told about any id, even in a refusal.
pub fn hides_other_requests(
  edit state: State,
  user_id: Str,
  asked_id: Str,
  id: Str,
) -> ProofOnly<Bool> fails nothing {
  claim result

  hidden = state.requests.get(id) else return proof_only(true)
  if state.staff.get(user_id) is some(staffer)
      and (hidden.borrower == staffer.library or hidden.lender() == staffer.library) {
    return proof_only(true)
  }

  with_it = outcome(state, user_id, asked_id)
  state.requests.remove(id)
  without_it = outcome(state, user_id, asked_id)
  proof_only(identical(with_it, without_it))
}

type Outcome = shown(RequestView) | refused(error.Error)

fn outcome(state: State, user_id: Str, id: Str) -> Outcome {
  :shown(one_request(state, user_id, id) catch failure { return :refused(failure) })
}

fn cancel(caller: SignedIn<Text>, request: Request, id: Str) -> Response {
  database.write(request, caller, (state, tx) => {
    var found = access.request_to_borrow(state, tx.user_id, id)
    found.cancel()
    queue.save_request(edit state, id, found, tx.now)
    http.json_of(200, view_saved(state, id))
  })
}

fn retry(caller: SignedIn<Text>, request: Request, id: Str) -> Response {
  database.write(request, caller, (state, tx) => {
    var found = access.request_to_borrow(state, tx.user_id, id)
    found.retry()
    queue.save_request(edit state, id, found, tx.now)
    http.json_of(200, view_saved(state, id))
  })
}
