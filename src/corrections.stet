// The catalogers' list of records to correct. They save a new statement through catalog.stet.
import error
import server/http { Request, Response, SignedIn }
import server/verbs { Verbs }
import ./access
import ./issn { Issn }
import ./paging { Paging }
import ./queue
import ./record_views { RecordPage, view }
import ./state { database }

pub fn add_routes(edit router: http.Router<Text>) {
  router.read("GET /corrections", list)
  router.with(queue.slow, group => group.write("DELETE /holdings/:issn/gaps/:id", close_gap))
}

fn list(caller: SignedIn<Text>, request: Request, paging: Paging) -> RecordPage {
  database.read(request, state => {
    rows = state.records.all_with_key(it => it.to_correct, access.desk(state, caller.id).library)
    page = rows.page(paging.from, paging.limit, ((issn, _), record) => view(issn, record))
    RecordPage { holdings: page.items, next: page.next }
  })
}

// The cataloger says that the issue is on the shelf after all.
fn close_gap(caller: SignedIn<Text>, request: Request, issn: Issn, id: Str) -> Response {
  database.write(request, caller, (state, tx) => {
    library = access.desk_for(state, tx.user_id, :cataloging).library
    var record = error.found(state.listed_record(issn, library))
    _ = record.gaps.remove(error.found(record.gaps.find_where(gap => gap.id == id)))
    queue.save_record(edit state, issn, library, record, tx.now)
    http.json_of(200, view(issn, record))
  })
}
