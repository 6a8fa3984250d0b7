// The routes that load, show, edit and take off holdings.
import error
import json { Json }
import server/http { Request, Response, SignedIn, Staff }
import server/verbs { Verbs }
import ./access
import ./issn { Issn }
import ./paging { Paging }
import ./queue
import ./record { Record, Statement }
import ./record_views { RecordPage, RecordView, view }
import ./state { database, Name }

pub fn add_routes(edit router: http.Router<Text>) {
  router.read("GET /holdings", list)
  router.read("GET /holdings/:issn", show)
  router.with(queue.slow, group => {
    group.write("PUT /holdings/:issn", save_statement)
    group.write("DELETE /libraries/:library/holdings/:issn", take_off)
  })

  router.with(http.Options { ..queue.slow, max_body: 8_000_000 }, group => {
    group.write("POST /libraries/:library/holdings", load_statements)
  })
}

// A record keeps its title if none is sent.
data LoadRow is Json { issn: Issn, title: Name?, statement: Statement }

// A load is one change, which other writers wait for.
type LoadRows = List<LoadRow> where it.size <= 1_000, "can have at most 1,000 statements"
data Load is Json { holdings: LoadRows }
data LoadReport is Json { loaded: Int, flagged: List<RecordView> }

fn load_statements(admin: Staff<Text>, request: Request, library: Str, sent: Load) -> Response {
  var seen = Set<Text>()
  for index, row in sent.holdings {
    if seen.has(row.issn) {
      fail error.with_field(error.bad_request("is in this load twice"), "holdings[{index}].issn")
    }

    seen.add(row.issn)
  }

  database.write(request, admin, (state, tx) => {
    if not state.libraries.has(library) { fail error.not_found() }
    var flagged = List<RecordView>()
    spec earlier = state.records
    for row in sent.holdings {
      // No row loses a gap, which `State.rules` has to know of the whole load.
      invariant every key: (Text, Text) {
        if earlier.row(key) is some(was) { state.records.row(key)?.gaps == was.gaps }
      }

      var record = state.records.get((row.issn, library)) else Record { statement: row.statement }
      record.load(row.statement)
      if row.title is some(title) { record.title = title }
      if record.flag() is not none { flagged.push(view(row.issn, record)) }
      queue.save_record(edit state, row.issn, library, record, tx.now)
    }

    http.json_of(200, LoadReport { loaded: sent.holdings.size, flagged })
  })
}

fn take_off(admin: Staff<Text>, request: Request, library: Str, issn: Issn) -> Response {
  database.write(request, admin, (state, tx) => {
    var record = error.found(state.listed_record(issn, library))
    record.take_off()
    queue.save_record(edit state, issn, library, record, tx.now)
    http.empty(204)
  })
}

data Correction is Json { title: Name?, statement: Statement }

fn save_statement(
  caller: SignedIn<Text>,
  request: Request,
  issn: Issn,
  sent: Correction,
) -> Response {
  database.write(request, caller, (state, tx) => {
    library = access.desk_for(state, tx.user_id, :cataloging).library
    var record = state.records.get((issn, library)) else Record { statement: sent.statement }
    record.correct(sent.statement)
    if sent.title is some(title) { record.title = title }
    queue.save_record(edit state, issn, library, record, tx.now)
    http.json_of(200, view(issn, record))
  })
}

fn show(caller: SignedIn<Text>, request: Request, issn: Issn) -> RecordView {
  database.read(request, state => {
    library = access.desk(state, caller.id).library
    view(issn, error.found(state.listed_record(issn, library)))
  })
}

fn list(caller: SignedIn<Text>, request: Request, paging: Paging) -> RecordPage {
  database.read(request, state => {
    rows = state.records.all_with_key(it => it.library, access.desk(state, caller.id).library)
    page = rows.page(paging.from, paging.limit, ((issn, _), record) => view(issn, record))
    RecordPage { holdings: page.items, next: page.next }
  })
}
