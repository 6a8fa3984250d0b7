// The routes that record a failed shelf check.
import error
import json { Json }
import server/http { Request, Response, SignedIn }
import server/saved_state { Tx }
import server/verbs { Verbs }
import ./access
import ./citation { Citation, Number, Year }
import ./issn { Issn }
import ./queue
import ./record { Gap, Record }
import ./state { database, State }

pub fn add_routes(edit router: http.Router<Text>) {
  router.with(queue.slow, group => {
    group.write("POST /requests/:id/missing", report_for_request)
    group.write("POST /holdings/:issn/gaps", report_from_shelf)
  })
}

// What the lender learned at the shelf, such as which issue of the cited volume the article is in.
data Details is Json { volume: Number? = none, issue: Number? = none, year: Year? = none }

// A report may add to the request's citation, but has to stay about the same issue.
fn what_is_missing(cited: Citation, details: Details) -> Citation {
  claim if succeeds and (cited.issue is not none or details.issue is none) { result.covers(cited) }

  // The gap has all that the request and the report gave, and a report that adds nothing is taken.
  claim if succeeds {
    result.volume == (cited.volume else details.volume)
      and result.issue == (cited.issue else details.issue)
      and result.year == (cited.year else details.year)
  }

  claim if details == Details {} { succeeds }

  missing = Citation {
    volume: details.volume else cited.volume,
    issue: details.issue else cited.issue,
    year: details.year else cited.year,
  }

  agrees = (cited.volume is none or cited.volume == missing.volume)
    and (cited.year is none or cited.year == missing.year)
    and (cited.issue is none or missing.covers(cited))
  error.check(agrees, "That isn't the issue that was requested.", code: "other_issue")
  missing
}

fn report_for_request(
  caller: SignedIn<Text>,
  request: Request,
  id: Str,
  details: Details,
) -> Response {
  database.write(request, caller, (state, tx) => {
    var found = access.request_to_lend(state, tx.user_id, id)
    library = access.desk(state, tx.user_id).library
    missing = what_is_missing(found.cited, details)
    found.pass_on(:missing(missing), tx.now)
    record = record_with_gap(state, edit tx, found.issn, library, missing)
    queue.save_report(edit state, id, found, library, record, tx.now)
    http.empty(204)
  })
}

data ShelfReport is Json { citation: Citation }

// For a gap that no request in hand is about, as when the rest of the volume is gone too.
fn report_from_shelf(
  caller: SignedIn<Text>,
  request: Request,
  issn: Issn,
  sent: ShelfReport,
) -> Response {
  database.write(request, caller, (state, tx) => {
    library = access.desk_for(state, tx.user_id, :lending).library
    record = record_with_gap(state, edit tx, issn, library, sent.citation)
    queue.save_record(edit state, issn, library, record, tx.now)
    http.empty(204)
  })
}

fn record_with_gap(
  state: State,
  edit tx: Tx,
  issn: Str,
  library: Str,
  missing: Citation,
) -> Record {
  var record = error.found(state.records.get((issn, library)))
  record.report(Gap { id: tx.new_id(), cited: missing, reported_at: tx.now })
  record
}
