// The routes that record a failed shelf check.
import error
import json { Json }
import server/http { Request, Response, SignedIn }
import server/saved_state { Tx }
import server/verbs { Verbs }
import ./access
import ./citation { Citation, Number, SeriesNumber, Year, differ }
import ./holdings { Holdings, Numbering }
import ./issn { Issn }
import ./queue
import ./record { Gap, Record }
import ./state { database }

pub fn add_routes(edit router: http.Router<Text>) {
  router.with(queue.slow, group => {
    group.write("POST /requests/:id/missing", report_for_request)
    group.write("POST /holdings/:issn/gaps", report_from_shelf)
  })
}

// What the lender learned at the shelf, such as which issue of the cited volume the article is in.
data Details is Json {
  volume: Number? = none,
  issue: Number? = none,
  year: Year? = none,
  series: SeriesNumber? = none,
}

// A report may add to the request's citation, but has to stay about the same issue. A
// straight-through number stays one, since with a volume it would be counted within that volume.
// `series` is the one that the request has, or else takes at this library. `numbering` is
// none if the statement no longer includes the request.
fn what_is_missing(
  cited: Citation,
  series: SeriesNumber?,
  details: Details,
  numbering: Numbering?,
) -> Citation {
  proved require cited.series is none or cited.series == series
  claim if succeeds and (cited.issue is not none or details.issue is none) { result.covers(cited) }

  // The gap has all that the request and the report gave, but for such a number's volume.
  spec keeps_number =
    cited.issue is not none and (cited.year is none or numbering is some(:straight_through))
  claim if succeeds {
    result.volume == (if keeps_number { cited.volume } else { cited.volume else details.volume })
      and result.issue == (cited.issue else details.issue)
      and result.year == (cited.year else details.year)
      and result.series == (cited.series else details.series)
  }

  // Only a report that contradicts the request is refused.
  claim fails
    == (differ(cited.volume, details.volume)
      or differ(cited.issue, details.issue)
      or differ(cited.year, details.year)
      or differ(series, details.series))

  missing = Citation {
    volume: details.volume else cited.volume,
    issue: details.issue else cited.issue,
    year: details.year else cited.year,
    series: details.series else cited.series,
  }

  agrees = (cited.volume is none or cited.volume == missing.volume)
    and (cited.year is none or cited.year == missing.year)
    and (cited.issue is none or cited.issue == missing.issue)
    and (series is none or details.series is none or series == details.series)
  error.check(agrees, "That isn't the issue that was requested.", code: "other_issue")

  is_number =
    cited.issue is not none and (cited.year is none or numbering is some(:straight_through))
  if is_number { Citation { ..missing, volume: cited.volume } } else { missing }
}

fn numbering_if_held(holdings: Holdings?, cited: Citation) -> Numbering? {
  stated = try holdings
  if stated.coverage(cited) is :absent { none } else { stated.numbering_of(stated.resolve(cited)) }
}

fn report_for_request(
  caller: SignedIn<Text>,
  request: Request,
  id: Str,
  details: Details,
) -> Response {
  database.write(request, caller, (state, tx) => {
    var found = access.request_to_lend(state, tx.user_id, id)
    library = access.desk(state, tx.user_id).library
    var record = state.records.get((found.issn, library)) else panic("a lender has a record")
    holdings = record.as_stated()  // even if the journal has been taken off since it was claimed
    series = found.cited.series else holdings?.resolve(found.cited).cited.series
    missing =
      what_is_missing(found.cited, series, details, numbering_if_held(holdings, found.cited))
    found.pass_on(:missing(missing), tx.now)
    record.report(new_gap(edit tx, missing))
    queue.save_report(edit state, id, found, library, record, tx.now)
    http.empty(204)
  })
}

data ShelfReport is Json { citation: Citation }

// For a gap that no request in hand is about, as when the rest of the volume is gone too.
fn report_from_shelf(
  caller: SignedIn<Text>,
  request: Request,
  issn: Issn,
  sent: ShelfReport,
) -> Response {
  database.write(request, caller, (state, tx) => {
    library = access.desk_for(state, tx.user_id, :lending).library
    var record = error.found(state.listed_record(issn, library))
    record.report(new_gap(edit tx, sent.citation))
    queue.save_record(edit state, issn, library, record, tx.now)
    http.empty(204)
  })
}

fn new_gap(edit tx: Tx, missing: Citation) -> Gap {
  Gap { id: tx.new_id(), cited: missing, reported_at: tx.now }
}
