// What a change may do to the requests. `State.rules` gives each rule its name, has it checked
// after every change, and says which are also proved for every route and job.
import server/saved_state { Tx }
import ./article_request { ArticleRequest, Pass }
import ./routing
import ./state { State }

pub fn stay_closed(before: State, after: State) -> Bool {
  after.requests.all_old_rows(
    before.requests,
    request => request.status is not :filled(_) | :canceled,
  )
}

pub fn only_lender_claims_and_fills(before: State, after: State, tx: Tx) -> Bool {
  after.requests.all_changes(before.requests, (_, old_row, new_row) => {
    match (old_row?.status, new_row?.status) {
      (some(:offered(offer)), some(:claimed(turn))) =>
        offer.lender == turn.lender and before.acts_for(tx.user_id, turn.lender, :lending)
      (some(:claimed(earlier)), some(:claimed(turn))) => turn == earlier
      (some(:claimed(turn)), some(:filled(delivery))) =>
        turn.lender == delivery.lender and before.acts_for(tx.user_id, turn.lender, :lending)
      (_, some(:claimed(_) | :filled(_))) => false
      else => true
    }
  })
}

pub fn stay_the_same_requests(before: State, after: State) -> Bool {
  after.requests.all_changes(before.requests, (_, old_row, new_row) => {
    was = old_row else return true
    ArticleRequest { status, passes, cancel_requested, .. } = new_row else return false
    new_row == ArticleRequest { ..was, status, passes, cancel_requested }
  })
}

pub fn only_borrower_makes_cancels_or_retries(before: State, after: State, tx: Tx) -> Bool {
  after.requests.all_changes(before.requests, (_, old_row, new_row) => {
    now = new_row else return true
    before.acts_for(tx.user_id, now.borrower, :borrowing)
      or (old_row is some(was)
        and (now.status is not :canceled or was.is_being_canceled())
        and now.cancel_requested == was.cancel_requested
        and has_all(now.passes, was.passes))
  })
}

pub fn stay_canceled(before: State, after: State) -> Bool {
  after.requests.all_changes(before.requests, (_, old_row, new_row) => {
    (some(was), some(now)) = (old_row, new_row) else return true
    not was.is_being_canceled() or now.is_being_canceled() or now.is_closed()
  })
}

pub fn only_lender_passes_on(before: State, after: State, tx: Tx) -> Bool {
  after.requests.all_changes(before.requests, (_, old_row, new_row) => {
    (some(was), some(now)) = (old_row, new_row) else return true
    is_taken_back = was.status is :claimed(_) and now.status is not :claimed(_) | :filled(_)
    if has_all(was.passes, now.passes) and not is_taken_back { return true }
    :offered(turn) | :claimed(turn) = was.status else return false
    pass = now.passes.last() else return false
    now.passes[..now.passes.size - 1] == was.passes
      and pass.lender == turn.lender
      and if pass.reason is :lapsed {
        turn.lapses_at <= tx.now
      } else {
        before.acts_for(tx.user_id, turn.lender, :lending)
      }
  })
}

// Most changes leave a request's passes alone, so that's tried first.
fn has_all(passes: [Pass], wanted: [Pass]) -> Bool {
  passes == wanted or wanted.all(pass => passes.has(pass))
}

pub fn reports_record_their_gaps(before: State, after: State) -> Bool {
  after.requests.all_changes(before.requests, (_, old_row, new_row) => {
    (some(was), some(now)) = (old_row, new_row) else return true
    if now.passes.size <= was.passes.size { return true }
    pass = now.passes[now.passes.size - 1]
    :missing(missing) = pass.reason else return true
    after.records.get((now.issn, pass.lender)) is some(record) and record.has_gap(missing)
  })
}

// Looks at each request that has changed, and at all those for a journal whose records have.
pub fn are_well_routed(before: State, after: State) -> Bool {
  var journals = Set<Text>()
  _ = after.records.all_changes(before.records, ((issn, _), _, _) => {
    journals.add(issn)
    true
  })

  journals.all(issn => is_journal_well_routed(after, issn))
    and after.requests.all_changes(before.requests, (_, _, saved) => {
      request = saved else return true
      if not request.is_unclaimed() or journals.has(request.issn) { return true }
      routing.is_well_placed(request, after.shelves(request.issn))
    })
}

fn is_journal_well_routed(state: State, issn: Str) -> Bool {
  unclaimed = state.requests.all_with_key(it => it.unclaimed, issn).values()
  if unclaimed.is_empty() { return true }
  shelves = state.shelves(issn)
  unclaimed.all(request => routing.is_well_placed(request, shelves))
}

// This bounds the work of moving a journal's requests.
pub fn are_within_quota(before: State, after: State) -> Bool {
  after.requests.all_changes(before.requests, (_, old_row, new_row) => {
    if old_row is none and new_row is some(request) {
      after.unclaimed_count(request.borrower) <= 1_000
    } else {
      true
    }
  })
}
