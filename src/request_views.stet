// A request as its borrower and its lender are shown it.
import json { Json }
import ./article_request { Article, ArticleRequest, Pass, Stage }
import ./citation { Citation }
import ./holdings { Coverage }
import ./shelf { Shelf }
import ./state { State }

// `coverage` says how sure the lender's holdings are.
pub data RequestView is Json {
  id: Text,
  status: Stage,
  borrower: Text,
  issn: Text,
  citation: Citation,
  article: Article,
  made_at: Moment,
  lender: Text?,
  coverage: Coverage? = none,
  lapses_at: Moment? = none,
  cancel_requested: Bool? = none,
  filled_at: Moment? = none,
  note: Text? = none,
  passes: List<PassView>,
}

pub data PassView is Json { lender: Text, at: Moment, reason: Text, missing: Citation? = none }

pub data RequestPage is Json { requests: List<RequestView>, next: Text? }

pub fn view(state: State, id: Str, request: ArticleRequest) -> RequestView {
  claim result.borrower == request.borrower and result.lender == request.lender()

  var shown = RequestView {
    id,
    status: request.stage(),
    borrower: request.borrower,
    issn: request.issn,
    citation: request.cited,
    article: request.article,
    made_at: request.made_at,
    lender: request.lender(),
    passes: request.passes.map(pass => view_pass(pass)),
  }

  if request.status is :offered(turn) | :claimed(turn) {
    record = state.records.get((request.issn, turn.lender)) else panic("a lender has a record")
    shown.coverage = Shelf(turn.lender, record).coverage(request.cited)
    shown.lapses_at = turn.lapses_at
  }

  if request.is_being_canceled() { shown.cancel_requested = true }
  if request.status is :filled(delivery) {
    shown.filled_at = delivery.at
    shown.note = delivery.note
  }

  shown
}

fn view_pass(pass: Pass) -> PassView {
  Pass { lender, at, reason } = pass
  match reason {
    :declined => PassView { lender, at, reason: "declined" }
    :lapsed => PassView { lender, at, reason: "lapsed" }
    :missing(missing) => PassView { lender, at, reason: "missing", missing }
  }
}

pub fn view_saved(state: State, id: Str) -> RequestView {
  view(state, id, state.requests.get(id) else panic("the request was just saved"))
}
