// Where a request may be, by rules 1, 2, 3, 6 and 13 of NOTES.md. It's only for proofs, and calls
// nothing in routing.stet, so a slip there can't change it. `State.rules` has every route and job
// prove that it leaves `are_kept` true.
import ./article_request { ArticleRequest }
import ./record { Record }
import ./shelf { Shelf }
import ./state { State }

pub type Records = SpecMap<(Text, Text), Record>

pub spec fn are_kept(state: State) -> Bool {
  every id: Text {
    if state.requests.row(id) is some(request) {
      is_rightly_saved(request, state.records.contents())
    }
  }
}

pub proof fn new_state_keeps_them() { claim are_kept(State {}) }

// No saved offer is to the borrower itself, is for a journal that has been taken off, rests on a
// statement that can't be read or doesn't include it, or is for something that its lender has
// reported missing in the same series.
pub proof fn no_offer_does_harm(state: State, id: Text) {
  require are_kept(state)
  claim if state.requests.row(id) is some(request) and request.status is :offered(turn) {
    turn.lender != request.borrower
      and state.records.row((request.issn, turn.lender)) is some(record)
      and not record.is_taken_off
      and record.holdings() is some(stated)
      and stated.may_have(request.cited)
      and every gap in record.gaps {
        if gap.cited.covers(request.cited) {
          stated.puts_in_other_series(stated.taken(gap.cited), stated.taken(request.cited))
        }
      }
  }
}

// It waits only if nobody could be asked. It's offered only to a library that could be, and to an
// uncertain holder only if no definite one could.
pub spec fn is_rightly_saved(request: ArticleRequest, records: Records) -> Bool {
  opaque
  match request.status {
    :waiting => every library: Text {
      if shelf_at(records, request.issn, library) is some(shelf) {
        not could_be_asked(request, shelf)
      }
    }
    :offered(turn) => shelf_at(records, request.issn, turn.lender) is some(shelf)
      and could_be_asked(request, shelf)
      and (shelf.surely_has(request.cited) or every library: Text {
        if shelf_at(records, request.issn, library) is some(other) {
          not is_sure_choice(request, other)
        }
      })
    :claimed(_) | :filled(_) | :canceled => true
  }
}

// It's another library that may have the issue. It hasn't declined the request or let it lapse, and
// if it looked in vain, it has what it looked for again.
pub spec fn could_be_asked(request: ArticleRequest, shelf: Shelf) -> Bool {
  shelf.library != request.borrower
    and shelf.may_have(request.cited)
    and every pass in request.passes {
      if pass.lender == shelf.library {
        pass.reason is :missing(reported) and shelf.may_have(reported)
      }
    }
}

pub spec fn is_sure_choice(request: ArticleRequest, shelf: Shelf) -> Bool {
  could_be_asked(request, shelf) and shelf.surely_has(request.cited)
}

pub spec fn shelf_at(records: Records, issn: Text, library: Text) -> Shelf? {
  record = try records.get((issn, library))
  Shelf.of(library, record)
}

// The routing is handed a list of shelves, so this is `is_rightly_saved` for one of those.
pub spec fn is_rightly_placed(request: ArticleRequest, shelves: [Shelf]) -> Bool {
  match request.status {
    :waiting => every shelf in shelves { not could_be_asked(request, shelf) }
    :offered(turn) => any shelf in shelves {
      shelf.library == turn.lender
        and could_be_asked(request, shelf)
        and (shelf.surely_has(request.cited)
          or every other in shelves { not is_sure_choice(request, other) })
    }
    :claimed(_) | :filled(_) | :canceled => true
  }
}

// The list has the shelf of every library with a record of the journal, and nothing else.
pub spec fn are_shelves_of(shelves: [Shelf], records: Records, issn: Text) -> Bool {
  (every shelf in shelves { shelf_at(records, issn, shelf.library) == shelf })
    and every library: Text {
      if records.get((issn, library)) is not none {
        any shelf in shelves { shelf.library == library }
      }
    }
}

pub proof fn shelves_decide(request: ArticleRequest, shelves: [Shelf], records: Records) {
  require are_shelves_of(shelves, records, request.issn)
  claim is_rightly_placed(request, shelves) == is_rightly_saved(request, records)
}
