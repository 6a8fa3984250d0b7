// Where a request may be, by rules 1, 2, 3 and 6 of NOTES.md. It's only for proofs, and calls
// nothing in routing.stet, so a slip there can't change it.
import ./article_request { ArticleRequest }
import ./shelf { Shelf }

// It's another library that may have the issue. It hasn't declined the request or let it lapse, and
// if it looked in vain, it has what it looked for again.
pub spec fn could_be_asked(request: ArticleRequest, shelf: Shelf) -> Bool {
  shelf.library != request.borrower
    and shelf.may_have(request.cited)
    and every pass in request.passes {
      if pass.lender == shelf.library {
        pass.reason is :missing(reported) and shelf.may_have(reported)
      }
    }
}

pub spec fn is_sure_choice(request: ArticleRequest, shelf: Shelf) -> Bool {
  could_be_asked(request, shelf) and shelf.surely_has(request.cited)
}

pub spec fn is_rightly_placed(request: ArticleRequest, shelves: [Shelf]) -> Bool {
  match request.status {
    :waiting => every shelf in shelves { not could_be_asked(request, shelf) }
    :offered(turn) => any shelf in shelves {
      shelf.library == turn.lender
        and could_be_asked(request, shelf)
        and (shelf.surely_has(request.cited)
          or every other in shelves { not is_sure_choice(request, other) })
    }
    :claimed(_) | :filled(_) | :canceled => true
  }
}
