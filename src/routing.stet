// Where a request is offered. It's with one library at a time: a definite holder if there is one,
// and of equally good holders, the one that has given least for what it has received.
import ./article_request { ArticleRequest, Pass, Turn, time_to_claim }
import ./holdings { Coverage }
import ./promises { could_be_asked, is_rightly_placed, is_sure_choice }
import ./shelf { Shelf }

// Offers the request to the library that should have it, or leaves it waiting. An offer stands for
// as long as there's no better holder, so it doesn't jump about as balances change.
pub fn route(
  edit request: ArticleRequest,
  shelves: [Shelf],
  now: Moment,
  balance_of: pure fn(Str) -> Int,
) {
  require request.is_unclaimed()
  claim request.is_unclaimed()
  claim request == ArticleRequest { ..old request, status: request.status }

  // It goes to a holder that hasn't reported it missing, and to an uncertain one only if no
  // definite one can be asked. It waits only if nobody can be. `promises.no_offer_does_harm` says
  // what that rules out.
  claim is_rightly_placed(request, shelves)

  // Several places may be right, and the other claims choose among them. First, a request that's
  // already in one stays there, with its deadline.
  claim if is_rightly_placed(old request, shelves) { request == old request }

  // A new offer gives its lender the full time to answer.
  claim if request.status is :offered(turn) and request.status != old request.status {
    turn.lapses_at == now + 96h
  }

  // A new offer passes over no equally good holder with a lower balance.
  claim if request.status is :offered(turn) and request.status != old request.status {
    every shelf in shelves {
      if standing(old request, shelf) == best_standing(old request, shelves) {
        balance_of(turn.lender) <= balance_of(shelf.library)
      }
    }
  }

  if is_well_placed(request, shelves) { return }
  request.status = match choose(request, shelves, balance_of) {
    some(lender) => :offered(Turn { lender, lapses_at: now + time_to_claim })
    none => :waiting
  }
}

// Whether an unclaimed request may stay where it is.
pub fn is_well_placed(request: ArticleRequest, shelves: [Shelf]) -> Bool {
  claim if request.is_unclaimed() { result == is_rightly_placed(request, shelves) }

  :offered(turn) = request.status else return best_standing(request, shelves) is :absent
  shelves.any(
    shelf => shelf.library == turn.lender and match standing(request, shelf) {
      :definite => true
      :uncertain => best_standing(request, shelves) is :uncertain
      :absent => false
    }
  )
}

// A tie goes to the first shelf. The offer raises that library's balance, so ties take turns.
fn choose(request: ArticleRequest, shelves: [Shelf], balance_of: pure fn(Str) -> Int) -> Text? {
  best = best_standing(request, shelves)
  if best is :absent { return none }
  finalists = shelves.filter(shelf => standing(request, shelf) == best)
  finalists.min_by(shelf => balance_of(shelf.library))?.library
}

fn best_standing(request: ArticleRequest, shelves: [Shelf]) -> Coverage {
  if shelves.any(shelf => standing(request, shelf) is :definite) { return :definite }
  if shelves.any(shelf => standing(request, shelf) is :uncertain) { :uncertain } else { :absent }
}

// How good a holder a library is for this request. One that mustn't be asked counts as no holder.
fn standing(request: ArticleRequest, shelf: Shelf) -> Coverage {
  claim result == if may_ask(request, shelf) { shelf.coverage(request.cited) } else { :absent }
  claim (result is not :absent) == could_be_asked(request, shelf)
  claim (result is :definite) == is_sure_choice(request, shelf)

  if may_ask(request, shelf) { shelf.coverage(request.cited) } else { :absent }
}

fn may_ask(request: ArticleRequest, shelf: Shelf) -> Bool {
  // Any other library may be asked, unless it has already had this request.
  claim if shelf.library != request.borrower
      and not request.passes.any(pass => pass.lender == shelf.library) {
    result
  }

  shelf.library != request.borrower and request.passes.all(pass => not still_bars(pass, shelf))
}

// A library that couldn't find the issue may have the request back once it has that issue again.
fn still_bars(pass: Pass, shelf: Shelf) -> Bool {
  pass.lender == shelf.library and match pass.reason {
    :declined | :lapsed => true
    :missing(reported) => shelf.coverage(reported) is :absent
  }
}
