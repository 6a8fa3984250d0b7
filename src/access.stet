// Who may do what. Handlers ask these functions, and don't test the caller themselves. The
// consortium's routes take an `http.Staff` instead.
import error
import ./article_request { ArticleRequest }
import ./state { Duty, State }

// Someone who works at a library, acting for it.
pub check Desk { pub readonly library: Text }

// Any of a library's staff may read what belongs to it.
pub fn desk(state: State, user_id: Str) -> Desk {
  staffer = state.staff.get(user_id)
    else fail error.forbidden("This is for a library's staff.", code: "not_allowed")
  Desk { library: staffer.library }
}

// Changing something takes the duty that it's part of.
pub fn desk_for(state: State, user_id: Str, duty: Duty) -> Desk {
  claim if succeeds { state.acts_for(user_id, result.library, duty) }

  found = desk(state, user_id)
  if not state.acts_for(user_id, found.library, duty) {
    fail error.forbidden("This is for {duty} staff.", code: "not_allowed")
  }

  found
}

// A request is shown to its borrower, and to the library that it's with. Others get 404.
pub fn visible_request(state: State, user_id: Str, id: Str) -> ArticleRequest {
  claim if succeeds {
    state.staff.get(user_id) is some(staffer)
      and (staffer.library == result.borrower or result.lender() == staffer.library)
  }

  library = desk(state, user_id).library
  request = error.found(state.requests.get(id))
  if request.borrower != library and request.lender() != library { fail error.not_found() }
  request
}

// A request for its borrower to change.
pub fn request_to_borrow(state: State, user_id: Str, id: Str) -> ArticleRequest {
  claim if succeeds { state.acts_for(user_id, result.borrower, :borrowing) }

  library = desk_for(state, user_id, :borrowing).library
  request = error.found(state.requests.get(id))
  if request.borrower != library { fail error.not_found() }
  request
}

// A request for the library that it's with to act on.
pub fn request_to_lend(state: State, user_id: Str, id: Str) -> ArticleRequest {
  claim if succeeds {
    result.lender() is some(lender) and state.acts_for(user_id, lender, :lending)
  }

  library = desk_for(state, user_id, :lending).library
  request = error.found(state.requests.get(id))
  if request.lender() != library { fail error.not_found() }
  request
}
