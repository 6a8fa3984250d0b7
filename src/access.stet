// Who may do what. Handlers ask these functions, and don't test the caller themselves. The
// consortium's routes take an `http.Staff` instead.
import error
import ./state { Duty, State }

// Someone who works at a library, acting for it.
pub check Desk { pub readonly library: Text }

// Any of a library's staff may read what belongs to it.
pub fn desk(state: State, user_id: Str) -> Desk {
  staffer = state.staff.get(user_id)
    else fail error.forbidden("This is for a library's staff.", code: "not_allowed")
  Desk { library: staffer.library }
}

// Changing something takes the duty that it's part of.
pub fn desk_for(state: State, user_id: Str, duty: Duty) -> Desk {
  claim if succeeds { state.acts_for(user_id, result.library, duty) }

  found = desk(state, user_id)
  if not state.acts_for(user_id, found.library, duty) {
    fail error.forbidden("This is for {duty} staff.", code: "not_allowed")
  }

  found
}
