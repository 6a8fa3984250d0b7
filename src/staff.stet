// The accounts of those who work at the libraries, which the consortium manages.
import error
import json { Json }
import server/http { Created, Reply, Request, Response, SignedIn, Staff }
import server/members
import server/verbs { Verbs }
import ./access
import ./state { database, Duties, Staffer }

pub fn add_routes(edit router: http.Router<Text>) {
  router.read("GET /me", show_own)
  router.read("GET /libraries/:library/staff", list)
  router.write("DELETE /libraries/:library/staff/:id", remove)
  router.with(members.slow, group => group.write("POST /libraries/:library/staff", add))
}

data NewStaffer is Json { name: Text, password: Text, duties: Duties }
data StafferView is Json { id: Text, name: Text, library: Text, duties: Duties }
data StaffList is Json { staff: List<StafferView> }

fn view(id: Str, staffer: Staffer) -> StafferView {
  StafferView { id, name: staffer.name, library: staffer.library, duties: staffer.duties }
}

fn add(admin: Staff<Text>, request: Request, library: Str, new: NewStaffer) -> Response {
  password = members.hash_password(new.password, database)
  database.write(request, admin, (state, tx) => {
    if not state.libraries.has(library) { fail error.not_found() }
    member = members.add_account(edit tx, new.name, password, database)
    staffer = Staffer { name: member.name, library, duties: new.duties }
    state.staff.insert(member.id, staffer)
    Created(view(member.id, staffer)).respond()
  })
}

fn list(_: Staff<Text>, request: Request, library: Str) -> StaffList {
  database.read(request, state => {
    if not state.libraries.has(library) { fail error.not_found() }
    rows = state.staff.all_with_key(it => it.library, library).to_list()
    StaffList { staff: rows.map(((id, staffer)) => view(id, staffer)) }
  })
}

fn remove(admin: Staff<Text>, request: Request, library: Str, id: Str) -> Response {
  database.write(request, admin, (state, tx) => {
    if error.found(state.staff.get(id)).library != library { fail error.not_found() }
    members.remove_account(edit tx, id, members.as_staff(admin), database)
    state.staff.remove(id)
    http.empty(204)
  })
}

fn show_own(caller: SignedIn<Text>, request: Request) -> StafferView {
  database.read(request, state => {
    _ = access.desk(state, caller.id)
    view(caller.id, error.found(state.staff.get(caller.id)))
  })
}
