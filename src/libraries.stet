// The consortium's partner libraries.
import error
import json { Json }
import server/http { Created, Reply, Request, Response, Staff }
import server/verbs { Verbs }
import ./state { database, Library, LibraryCode, Name }

pub fn add_routes(edit router: http.Router<Text>) { router.write("POST /libraries", add) }

data NewLibrary is Json { code: LibraryCode, name: Name }

fn add(admin: Staff<Text>, request: Request, new: NewLibrary) -> Response {
  database.write(request, admin, (state, _) => {
    if state.libraries.has(new.code) {
      fail error.conflict("Another library has that code.", code: "taken")
    }

    state.libraries.insert(new.code, Library { name: new.name })
    Created(new).respond()
  })
}
