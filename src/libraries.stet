// The consortium's partner libraries.
import error
import json { Json }
import server/http { Created, Reply, Request, Response, SignedIn, Staff }
import server/verbs { Verbs }
import ./state { database, Library, LibraryCode, Name }

pub fn add_routes(edit router: http.Router<Text>) {
  router.write("POST /libraries", add)
  router.read("GET /libraries", list)
}

data NewLibrary is Json { code: LibraryCode, name: Name }

fn add(admin: Staff<Text>, request: Request, new: NewLibrary) -> Response {
  database.write(request, admin, (state, _) => {
    if state.libraries.has(new.code) {
      fail error.conflict("Another library has that code.", code: "taken")
    }

    state.libraries.insert(new.code, Library { name: new.name })
    Created(new).respond()
  })
}

data LibraryView is Json {
  code: Text,
  name: Text,
  given: Int,
  in_hand: Int,
  received: Int,
  balance: Int,
}

data LibraryList is Json { libraries: List<LibraryView> }

// Every partner may see how even the giving and receiving is.
fn list(_: SignedIn<Text>, request: Request) -> LibraryList {
  database.read(request, state => {
    libraries = state.libraries.all().to_list().map(((code, library)) => LibraryView {
      code,
      name: library.name,
      given: state.lending_count(code, :filled),
      in_hand: state.in_hand_count(code),
      received: state.borrowing_count(code, :filled),
      balance: state.balance(code),
    })

    LibraryList { libraries }
  })
}
