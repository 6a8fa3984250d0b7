// Who has that issue? Any library's staff may ask, without making a request.
import json { Json }
import server/http { Request, SignedIn }
import server/verbs { Verbs }
import ./access
import ./citation { Citation }
import ./holdings { Coverage }
import ./issn { Issn }
import ./state { database }

pub fn add_routes(edit router: http.Router<Text>) {
  router.read("GET /journals/:issn/holders", list_holders)
}

data Holder is Json { library: Text, coverage: Coverage }
data Holders is Json { holders: List<Holder> }

fn list_holders(caller: SignedIn<Text>, request: Request, issn: Issn, cited: Citation) -> Holders {
  database.read(request, state => {
    _ = access.desk(state, caller.id)
    holders = state.shelves(issn)
      .map(shelf => Holder { library: shelf.library, coverage: shelf.coverage(cited) })
      .filter(holder => holder.coverage is not :absent)
    Holders { holders: holders.sorted_by(holder => holder.coverage is not :definite) }
  })
}
