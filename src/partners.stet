// The routes for partners.
import error
import json { Json }
import server/http { Created, Reply, Request, Response }
import server/verbs { Verbs }
import ./access { Operator }
import ./state { Partner, PartnerId, database }

pub fn add_routes(edit router: http.Router<Text>) { router.write("POST /partners", add) }

data NewPartner is Json { id: PartnerId }
data PartnerView is Json { id: Text, added_at: Moment }

fn add(operator: Operator, request: Request, new: NewPartner) -> Response {
  database.write(request, operator, (state, tx) => {
    if state.partners.has(new.id) { fail error.conflict("That id is in use.", code: "id_taken") }
    state.partners.insert(new.id, Partner { added_at: tx.now })
    Created(PartnerView { id: new.id, added_at: tx.now }).respond()
  })
}
