// The routes for partners and their keys.
import codec
import error
import json { Json }
import server/auth
import server/http { Created, Reply, Request, Response }
import server/verbs { Verbs }
import ./access { ForPartner, Operator }
import ./ids
import ./paging { Paging }
import ./partner { Key, Partner, PartnerId }
import ./state { database }
import ./waits

pub fn add_routes(edit router: http.Router<Text>) {
  waits.add_write_route(edit router, "POST /partners", add)
  router.read("GET /partners", list)
  router.read("GET /partners/:partner", show)
  waits.add_write_route(edit router, "POST /partners/:partner/keys", issue_key)
  router.read("GET /partners/:partner/keys", list_keys)
  waits.add_write_route(edit router, "DELETE /partners/:partner/keys/:id", revoke_key)
}

data NewPartner is Json { id: PartnerId }
data PartnerView is Json { id: Text, added_at: Moment }
data PartnerPage is Json { partners: List<PartnerView>, next: Text? }

fn add(operator: Operator, request: Request, new: NewPartner) -> Response {
  database.write(request, operator, (state, tx) => {
    if state.partners.has(new.id) { fail error.conflict("That id is in use.", code: "id_taken") }
    state.partners.insert(new.id, Partner { added_at: tx.now })
    Created(PartnerView { id: new.id, added_at: tx.now }).respond()
  })
}

fn list(_: Operator, request: Request, paging: Paging) -> PartnerPage {
  database.read(request, state => {
    page = state.partners.all().page(paging.from, paging.limit, (id, partner) => {
      PartnerView { id, added_at: partner.added_at }
    })

    PartnerPage { partners: page.items, next: page.next }
  })
}

fn show(who: ForPartner, request: Request) -> PartnerView {
  database.read(request, state => {
    partner = error.found(state.partners.get(who.partner))
    PartnerView { id: who.partner, added_at: partner.added_at }
  })
}

data KeyView is Json { id: Text, issued_at: Moment }
data KeyPage is Json { keys: List<KeyView>, next: Text? }

fn issue_key(operator: Operator, request: Request, partner: Str) -> Response {
  token = auth.new_token()
  database.write(request, operator, (state, tx) => {
    state.require_partner(partner)
    (_, id) = ids.new_key(state.keys, partner, tx.now)
    state.keys.insert((partner, id), Key { hash: codec.hex(token.hash), issued_at: tx.now })
    http.json_of(201, KeyView { id, issued_at: tx.now }).with_token("key", token)
  })
}

fn list_keys(who: ForPartner, request: Request, paging: Paging) -> KeyPage {
  database.read(request, state => {
    page = state.keys.all().under(who.partner).page(paging.from, paging.limit, ((_, id), key) => {
      KeyView { id, issued_at: key.issued_at }
    })

    KeyPage { keys: page.items, next: page.next }
  })
}

fn revoke_key(operator: Operator, request: Request, partner: Str, id: Str) -> Response {
  database.write(request, operator, (state, _) => {
    if not state.keys.has((partner, id)) { fail error.not_found() }
    state.keys.remove((partner, id))
    http.empty(204)
  })
}
