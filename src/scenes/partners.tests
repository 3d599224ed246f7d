// Partners and their keys.
import tasks
import server/scenarios { anonymous, kill, start, wait }
import ../main { with_server }
import ./calls {
  add_partner, ask, bad_field_in, grants_at, issue_key, new_partner, operator, refusal_in,
  revoke_key, with_token,
}

with scenarios

test "an operator adds a partner, whose id stays taken after a crash" {
  with_server(() => {
    expect add_partner(anonymous(), "acme").status() == 401
    expect add_partner(operator(), "Acme Travel").status() == 400
    expect add_partner(operator(), "acme").status() == 201

    kill()
    start([])
    expect refusal_in(add_partner(operator(), "acme")) == (409, "id_taken")
  })
}

test "a partner's id has at most 64 letters" {
  with_server(() => {
    expect add_partner(operator(), "a".repeat(64)).status() == 201
    expect bad_field_in(add_partner(operator(), "a".repeat(65))) == "id"
  })
}

test "an operator pages through the partners" {
  with_server(() => {
    for id in ["cove", "acme", "bolt"] { _ = new_partner(id) }
    first = operator().get("/partners?limit=2")
    expect first.text_at("partners.1.id") == "bolt"
    expect operator().get("/partners?from={first.text_at("next")}").text_at("partners.0.id")
      == "cove"
  })
}

test "a partner's key works until it's revoked, and isn't stored" {
  with_server(() => {
    other_key = new_partner("acme")
    issued = issue_key("acme")
    acme = with_token("acme", issued.text_at("key"))
    expect acme.get("/partners/acme/keys").int_at("keys.size") == 2
    expect scenarios.count_writes_containing(issued.text_at("key")) == 0

    expect revoke_key("acme", issued).status() == 204
    expect acme.get("/partners/acme").status() == 401
    expect other_key.get("/partners/acme").status() == 200
    expect issue_key("nobody").status() == 404
  })
}

test "a key that's revoked while its request is arriving changes nothing" {
  with_server(() => {
    _ = new_partner("acme")
    issued = issue_key("acme")
    slow = with_token("acme", issued.text_at("key")).with_slow_body(400ms)
    (refusal, _) = tasks.all(
      () => ask(slow, ["192.0.2.0/24"]),
      () => {
        wait(200ms)
        revoke_key("acme", issued)
      },
    )

    expect refusal_in(refusal) == (401, "key_revoked")
    expect grants_at("/requests").is_empty()
  })
}
