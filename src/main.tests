// These tests run the real server on a simulated network, disk and clock.
import json
import server/scenarios { Reply, TestClient, anonymous, as_user, kill, start }

with scenarios

const operator_token = "operator-token-for-tests"

fn with_server(scene: fn()) {
  scenarios.run(main, settings: ["OPERATOR_TOKENS=olga:{operator_token}"], scene)
}

fn with_token(name: Str, token: Str) -> TestClient {
  as_user(name).with_header("authorization", "Bearer {token}")
}

fn operator() -> TestClient { with_token("olga", operator_token) }

fn add_partner(client: TestClient, id: Str) -> Reply {
  client.post("/partners", json.object().put("id", id).finish())
}

test "an operator adds a partner, whose id stays taken after a crash" {
  with_server(() => {
    expect add_partner(anonymous(), "acme").status() == 401
    expect add_partner(operator(), "Acme Travel").status() == 400
    expect add_partner(operator(), "acme").status() == 201

    kill()
    start([])
    expect add_partner(operator(), "acme").text_at("error") == "id_taken"
  })
}
