// The scenes, here and in scenes/, run the real server on a simulated network, disk and clock.
import server/scenarios { checkpoint }

with scenarios

pub const operator_token = "operator-token-for-tests"
pub const gateway_token = "gateway-token-for-tests"

pub fn with_server(scene: fn()) {
  tokens = ["OPERATOR_TOKENS=olga:{operator_token}", "GATEWAY_TOKENS=edge:{gateway_token}"]
  scenarios.run(main, settings: tokens, scene)
}

test "the service doesn't start if a gateway has an operator's token" {
  tokens = ["OPERATOR_TOKENS=olga:{operator_token}", "GATEWAY_TOKENS=edge:{operator_token}"]
  scenarios.run(main, autostart: false, settings: tokens, () => {
    since = checkpoint()
    expect scenarios.start_command("").wait_for_exit(5s) == 2
    expect since.was_logged("also in OPERATOR_TOKENS")
  })
}
