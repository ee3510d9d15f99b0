import keys { FakeKeys }
import server/scenarios { anonymous, run_command }

with scenarios

fn expect_to_refuse_admin_token() {
  scenarios.run(main, autostart: false, () => {
    ended = run_command("")
    expect ended.exit_code == 2 and ended.stderr.contains("ADMIN_TOKEN")
  })
}

fn keys_with_token_of(size: Int) -> FakeKeys {
  FakeKeys.with_keys([("DATABASE_URL", "".bytes), ("ADMIN_TOKEN", admin_token.bytes[..size])])
}

test "the server doesn't start without an admin token"
    with Keys, KeyChecks = FakeKeys.with_keys([]) {
  expect_to_refuse_admin_token()
}

test "an admin token of 15 bytes is too short" with Keys, KeyChecks = keys_with_token_of(15) {
  expect_to_refuse_admin_token()
}

test "with an admin token of 16 bytes the server starts, and tells anyone that it's up"
    with Keys, KeyChecks = keys_with_token_of(16) {
  with_server(() => { expect anonymous().get("/healthz").status() == 200 })
}
