import server/scenarios
import ./fleet { password_of, try_login, with_server }

with scenarios

test "the first admin signs in, but only with their password" {
  with_server(() => {
    expect try_login("admin", "a wrong guess").status() == 401
    expect not try_login("admin", password_of("admin")).text_at("token").is_empty()
  })
}
