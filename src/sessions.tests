import server/scenarios
import ./scenes { password_of, try_login, with_server }

with scenarios

test "the first referee comes from the settings" {
  with_server(() => {
    expect try_login("rita", password_of("rita")).text_at("role") == "referee"
    expect try_login("rita", "a wrong guess").status() == 401
    expect try_login("nobody", password_of("rita")).status() == 401
  })
}
