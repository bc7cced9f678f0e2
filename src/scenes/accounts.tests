// Signing up, logging in and logging out.
import server/scenarios { anonymous, kill, start }
import ../main { with_server }
import ./helpers { log_in, sign_up }

test "an account can't be named by an email address" with scenarios {
  with_server(() => {
    login = `{"name":"ann@example.com","password":"a long password"}`
    expect anonymous().post("/join", login).text_at("error") == "bad_name"
  })
}

test "logging out ends just that token, and a restart doesn't bring it back" with scenarios {
  with_server(() => {
    (first, second) = (sign_up("ann"), log_in("ann"))
    expect second.post("/logout", "").status() == 204
    expect second.get("/devices").status() == 401 and first.get("/devices").status() == 200

    kill()
    start([])
    expect second.get("/devices").status() == 401 and first.get("/devices").status() == 200
  })
}
