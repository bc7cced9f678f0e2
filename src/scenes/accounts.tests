// Signing up, logging in and logging out.
import server/scenarios { anonymous }
import ../main { with_server }

test "an account can't be named by an email address" with scenarios {
  with_server(() => {
    login = `{"name":"ann@example.com","password":"a long password"}`
    expect anonymous().post("/join", login).text_at("error") == "bad_name"
  })
}
