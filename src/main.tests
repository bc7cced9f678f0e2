// These tests run the real server on a simulated network, disk and clock.
import server/scenarios { TestClient, anonymous, as_user }

fn with_server(scene: fn()) { scenarios.run(main, scene) }

fn sign_up(name: Str) -> TestClient {
  as_user(name).with_login(anonymous().post("/join", "name={name}&password={name}+password", :form))
}

test "a device needs a name and someone who is signed in" with scenarios {
  with_server(() => {
    ann = sign_up("ann")
    expect ann.post("/devices", `{"name":"Pump"}`).status() == 201
    expect ann.post("/devices", `{"name":" "}`).status() == 400
    expect anonymous().post("/devices", `{"name":"Pump"}`).status() == 401
  })
}
