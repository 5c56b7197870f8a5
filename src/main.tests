// These tests run the real server on a simulated network, disk and clock.
import server/access_test { Customer }
import server/request_search
import server/scenarios { TestClient, anonymous, as_user, day, wait }

fn with_server(scenario: fn()) { scenarios.run(main, scenario) }

fn sign_up(name: Str) -> TestClient {
  as_user(name).with_login(anonymous().post("/join", "name={name}&password={name}+password", :form))
}

fn log_in(name: Str) -> TestClient {
  as_user(name)
    .with_login(anonymous().post("/login", "name={name}&password={name}+password", :form))
}

test "anyone who is signed in can start a class" with scenarios {
  with_server(() => {
    ann = sign_up("ann")
    expect ann.post("/classes", `{"name":"Biology"}`).text_at("code").size == 16
    expect ann.post("/classes", `{"name":" "}`).status() == 400
    expect anonymous().post("/classes", `{"name":"Biology"}`).status() == 401
  })
}

test "anyone can read the catalog" with scenarios {
  with_server(() => {
    catalog = anonymous().get("/catalog")
    expect catalog.int_at("species.size") == 8
    expect catalog.text_at("species.2.name") == "water_fleas"
    expect catalog.text_at("species.2.eats") == "green_algae"
    expect catalog.text_at("places.3.name") == "windowsill"
  })
}

test "an old session needs the password to delete the account" with scenarios {
  with_server(() => {
    ann = sign_up("ann")
    wait(day)
    expect ann.delete("/me").status() == 403
    expect ann.call("DELETE", "/me", `{"password":"ann password"}`).status() == 204
  })
}

// A customer is a teacher. The next two tests find each route by themselves.
fn set_up_customer(name: Str) -> Customer {
  (teacher, spare) = (sign_up(name), log_in(name))
  Customer { people: [teacher], leavers: [(spare, spare.new_request("POST", "/logout", ""))] }
}

test "each route keeps classes apart" with scenarios {
  set_time_limit(5m)
  access_test.run(with_server, set_up_customer, [:shared("/catalog")])
}

// This sends thousands of generated requests, and fails if one breaks a rule in state.stet, causes
// a panic or gets a 500.
test "no sequence of requests breaks a rule" (seed: request_search.Seed) with scenarios {
  request_search.run(with_server, seed, set_up_customer)
}
