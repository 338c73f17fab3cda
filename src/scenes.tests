// Steps that the scenes share.
import server/scenarios { TestClient, anonymous, as_user }

pub const admin_settings: List<Text> = ["ADMIN_NAME=admin", "ADMIN_PASSWORD=admin password"]

pub fn sign_up(name: Str) -> TestClient {
  as_user(name).with_login(anonymous().post("/join", "name={name}&password={name}+password", :form))
}

pub fn log_in(name: Str) -> TestClient {
  as_user(name)
    .with_login(anonymous().post("/login", "name={name}&password={name}+password", :form))
}

// Signs someone up, and has the admin give them a duty.
pub fn hire(name: Str, duty: Str) -> TestClient {
  member = sign_up(name)
  expect log_in("admin").put("/staff/{name}/{duty}", "").status() == 204
  member
}
