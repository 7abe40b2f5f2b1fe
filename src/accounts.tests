import keys
import server/scenarios { anonymous }
import ./helpers { admin, server_keys, sign_up, with_server }

with scenarios
with Keys, keys.KeyChecks = server_keys()

test "only an admin adds accounts and hands out tokens" {
  with_server(() => {
    client = sign_up("ann", each("customer", "operator"))
    expect client.post("/accounts", `{"name":"bo","role":"admin"}`).status() == 403
    expect client.post("/accounts/1/token", "").status() == 403
    expect anonymous().post("/accounts/1/token", "").status() == 401
  })
}

test "a new token ends the last one" {
  with_server(() => {
    ann = sign_up("ann", "admin")
    expect ann.post("/accounts/2/token", "").status() == 201
    expect ann.post("/accounts/2/token", "").status() == 401
    expect admin().post("/accounts/3/token", "").status() == 404
  })
}
