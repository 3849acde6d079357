import server/scenarios { anonymous }
import ./helpers { add_account, manager, test_keys, with_server }

with scenarios, Keys, KeyChecks = test_keys()

test "only managers hand out tokens, and a new token ends the last one" {
  with_server(() => {
    ann = add_account("ann")
    expect anonymous().post("/accounts/{ann.id}/token", "").status() == 401
    expect ann.client.post("/accounts/{ann.id}/token", "").status() == 403
    expect manager().post("/accounts/{ann.id}/token", "").status() == 201
    expect ann.client.post("/accounts/{ann.id}/token", "").status() == 401
  })
}

test "only managers list the accounts" {
  with_server(() => {
    ann = add_account("ann")
    expect ann.client.get("/accounts").status() == 403
    expect manager().get("/accounts").json_at("items.1")
      == `{"id":2,"name":"ann","role":"technician"}`
  })
}
