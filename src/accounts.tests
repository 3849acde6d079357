import keys
import tasks
import server/scenarios { Reply, TestClient, anonymous, fill_in_path, served_routes, wait }
import ./helpers {
  TestAccount, assign_to, hold, manager, new_account, new_site, new_trap, refusal, test_keys,
  with_server, with_token, with_two_species,
}

with scenarios, Keys, keys.KeyChecks = test_keys()

test "only managers hand out tokens, and a new token ends the last one" {
  with_server(() => {
    ann = new_account("ann")
    expect anonymous().post("/accounts/{ann.id}/token", "").status() == 401
    expect ann.client.post("/accounts/{ann.id}/token", "").status() == 403
    expect manager().post("/accounts/{ann.id}/token", "").status() == 201
    expect ann.client.post("/accounts/{ann.id}/token", "").status() == 401
  })
}

test "only managers list the accounts" {
  with_server(() => {
    ann = new_account("ann")
    expect ann.client.get("/accounts").status() == 403
    expect manager().get("/accounts").json_at("items.1")
      == `{"id":2,"name":"ann","role":"technician"}`
  })
}

// ## Tokens that have ended

test "the admin can't be given a token that would outlast ADMIN_TOKEN" {
  with_server(() => {
    reply = new_account("cy", "manager").client.post("/accounts/1/token", "")
    expect refusal(reply) == (409, "token_is_a_setting")
    expect manager().get("/accounts").status() == 200
  })
}

// Account 1 is the admin's, 2 is another manager's, and 3 is a technician's.
type AccountId = Int where 1 <= it <= 3
data Replacement { sender: AccountId, of: AccountId }

test "only the newest of the tokens that an account has been given signs in" (
  replacements: [Replacement; 6],
) {
  with_server(() => {
    var given: List<List<TestClient>> = [
      [manager()],
      [new_account("cy", "manager").client],
      [new_account("ann").client],
    ]
    for replacement in replacements {
      sender = given[replacement.sender - 1].last() else panic("each account began with a token")
      reply = sender.post("/accounts/{replacement.of}/token", "")
      status = if replacement.sender == 3 { 403 } else if replacement.of == 1 { 409 } else { 201 }
      expect reply.status() == status
      if status == 201 {
        given[replacement.of - 1].push(with_token("new", reply.text_at("token")))
      }
    }

    for clients in given {
      for i, client in clients {
        expect client.get("/sites").status() == if i == clients.size - 1 { 200 } else { 401 }
      }
    }
  })
}

// The request signs in with its headers, but its token is replaced before its body has arrived.
// With a body that took a few seconds more, the library would sign it in again.
fn send_while_replaced(sender: TestAccount, send: fn(TestClient) -> Reply) -> Reply {
  replies = tasks.map_index(2, i => {
    if i == 0 { return send(sender.client.with_slow_body(2s)) }
    wait(1s)
    manager().post("/accounts/{sender.id}/token", "")
  })

  expect replies[1].status() == 201
  replies[0]
}

test "a manager whose token is replaced can't get another with a request that they began earlier" {
  with_server(() => {
    cy = new_account("cy", "manager")
    reply = send_while_replaced(cy, client => client.post("/accounts/{cy.id}/token", `{}`))
    expect reply.status() == 401
  })
}

test "whichever comes first, a manager who races their token's replacement is shut out" {
  with_server(() => {
    cy = new_account("cy", "manager")
    senders = [manager(), cy.client]
    replies = simulate(
      only: [],
      () => tasks.map_index(2, i => senders[i].post("/accounts/{cy.id}/token", "")),
    )

    expect with_token("new", replies[0].text_at("token")).get("/accounts").status() == 200
    if replies[1].status() != 401 {
      expect with_token("cy", replies[1].text_at("token")).get("/accounts").status() == 401
    }
  })
}

test "when two managers replace each other's tokens at once, only one does" {
  with_server(() => {
    both = [new_account("cy", "manager"), new_account("di", "manager")]
    statuses = simulate(only: [], () => tasks.map_index(2, i => {
      both[i].client.post("/accounts/{both[1 - i].id}/token", "").status()
    }))

    expect statuses.sorted() == [201, 401]
  })
}

test "a manager can't undo their token's replacement with a request that's waiting behind it" {
  with_server(() => {
    cy = new_account("cy", "manager")
    senders = [manager(), cy.client]
    statuses = tasks.map_index(3, i => {
      if i == 2 {
        hold("select from account where id = {cy.id} for no key update", 5s)
        return 0
      }

      wait(1s * (i + 1))
      senders[i].post("/accounts/{cy.id}/token", "").status()
    })

    expect statuses[..2] == [201, 401]
  })
}

// This finds each route by itself, including any that's added later. Each id in a path is 1.
test "no route reads or writes for a token that was replaced while its request was arriving" {
  set_time_limit(5m)
  role = each("manager", "technician")
  with_two_species(() => {
    _ = new_trap(new_site("North"), "A")
    routes = served_routes().filter(((_, pattern)) => pattern != "/healthz")
    expect not routes.is_empty()

    for (method, pattern) in routes {
      sender = new_account("ann", role)
      if role == "technician" { assign_to(sender, 1) }
      path = fill_in_path(pattern, ["1"])[0]
      is_forbidden = sender.client.call(method, path, `{}`).status() == 403
      reply = send_while_replaced(sender, client => client.call(method, path, `{}`))
      expect (method, pattern, reply.status())
        == (method, pattern, if is_forbidden { 403 } else { 401 })
    }
  })
}
