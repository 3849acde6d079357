// Whatever crashes or is lost, a change is saved whole or not at all, and a retry saves it once.
import keys
import server/scenarios { Reply }
import server/test_db
import ./helpers {
  check_body, flies, manager, moths, needs_treatment, new_site, new_species, new_trap,
  nights_and_catch, standing, stored_trap, test_keys, trap_body, treat, treatment_body,
  with_june_catches, with_june_trap, with_server,
}

with scenarios, Keys, keys.KeyChecks = test_keys()

test "whatever fails, a check and its flag are saved together, and a retry saves them once" {
  set_time_limit(5m)
  with_server(() => {
    (moth, north) = (new_species("Moth", "1"), new_site("North"))
    (path, body) = ("{new_trap(north, "A").path()}/checks", check_body("2027-02-02", [(moth, 5)]))
    client = manager().with_header("idempotency-key", "k")

    reply = simulate(() => client.post(path, body))
    saved = manager().get("/checks").int_at("items.size")
    expect standing(north) == (saved, saved == 1)
    if reply.end is :status(201) { expect saved == 1 }

    expect client.post(path, body).status() == 201
    expect manager().get("/checks").int_at("items.size") == 1 and standing(north) == (1, true)
  })
}

test "whatever fails, a withdrawal, the next check's nights and the flag are saved together" {
  set_time_limit(5m)
  with_june_trap(trap => {
    _ = [trap.check("2026-06-07", [(moths, 0)]), trap.check("2026-06-09", [(moths, 6)])]
    (client, path) = (manager().with_header("idempotency-key", "k"), "{trap.path()}/checks/1")

    reply = simulate(() => client.delete(path))

    // This is one statement, since a request whose client has gone may commit between two.
    stored = test_db.rows("""
      select (select count(*) from trap_check), (select nights from trap_check where id = 2),
        traps_over, is_flagged
      from site
      """)
    is_kept = stored[0][0] == "2"
    expect stored[0] == if is_kept { ["2", "2", "1", "t"] } else { ["1", "8", "0", "f"] }
    if reply.end is :status(200) { expect not is_kept }

    expect client.delete(path).json_at("is_site_flagged") == "false"
    expect nights_and_catch("2026-06-09") == (8, "0.750") and standing(1) == (0, false)
  })
}

test "whatever fails, a correction, the first check's nights and the flags are saved together" {
  set_time_limit(5m)
  with_june_trap(trap => {
    _ = trap.check("2026-06-05", [(moths, 8)])
    (client, body) = (manager().with_header("idempotency-key", "k"), trap_body("B", "2026-06-03"))
    before: List<Text?> = ["Row 5", "2026-06-01", "4", "f", "f"]
    after: List<Text?> = ["B", "2026-06-03", "2", "t", "t"]

    reply = simulate(() => client.patch(trap.path(), body))
    stored = stored_trap()
    expect stored == after or (stored == before and reply.end is not :status(200))

    expect client.patch(trap.path(), body).status() == 200 and stored_trap() == after
  })
}

test "whatever fails, a treatment or its withdrawal is saved with what it changes, and only once" {
  set_time_limit(5m)
  is_withdrawal = each(false, true)
  with_june_catches((_, _) => {
    if is_withdrawal { _ = treat(1, "2026-06-06", [moths, flies], 14) }
    treated: List<Text?> = ["1", "2", "0", "f"]
    unanswered: List<Text?> = ["0", "0", "2", "t"]
    (before, after) = if is_withdrawal { (treated, unanswered) } else { (unanswered, treated) }

    reply = simulate(() => change_treatment(is_withdrawal))
    stored = stored_treatments()
    expect stored == after or (stored == before and reply.end is not :status(200 | 201))

    expect needs_treatment(change_treatment(is_withdrawal)) == is_withdrawal
    expect stored_treatments() == after
  })
}

// Each call is a retry of the first.
fn change_treatment(is_withdrawal: Bool) -> Reply {
  client = manager().with_header("idempotency-key", "k")
  if is_withdrawal { return client.delete("/sites/1/treatments/1") }
  client.post("/sites/1/treatments", treatment_body("2026-06-06", [moths, flies], 14))
}

// This is one statement, since a request whose client has gone may commit between two.
fn stored_treatments() -> List<Text?> {
  test_db.rows("""
    select (select count(*) from treatment), (select count(*) from treated_species),
      traps_untreated, needs_treatment
    from site
    """)[0]
}
