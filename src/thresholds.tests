import keys
import server/scenarios
import ./helpers {
  june_1, manager, moths, new_account, new_site, new_species, new_trap, standing, test_keys, treat,
  untreated, with_june_trap, with_server,
}

with scenarios, Keys, keys.KeyChecks = test_keys()

test "a new threshold applies at once to every site's flag" {
  with_server(() => {
    (moth, fly) = (new_species("Moth", "5"), new_species("Fly", "1"))
    (north, south) = (new_site("North"), new_site("South"))
    _ = new_trap(north, "A").check("2027-02-03", [(moth, 8)])
    _ = new_trap(south, "A").check("2027-02-03", [(moth, 6)])
    _ = new_trap(south, "B").check("2027-02-03", [(moth, 8), (fly, 3)])
    expect standing(north) == (0, false) and standing(south) == (1, true)

    expect new_account("ann").client.patch("/species/{moth}", `{"threshold":0}`).status() == 403
    expect manager().patch("/species/99", `{"threshold":0}`).status() == 404
    expect manager().patch("/species/{moth}", `{"threshold":2.999}`).status() == 200
    expect standing(north) == (1, true) and standing(south) == (2, true)

    // South's second trap is still over for flies.
    expect manager().patch("/species/{moth}", `{"threshold":4}`).status() == 200
    expect standing(north) == (0, false) and standing(south) == (1, true)
  })
}

test "a new threshold takes account of each site's own treatments, and can be sent again or undone" {
  with_june_trap(north => {
    south = new_trap(new_site("South"), "Row 5", june_1)
    for trap in [north, south] { _ = trap.check("2026-06-05", [(moths, 8)]) }
    _ = treat(1, "2026-06-06", [moths], 14)

    for _ in 0..2 {
      expect manager().patch("/species/{moths}", `{"threshold":1.999}`).status() == 200
      expect standing(1) == (1, true) and untreated(1) == (0, false)
      expect standing(2) == (1, true) and untreated(2) == (1, true)
    }

    expect manager().patch("/species/{moths}", `{"threshold":2}`).status() == 200
    for site_id in [1, 2] {
      expect standing(site_id) == (0, false) and untreated(site_id) == (0, false)
    }
  })
}

test "a new threshold's batches have each site once, and no more traps than the largest site" (
  sizes: List<flags.TriggerLevel>,
) {
  sites = List.filled_by(sizes.size, i => TrapsOfSite { site_id: i, trap_ids: [], size: sizes[i] })
  expect batches(sites).flat_map(batch => batch) == sites
  for batch in batches(sites) { expect 1 <= batch.sum(site => site.size) <= flags.max_traps }
}
