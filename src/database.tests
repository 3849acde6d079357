// The database refuses to break a rule, even for a statement that no route would send.
import keys
import sql
import server/db { Db }
import server/scenarios
import server/test_db
import ./helpers { new_site, new_species, new_trap, test_keys, with_server }

with scenarios, Keys, keys.KeyChecks = test_keys()

// One trap, set on February 1 and checked on the 11th, at a site whose trigger level is 1. It
// caught 1 moth a night, and the threshold is 2.
fn with_one_check(scene: fn()) {
  with_server(() => {
    moth = new_species("Moth", "2")
    expect new_trap(new_site("North"), "A").check("2027-02-11", [(moth, 10)]).status() == 201
    scene()
  })
}

fn commits(statements: [sql.Statement]) -> Bool {
  with db.Pool = db.new_pool(), Db = test_db.of_scene() {
    db.transaction(tx => {
      for statement in statements { tx.execute(statement) }
    }) catch _ {
      return false
    }
  }

  true
}

fn insert_check(day: Int, nights: Int) -> sql.Statement {
  """
    insert into trap_check (id, site_id, trap_id, checked_on, nights, lure_replaced, recorded_by)
    values (100, 1, 1, make_date(2027, 2, {day}::int), {nights}, false, 1)
    """
}

test "a check can't be saved on a date that has one, or with the wrong nights" {
  with_one_check(() => {
    expect not commits([insert_check(11, 10)])
    expect not commits([insert_check(1, 0), "update trap_check set nights = 10 where id = 1"])
    expect not commits([insert_check(14, 13)])
    expect not commits(["update trap_check set nights = 9"])

    // A late one has to shorten the next.
    expect not commits([insert_check(3, 2)])
    expect commits([insert_check(3, 2), "update trap_check set nights = 8 where id = 1"])
  })
}

test "a check can't be saved without the flag that it changes, nor a flag without its cause" {
  with_one_check(() => {
    count: sql.Statement = "insert into species_count values (100, 1, 3)"
    trap: sql.Statement = "update trap set is_over_threshold = true"
    site: sql.Statement = "update site set traps_over = 1, is_flagged = true"
    expect not commits([insert_check(12, 1), count])
    expect not commits([insert_check(12, 1), count, trap])
    expect not commits([insert_check(12, 1), count, trap, "update site set traps_over = 1"])
    expect not commits([site])
    expect not commits([trap, site])
    expect not commits(["update species set threshold = 0.5"])
    expect commits([insert_check(12, 1), count, trap, site])
  })
}
