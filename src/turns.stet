// Changes take turns. Transactions run at read committed, so each takes one of these locks before
// it reads what it will change, and has it until it ends. Postgres gives them out in the order that
// they're asked for, to all copies of the server. So no change conflicts or deadlocks with another.
import server/db { Tx }
import server/http

pub fn is_change(request: http.Request) -> Bool {
  request.method != "GET" and request.method != "HEAD"
}

// For a change to a site, or to its traps, checks or treatments. No threshold changes meanwhile.
pub fn take_site(edit tx: Tx, site_id: Int) {
  share_lock(edit tx, "/sites")
  take_lock(edit tx, "/sites/{site_id}")
}

// For a new threshold, which may reach any site.
pub fn take_every_site(edit tx: Tx) { take_lock(edit tx, "/sites") }

// For a change to any account's token.
pub fn take_tokens(edit tx: Tx) { take_lock(edit tx, "/tokens") }

// A lock's name has the schema in it, since another installation may share the database.
fn take_lock(edit tx: Tx, name: Str) {
  _ = tx.one<Text>(
    "select pg_advisory_xact_lock(hashtextextended(current_schema() || {name}, 0))::text"
  )
}

fn share_lock(edit tx: Tx, name: Str) {
  _ = tx.one<Text>(
    "select pg_advisory_xact_lock_shared(hashtextextended(current_schema() || {name}, 0))::text"
  )
}
