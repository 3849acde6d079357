// The species that are monitored, each with its threshold.
import error
import json { Json }
import sql { Row }
import server/db { Page, Tx }
import server/http { Created }
import server/row_ids { Id }
import server/verbs { Verbs }
import ./access { AllSpecies, Login, Manager, User }
import ./catch_rate { Rate }
import ./lists { KnownKeys, NoFilter, Paging }
import ./names { Name }

pub fn add_routes(edit router: http.Router<Login>) {
  router.query("GET /species", list_species)
  router.with(names.compares_many, group => group.change("POST /species", add_species))
}

pub data Species is Json, Row { id: Id<AllSpecies>, name: Text, threshold: Rate }

fn list_species(_: User, edit tx: Tx, keys: KnownKeys<NoFilter>, paging: Paging) -> Page<Species> {
  tx.page<Species>(access.species(), "id", keys.page(paging))
}

// Fails with 400 if one of these ids is there twice, or else if one isn't a species'. `if_repeated`
// is the message for the first of those.
pub fn refuse_repeated_or_unknown(edit tx: Tx, ids: [Int], if_repeated: error.Sentence) {
  if Set.of(ids).size < ids.size {
    fail error.bad_request(if_repeated, code: "repeated_species")
  }

  known = tx.all<Int>("select id from {access.species()} where id = any({ids})")
  if known.size < ids.size {
    fail error.bad_request("There's no such species.", code: "unknown_species")
  }
}

data NewSpecies is Json { name: Name, threshold: Rate }

fn add_species(manager: Manager, edit tx: Tx, new: NewSpecies) -> Created<Species> {
  key = names.key(new.name)
  older = tx.all<Text>("select name from {access.species()} where has_old_key")
  if older.any(name => names.key(name) == key) { fail name_taken() }

  added = tx.execute_one<Species>("""
    insert into {access.editable_species(manager)} (name, name_key, has_old_key, threshold)
    values ({new.name}, {key}, false, {new.threshold})
    on conflict (name_key) do nothing returning *
    """)
  Created(added else fail name_taken())
}

fn name_taken() -> error.Error {
  error.conflict("A species has that name already.", code: "name_taken")
}
