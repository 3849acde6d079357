// Searching the checks, by site, trap, species and date.
import error
import filters { Filter }
import server/db { Page, Tx }
import server/db_query
import server/http
import server/verbs { Verbs }
import ./access { Login, User }
import ./calendar { SearchDate }
import ./catches { Check, CheckWithCatches }
import ./lists { KnownKeys, Paging }

pub fn add_routes(edit router: http.Router<Login>) { router.query("GET /checks", search_checks) }

// A check has to match all that are given. Both dates are included.
data Search is http.Query {
  site_id: Int? = none,
  trap_id: Int? = none,
  species_id: Int? = none,
  from: SearchDate? = none,
  to: SearchDate? = none,
}

fn Search.filter(self) -> Filter {
  var terms = List<Filter>()
  if @site_id is some(id) { terms.push(filters.compare("site_id", :equal, :int(id))) }
  if @trap_id is some(id) { terms.push(filters.compare("trap_id", :equal, :int(id))) }
  if @from is some(day) {
    terms.push(filters.compare("checked_on", :at_least, :date(day)))
  }

  if @to is some(day) {
    terms.push(filters.compare("checked_on", :at_most, :date(day)))
  }

  if @species_id is some(id) {
    terms.push(
      :exists(filters.Name { text: "counts" }, filters.compare("species_id", :equal, :int(id)))
    )
  }

  :all_of(terms)
}

// The tables need no rules here, since access.stet gives only the rows that the user may see.
fn table_for(user: User, name: Str) -> db_query.Table {
  from constants

  match name {
    "checks" => db_query.table(
      access.visible_checks(user),
      fields: [
        db_query.column("id", :int),
        db_query.column("site_id", :int),
        db_query.column("trap_id", :int),
        db_query.column("checked_on", :date),
        db_query.column("nights", :int),
        db_query.column("lure_replaced", :bool),
        db_query.column("recorded_by", :int),
      ],
      rule: filters.everything(),
      relations: [db_query.relation("counts", "id", "counts", "check_id")],
    )
    "counts" => db_query.table(
      access.visible_counts(user),
      fields: [db_query.column("check_id", :int), db_query.column("species_id", :int)],
      rule: filters.everything(),
      key: ["check_id", "species_id"],
    )
    else => panic("no relation leads to another table")
  }
}

const newest_first: List<filters.Sort> = [
  filters.Sort { path: ["checked_on"], descending: true },
  filters.Sort { path: ["id"], descending: true },
]

fn search_checks(
  user: User,
  edit tx: Tx,
  keys: KnownKeys<Search>,
  search: Search,
  paging: Paging,
) -> Page<CheckWithCatches> {
  claim if succeeds {
    every found in result.items { access.may_see(user, found.check.value.site_id) }
  }

  if search.from is some(first) and search.to is some(last) and last < first {
    fail error.bad_request("The range of dates ends before it begins.")
  }

  query = db_query.build("checks", search.filter(), newest_first, name => table_for(user, name))
  page = query.page_in<Check>(edit tx, keys.page(paging))
  access.confirm_visible(user, edit tx, page.items.map(check => check.site_id))
  Page { items: catches.add_to(edit tx, page.items, access.visible_counts(user)), next: page.next }
}
