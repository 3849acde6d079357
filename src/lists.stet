// The library skips a query key that no input has, and a filter with no value. Either would look
// like a filter that everything matched, so a list refuses it instead.
import error
import format
import url
import server/db
import server/http
import server/owned

pub type Paging = owned.Wanted<100>

pub data NoFilter is http.Query {}

// An input that shows that the query has no keys but Filter's and Paging's, and no empty filter.
// Put it before those two, so that an unknown key is named even if one of their values is wrong.
pub check KnownKeys<Filter> {}

const keys_of<T: http.Query>: List<Str> = format.names_of<T, http.InQuery>()

pub KnownKeys<Filter: http.Query> is http.Input {
  source = :query

  fn read(request: http.Request, _name: Str) -> KnownKeys<Filter> {
    (_, query) = request.target().cut('?')
    pairs = url.parse_query(query else "")
    for sent in pairs {
      if not keys_of<Filter>.has(sent.name) and not keys_of<Paging>.has(sent.name) {
        fail error.with_field(
          error.bad_request("isn't a known key", code: "unknown_name"),
          sent.name,
        )
      }
    }

    for sent in pairs {
      if keys_of<Filter>.has(sent.name) and sent.value.is_empty() {
        fail error.with_field(error.bad_request("needs a value"), sent.name)
      }
    }

    KnownKeys {}
  }
}

// package.stet makes this the only way for a list to learn which page is wanted.
pub fn KnownKeys.page(self, paging: Paging) -> db.PageRequest { paging.page() }
