// Refuses a query parameter that a route doesn't take, which the library would ignore.
import format
import url
import server/http
import ./refusal { bad_field }

// A handler's input, which allows only the fields of A, B and C. It goes before the other inputs,
// so that a misspelled parameter is reported as unknown and not as missing.
pub type Only<A, B = NoFields, C = NoFields> {}

pub data NoFields is http.Query {}
pub type NoQuery = Only<NoFields>

const fields_of<T: http.Query>: List<Str> = format.names_of<T, http.InQuery>()

pub Only<A: http.Query, B: http.Query, C: http.Query> is http.Input {
  source = :request

  fn read(request: http.Request, _name: Str) -> Only<A, B, C> {
    allowed = fields_of<A> + fields_of<B> + fields_of<C>
    (_, query) = request.target().cut('?')
    for parameter in url.parse_query(query else "") {
      if allowed.has(parameter.name) { continue }
      fail bad_field(parameter.name, "There's no such parameter here.", code: "unknown_parameter")
    }

    Only {}
  }
}
