// A write mustn't go ahead while a part of its request goes unread, since that part may have been
// meant to narrow it.
import error
import json { Json }
import server/http

// The library only judges a body that a handler reads, so a write that needs none takes this.
pub data NoBody {}

data EmptyObject is Json {}

pub NoBody is http.Input {
  source = :body
  fn read(request: http.Request, _name: Str) -> NoBody {
    body = request.any_sent().body()
    if body.is_empty() { return NoBody {} }
    _ = json.decode_strict<EmptyObject>(body) catch _ {
      fail error.bad_request("This route takes no body.", code: "unexpected_body")
    }

    NoBody {}
  }
}

// No write takes a query. A stranger gets 401 first, as they do for a wrong body.
pub fn refuse_query(edit arrived: http.Arrived<Text>) {
  query = arrived.request().target().cut('?').1 else return
  if query.is_empty() { return }
  arrived.require_caller()
  fail error.bad_request("A write takes no query parameters.", code: "unexpected_query")
}
