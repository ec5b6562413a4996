// A route ignores its body unless its handler has a parameter for it. So a write that needs none
// takes a `NoBody`, or it could do something other than what its caller asked for.
import error
import server/http

pub data NoBody {}

pub NoBody is http.Input {
  source = :body
  fn read(request: http.Request, _name: Str) -> NoBody {
    sent = request.any_sent().body()
    error.check(is_nothing(sent), "The body has to be empty, or \{}.", code: "unexpected_body")
    NoBody {}
  }
}

// JSON may have these around either brace.
const blank = ascii_set(" \t\r\n")

fn is_nothing(body: [u8]) -> Bool {
  body.is_empty() or body.filter(byte => not blank.has(byte)) == "\{}".bytes
}
