// The library skips a name in the query string that no input reads, so a mistyped filter would give
// the unfiltered report. A route that's added here refuses it, once its caller has been admitted.
import error
import format
import json
import serving
import url
import server/db { ForAdmit, Tx }
import server/http { Input, Reply }
import server/marks
import server/verbs { Caller }
import ./routes { Route }

// Like `router.read`.
pub fn read<W: Caller<Text>, A: record of Input + Named, R: Reply>(
  edit router: http.Router<Text>,
  route: Route<http.Reads, W, A>,
  handler: exposed fn(
    W,
    ..A,
  ) -> R fails error.Error | json.Error allowing serving.Traceless and marks.InRead,
) {
  from handler

  router.reads(route.planned, call => {
    caller = W.Tx.by_itself(tx => W.admit(call.verified(), call.inputs<W.Given>(), edit tx))
    refuse_unknown_names(call.request, names_in<A>)
    handler(caller, ..call.inputs<A>()).respond()
  })
}

// Like `router.query`.
pub fn query<W: Caller<Text>, A: record of Input + Named, R: Reply>(
  edit router: http.Router<Text>,
  route: Route<http.Reads, W, A>,
  handler: readonly fn(W, edit Tx, ..A) -> R fails error.Error | json.Error allowing serving.Reads,
) {
  from handler

  router.reads(route.planned, call => db.snapshot(tx => {
    caller =
      W.Tx.within(edit tx, same => W.admit(call.verified(), call.inputs<W.Given>(), edit same))
    refuse_unknown_names(call.request, names_in<A>)
    handler(caller, edit tx, ..call.inputs<A>()).respond()
  }))
}

// This gives the same reply as the library does for a body.
fn refuse_unknown_names(request: http.Request, known: [Str]) {
  (_, sent) = request.target().cut('?')
  for param in url.parse_query(sent else return) {
    if not known.has(param.name) {
      refusal = error.bad_request("isn't a known field", code: "unknown_name")
      fail error.with_field(refusal, param.name)
    }
  }
}

// The names that one of a handler's inputs reads from the query string.
pub trait Named { const names: List<Str> }

every http.Query is Named {
  names = format.names_of<Self, http.InQuery>()
}

every other type is Named {
  names = []
}

const names_in<A: record of Input + Named>: List<Str> = {
  var names = List<Str>()
  for _part<F> in A { names.extend(F.names) }
  names
}
