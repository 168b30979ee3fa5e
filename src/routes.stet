// The type of a route's text, as in "GET /sales", for both reads.stet and turns.stet.
import type_parts
import server/http { Input }
import server/verbs { Caller }

// A method and a path, which is checked against the handler as the library's routes are.
pub type Route<V, W: Caller<Text>, A> { pub readonly planned: read http.Planned<V, W.By> }

pub Route<V: http.Verb, W: Caller<Text>, A: record of Input> is FromLiteral<()> {
  fn plan(pieces: [Str], _known: [type_parts.Nothing?]) -> http.Planned<V, W.By>
      fails type_parts.Refused {
    http.plan<V, Text, W.By>(pieces[0], W.checks, http.taken_by<A>, role: W.role)
  }

  fn fill(plan: http.Planned<V, W.By>, .._holes: ()) -> Route<V, W, A> { Route { planned: plan } }
}
