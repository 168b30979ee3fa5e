// Changes take turns by locking the books, which most of them share, then their shipments and then
// their products. A turn can last for minutes. If each change kept a connection while it waited, a
// few would leave none for anyone else. So one that doesn't soon get its locks is rolled back, and
// tries again.
import backoff
import error
import json
import server/db { Tx }
import server/http { Input }
import server/marks
import server/repeats
import server/row_ids
import server/verbs { Caller, Outcome }
import ./routes { Route }

// Most changes run beside any that touch other goods. One that's alone has all of the books, which
// nothing else changes until it's done.
pub type Turn = beside_others | alone

// Like `router.change`, for a handler that changes the books.
pub fn change<W: Caller<Text>, A: record of Input, O: row_ids.Searchable + Outcome of db.Recorded>(
  edit router: http.Router<Text>,
  route: Route<http.Writes, W, A>,
  handler: pure fn(W, edit Tx, ..A) -> O fails error.Error | json.Error allowing marks.InTx,
  turn: Turn = :beside_others,
) {
  from handler

  router.writes(route.planned, call => {
    key = repeats.key_sent(call)
    var pauses = backoff.Backoff.new(max_attempts: Int.max_value(), max_delay: 2s)
    loop {
      return verbs.change_once<http.Router<Text>, W, A, O, json.Error>(
        call,
        key,
        :optional,
        (caller, tx) => {
          tx.execute("set local lock_timeout = '100ms'")
          lock_books(edit tx, turn)
          handler(caller, edit tx, ..call.inputs<A>())
        },
      ) catch error.Error(e) {
        if e.code == lock_not_available and pauses.wait() { continue }
        fail e
      }
    }
  })
}

// The lock's key is two numbers, so that it can't be that of a reference, which is one.
fn lock_books(edit tx: Tx, turn: Turn) {
  match turn {
    :beside_others => tx.execute(
      "select pg_advisory_xact_lock_shared(hashtext(current_schema()), hashtext('books'))"
    )
    :alone => {
      if may_hold_others_up(Clock.now()) { tx.execute("set local lock_timeout = '2s'") }
      tx.execute("select pg_advisory_xact_lock(hashtext(current_schema()), hashtext('books'))")
      keep_turn(edit tx)
    }
  }
}

// New changes queue behind one that's waiting to be alone. If it never waited long, a stream of
// bills would keep it out, and if it always did, one long bill would stop every sale. This goes by
// the clock, so that any number of them hold the others up for the same few seconds.
fn may_hold_others_up(now: Moment) -> Bool { now.seconds() % 10 < 2 }

const lock_not_available: Str = "55P03"

// Once a change has its turn, it isn't thrown away for one of Postgres's own short waits.
pub fn keep_turn(edit tx: Tx) { tx.execute("set local lock_timeout = default") }
