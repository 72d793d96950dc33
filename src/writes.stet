// The way that every write goes, from its arrival to its commit:
// 1. `access.sign_in` finds its account, as its headers arrive.
// 2. Once its body is in, `refuse_options` turns it away if it has an unknown option.
// 3. `queue.in_turn` gives it a number, and begins its transaction when that's near the front.
// 4. `queue.check_turn` waits for `write_lock`. If a lower number is left, the transaction starts
//    again.
// 5. Its caller's `admit` checks the token again (`access.let_in`), and any hotel in the path.
// 6. The handler runs. Then the write gives up its number and commits, which frees the lock.
import error
import json { Json }
import type_parts
import server/db { Tx }
import server/http { Input, Reply }
import server/marks
import server/verbs { Caller }
import ./access { Identity }
import ./queue

// With a time limit, writes have request slots of their own, so reads can't keep them from the
// queue.
const own_slots = http.Options { time_limit: 30s }

// Adds a route whose handler is one transaction, which begins when it's this write's turn. That's
// counted from when its whole body has arrived.
pub inline fn add<W: Caller<Identity>, A: record of Input, R: Reply>(
  edit router: http.Router<Identity>,
  route: Route<W, A>,
  handler: pure fn(W, edit Tx, ..A) -> R fails error.Error | json.Error allowing marks.InTx,
  options: http.Options = http.Options {},
) {
  from handler

  router.with(own_slots, outer => outer.with(options, inner => inner.writes(route.planned, call => {
    refuse_options(call.sent(), takes_body<A>)
    given = call.inputs<W.Given>()
    queue.in_turn(tx => {
      caller = W.Tx.within(edit tx, same => W.admit(call.verified(), given, edit same))
      handler(caller, edit tx, ..call.inputs<A>()).respond()
    })
  })))
}

const takes_body<A: record of Input>: Bool = {
  var found = false
  for part<F> in A { found = found or F.source is :body }
  found
}

data NoFields is Json {}

// A write that ignored an option, such as `dry_run`, would do what its caller hadn't asked for. A
// body that the handler takes is checked for unknown fields as it's read.
fn refuse_options(sent: http.Sent, has_own_body: Bool) {
  (_, query) = sent.request.target().cut('?')
  error.check((query else "").is_empty(), "A write takes no query parameters.")
  if not has_own_body and not sent.body().is_empty() { _ = sent.json_strict<NoFields>() }
}

// A method and a path, as in "PUT /hotels/:hotel_id". It doesn't compile unless each `:name` is
// read.
pub type Route<W: Caller<Identity>, A> { planned: read http.Planned<http.Writes, W.By> }

pub Route<W: Caller<Identity>, A: record of Input> is FromLiteral<()> {
  fn plan(pieces: [Str], _known: [type_parts.Nothing?]) -> http.Planned<http.Writes, W.By>
      fails type_parts.Refused {
    http.plan<http.Writes, Identity, W.By>(
      pieces[0],
      W.checks,
      http.taken_by<A>,
      http.taken_by<W.Given>,
      W.role,
    )
  }

  fn fill(plan: http.Planned<http.Writes, W.By>, .._holes: ()) -> Route<W, A> {
    Route { planned: plan }
  }
}
