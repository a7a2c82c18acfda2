// Routes that write, and what their retries are told. They're like the library's `router.change`,
// but they remember an idempotency key for good. Otherwise a late retry could log an old repair as
// new, or give back a qualification that has been withdrawn.
import error
import json
import type_parts
import server/db { Recorded, Tx }
import server/http { Call, Input, Planned, SignedIn, Staff, Writes }
import server/marks
import server/repeats
import server/row_ids { Searchable }
import server/verbs { Caller, Outcome }
import ./access { Repairer, Sweep }

// W is the handler's first parameter, and `..A` stands for those that are read from the request.
// A retry of a write that succeeded is sent what `refresh` makes of the first reply.
pub fn add<W: Writer<Text>, A: record of Input, R: Searchable + Outcome of Recorded>(
  edit router: http.Router<Text>,
  route: Route<W, A>,
  handler: pure fn(W, edit Tx, ..A) -> R fails error.Error allowing marks.InTx,
  refresh: Refresh<W.By> = unchanged,
) {
  from handler, refresh

  router.writes(route.planned, call => {
    answer<W, A, R>(call, refresh, (caller, tx) => handler(caller, edit tx, ..call.inputs<A>()))
  })
}

// Like `add`, but the handler is also told when the request was received. It can't go by the clock,
// since its transaction may wait for others, and may be run again.
pub fn add_dated<W: Writer<Text>, A: record of Input, R: Searchable + Outcome of Recorded>(
  edit router: http.Router<Text>,
  route: Route<W, A>,
  handler: pure fn(W, edit Tx, Moment, ..A) -> R fails error.Error allowing marks.InTx,
  refresh: Refresh<W.By> = unchanged,
) {
  from handler, refresh

  router.writes(route.planned, call => {
    received = Clock.now()
    answer<W, A, R>(call, refresh, (caller, tx) => {
      handler(caller, edit tx, received, ..call.inputs<A>())
    })
  })
}

// ## Retries

// Brings a retry's reply up to date, for a route whose first reply may since have become untrue.
pub type Refresh<B> =
  concurrent fn(Call<B>, http.Response) -> http.Response fails error.Error | json.Error

pub fn unchanged<B>(_: Call<B>, first: http.Response) -> http.Response { first }

data InPath { id: Int }

pub fn id_in_path<B>(call: Call<B>) -> Int { call.inputs<InPath>().id }

// Makes the change, unless its key has been used before.
fn answer<W: Writer<Text>, A: record of Input, R: Searchable + Outcome of Recorded>(
  call: Call<W.By>,
  refresh: Refresh<W.By>,
  change: marks.ChangeBy<W, Tx, R>,
) -> http.Response {
  key = key_of<W>(call)
  response =
    verbs.change_once<http.Router<Text>, W, A, R, error.Error>(call, key, :optional, change)
  if response.is_repeat and response.status < 300 { refresh(call, response) } else { response }
}

// A retry has the same caller, path and body. `key_sent` refuses a header that's malformed.
fn key_of<W: Writer<Text>>(call: Call<W.By>) -> repeats.Key? {
  _ = try repeats.key_sent(call)
  text = try call.request.header("idempotency-key")
  repeats.key(
    call.request,
    W.account_id(call.by),
    text,
    compared: call.sent().body(),
    lifetime: forever,
  )
}

// ## What a route is made of

// A kind of caller that may save. Each account has its own keys.
pub trait Writer<C>: Caller<C> { account_id(by: Self.By) -> C }

pub Sweep is Writer<Text> {
  fn account_id(by: SignedIn<Text>) -> Text { by.id }
}

pub Repairer is Writer<Text> {
  fn account_id(by: SignedIn<Text>) -> Text { by.id }
}

pub Staff<C: Copy + Owned> is Writer<C> {
  fn account_id(by: Staff<C>) -> C { by.id }
}

// A method and a path, as in "POST /flues/:id/repairs", which is checked against its handler.
pub type Route<W: Caller<Text>, A> { planned: read Planned<Writes, W.By> }

pub Route<W: Caller<Text>, A: record of Input> is FromLiteral<()> {
  fn plan(pieces: [Str], _known: [type_parts.Nothing?]) -> Planned<Writes, W.By>
      fails type_parts.Refused {
    http.plan<Writes, Text, W.By>(pieces[0], W.checks, http.taken_by<A>, role: W.role)
  }

  fn fill(plan: Planned<Writes, W.By>, .._holes: ()) -> Route<W, A> { Route { planned: plan } }
}
