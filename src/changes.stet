// Adds a route that saves. It's like the library's `router.change`, but it remembers an
// idempotency key for good. Otherwise a late retry could log an old repair as new, or give back a
// qualification that has been withdrawn.
import error
import json
import type_parts
import server/db { Recorded, Tx }
import server/http { Call, Input, Planned, SignedIn, Staff, Writes }
import server/marks
import server/repeats
import server/row_ids { Searchable }
import server/verbs { Caller, Outcome }
import ./access { Admin, Repairer, Sweep }
import ./appliances { ApplianceView }
import ./history

// W is the handler's first parameter, and `..A` stands for those that are read from the request.
pub fn add<W: Writer<Text>, A: record of Input, R: Searchable + Outcome of Recorded>(
  edit router: http.Router<Text>,
  route: Route<W, A>,
  handler: pure fn(W, edit Tx, ..A) -> R fails error.Error allowing marks.InTx,
) {
  from handler

  router.writes(route.planned, call => {
    run_once<W, A, R>(call, (caller, tx) => handler(caller, edit tx, ..call.inputs<A>()))
  })
}

// Like `add`, but the handler is also told when the request was received. It can't go by the clock,
// since its transaction may wait for others, and may be run again.
pub fn add_dated<W: Writer<Text>, A: record of Input, R: Searchable + Outcome of Recorded>(
  edit router: http.Router<Text>,
  route: Route<W, A>,
  handler: pure fn(W, edit Tx, Moment, ..A) -> R fails error.Error allowing marks.InTx,
) {
  from handler

  router.writes(route.planned, call => {
    received = Clock.now()
    run_once<W, A, R>(call, (caller, tx) => handler(caller, edit tx, received, ..call.inputs<A>()))
  })
}

// Like `add_dated`, for work on the flue that's the path's `:id`. Its reply has the flue's
// `standing`, which a retry is given afresh.
pub fn add_work<W: Writer<Text>, A: record of Input, R: Searchable + Outcome of Recorded>(
  edit router: http.Router<Text>,
  route: Route<W, A>,
  handler: pure fn(W, edit Tx, Moment, ..A) -> R fails error.Error allowing marks.InTx,
) {
  from handler

  router.writes(route.planned, call => {
    received = Clock.now()
    response = run_once<W, A, R>(call, (caller, tx) => {
      handler(caller, edit tx, received, ..call.inputs<A>())
    })

    if not response.is_repeat or response.status >= 300 { return response }
    with_current_standing(response, call.inputs<InPath>().id)
  })
}

data InPath { id: Int }

// The kept reply is edited as JSON, since an earlier build may have written it.
fn with_current_standing(kept: http.Response, flue_id: Int) -> http.Response {
  var reply = json.decode<json.Tree>(kept.bytes() else panic("a kept reply has its body"))
  standing = history.current_standing(flue_id)
  if not reply.put("standing", :text(standing.name)) { panic("a reply to work is an object") }
  http.json(kept.status, reply.json()).as_repeat()
}

// Like `add`, for a change to the appliance that's the path's `:id`. A retry is shown the appliance
// as it is now, since it may have been suspended in between.
pub fn add_to_appliance<A: record of Input>(
  edit router: http.Router<Text>,
  route: Route<Admin, A>,
  handler: pure fn(Admin, edit Tx, ..A) -> ApplianceView fails error.Error allowing marks.InTx,
) {
  from handler

  router.writes(route.planned, call => {
    response = run_once<Admin, A, ApplianceView>(call, (admin, tx) => {
      handler(admin, edit tx, ..call.inputs<A>())
    })

    if not response.is_repeat or response.status >= 300 { return response }
    (viewer, id) = (access.admin_as_viewer(call.by), call.inputs<InPath>().id)
    current = db.snapshot(tx => appliances.show_appliance(viewer, edit tx, id))
    http.json(response.status, json.encode(current)).as_repeat()
  })
}

fn run_once<W: Writer<Text>, A: record of Input, R: Searchable + Outcome of Recorded>(
  call: Call<W.By>,
  change: marks.ChangeBy<W, Tx, R>,
) -> http.Response {
  verbs.change_once<http.Router<Text>, W, A, R, error.Error>(
    call,
    key_of<W>(call),
    :optional,
    change,
  )
}

// A retry has the same caller, path and body. `key_sent` refuses a header that's malformed.
fn key_of<W: Writer<Text>>(call: Call<W.By>) -> repeats.Key? {
  _ = try repeats.key_sent(call)
  text = try call.request.header("idempotency-key")
  repeats.key(
    call.request,
    W.account_id(call.by),
    text,
    compared: call.sent().body(),
    lifetime: forever,
  )
}

// ## What a route is made of

// A kind of caller that may save. Each account has its own keys.
pub trait Writer<C>: Caller<C> { account_id(by: Self.By) -> C }

pub Sweep is Writer<Text> {
  fn account_id(by: SignedIn<Text>) -> Text { by.id }
}

pub Repairer is Writer<Text> {
  fn account_id(by: SignedIn<Text>) -> Text { by.id }
}

pub Staff<C: Copy + Owned> is Writer<C> {
  fn account_id(by: Staff<C>) -> C { by.id }
}

// A method and a path, as in "POST /flues/:id/repairs", which is checked against its handler.
pub type Route<W: Caller<Text>, A> { planned: read Planned<Writes, W.By> }

pub Route<W: Caller<Text>, A: record of Input> is FromLiteral<()> {
  fn plan(pieces: [Str], _known: [type_parts.Nothing?]) -> Planned<Writes, W.By>
      fails type_parts.Refused {
    http.plan<Writes, Text, W.By>(pieces[0], W.checks, http.taken_by<A>, role: W.role)
  }

  fn fill(plan: Planned<Writes, W.By>, .._holes: ()) -> Route<W, A> { Route { planned: plan } }
}
