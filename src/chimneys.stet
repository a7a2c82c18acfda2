// The register of chimneys, and of the flues in each.
import error
import json { Json }
import sql { Row }
import server/db { Page, Tx }
import server/http { Call, Created, SignedIn }
import server/row_ids { Id }
import server/verbs { Verbs }
import ./access { Admin, Chimneys, Flues, Worker }
import ./clearance { Standing }
import ./fields { Name, Paging }
import ./history
import ./writes

pub fn add_routes(edit router: http.Router<Text>) {
  router.read("GET /chimneys", list_chimneys)
  writes.add(edit router, "POST /chimneys", add_chimney)
  writes.add(edit router, "POST /chimneys/:id/flues", add_flue)
  router.read("GET /flues", list_flues)
  router.query("GET /flues/:id", show_flue)
}

data Chimney is Json, Row { id: Id<Chimneys>, address: Text, label: Text }

fn list_chimneys(worker: Worker, paging: Paging) -> Page<Chimney> {
  db.page<Chimney>(access.chimneys(worker), "id", paging.page())
}

data NewChimney is Json { address: Name, label: Name }

fn add_chimney(admin: Admin, edit tx: Tx, new: NewChimney) -> Created<Chimney> {
  added = tx.execute_one<Chimney>("""
    insert into {access.chimneys_to_administer(admin)} (address, label)
    values ({new.address}, {new.label})
    on conflict (address, label) do nothing returning *
    """)
  Created(added else fail error.conflict("that address has such a chimney", code: "label_taken"))
}

pub data Flue is Json, Row { id: Id<Flues>, chimney_id: Int, label: Text, standing: Standing }
data NewFlue is Json { label: Name }

fn add_flue(admin: Admin, edit tx: Tx, id: Int, new: NewFlue) -> Created<Flue> {
  _ = error.found(tx.find<Chimney>(access.chimneys_to_administer(admin), id))
  added = tx.execute_one<Flue>("""
    insert into {access.flues_to_administer(admin)} (chimney_id, label) values ({id}, {new.label})
    on conflict (chimney_id, label) do nothing returning *
    """)
  Created(added else fail error.conflict("that chimney has such a flue", code: "label_taken"))
}

data FlueFilter is http.Query { chimney_id: Int? = none, standing: Standing? = none }

fn list_flues(worker: Worker, filter: FlueFilter, paging: Paging) -> Page<Flue> {
  var rows = access.flues(worker)
  if filter.chimney_id is some(chimney_id) { rows = rows.where("chimney_id = {chimney_id}") }
  if filter.standing is some(standing) { rows = rows.where("standing = {standing}") }
  db.page<Flue>(rows, "id", paging.page())
}

fn show_flue(worker: Worker, edit tx: Tx, id: Int) -> Flue {
  error.found(tx.find<Flue>(access.flues(worker), id))
}

// Answers the retry of work on a flue with its first record, and the flue's `standing` as it is
// now. The first reply is edited as JSON, since an earlier build may have written it.
pub fn with_current_standing(retry: Call<SignedIn<Text>>, first: http.Response) -> http.Response {
  var reply = json.decode<json.Tree>(first.bytes() else panic("a kept reply has its body"))
  standing = history.current_standing(writes.id_in_path(retry))
  if not reply.put("standing", :text(standing.name)) { panic("a reply to work is an object") }
  http.json(first.status, reply.json()).as_repeat()
}
