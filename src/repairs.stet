// Repairers log their remedial work on a flue.
import error
import json { Json }
import sql { Row }
import time { Date }
import server/db { Page, Tx }
import server/http { Created }
import server/row
import server/row_ids { Id }
import server/verbs { Verbs }
import ./access { Repairer, Repairs, Worker }
import ./calendar
import ./chimneys { Flue }
import ./clearance { Standing }
import ./fields { Description, Paging }
import ./history
import ./writes

pub fn add_routes(edit router: http.Router<Text>) {
  router.query("GET /flues/:id/repairs", list_repairs)
  writes.add_dated(
    edit router,
    "POST /flues/:id/repairs",
    log_repair,
    refresh: chimneys.with_current_standing,
  )
}

data Repair is Json, Row {
  id: Id<Repairs>,
  flue_id: Int,
  repairer_id: Int,
  description: Text,
  repaired_at: Moment,
  day: Date,
  recorded_at: Moment,
}

fn list_repairs(worker: Worker, edit tx: Tx, id: Int, paging: Paging) -> Page<Repair> {
  _ = error.found(tx.find<Flue>(access.flues(worker), id))
  tx.page<Repair>(access.repairs(worker).where("flue_id = {id}"), "id", paging.page())
}

data NewRepair is Json { description: Description, repaired_at: Moment? = none }
data Logged is Json { repair: Repair, standing: Standing }

// Work that doesn't count toward clearance is logged too. The reply's standing says what's next.
fn log_repair(
  repairer: Repairer,
  edit tx: Tx,
  received: Moment,
  id: Int,
  new: NewRepair,
) -> Created<Logged> {
  history.lock_flue(edit tx, id)
  at = calendar.time_of_work("repaired_at", new.repaired_at, received)
  repair = row.required(tx.execute_one<Repair>("""
    insert into {access.repairs_to_log(repairer)}
      (flue_id, repairer_id, description, repaired_at, day)
    values ({id}, {repairer.id}, {new.description}, {at}, {calendar.day_of(at)})
    returning *
    """))
  Created(Logged { repair, standing: history.update_standing(edit tx, id) })
}
