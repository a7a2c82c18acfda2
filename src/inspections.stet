// Sweeps record what they find in a flue.
import error
import json { Json }
import sql { Row }
import time { Date }
import server/db { Page, Tx }
import server/http { Created }
import server/row
import server/row_ids { Id }
import server/verbs { Verbs }
import ./access { Inspections, Sweep, Worker }
import ./calendar
import ./chimneys { Flue }
import ./clearance { Standing }
import ./fields { Notes, Paging }
import ./history
import ./writes

pub fn add_routes(edit router: http.Router<Text>) {
  router.query("GET /flues/:id/inspections", list_inspections)
  writes.add_dated(
    edit router,
    "POST /flues/:id/inspections",
    record_inspection,
    refresh: chimneys.with_current_standing,
  )
}

// `defective` is a fault that isn't dangerous. It suspends nothing, but it isn't a pass.
type Finding = passed | defective | dangerous
Finding is Json
Finding is Row

data Inspection is Json, Row {
  id: Id<Inspections>,
  flue_id: Int,
  sweep_id: Int,
  finding: Finding,
  notes: Text,
  inspected_at: Moment,
  day: Date,
  recorded_at: Moment,
}

fn list_inspections(worker: Worker, edit tx: Tx, id: Int, paging: Paging) -> Page<Inspection> {
  _ = error.found(tx.find<Flue>(access.flues(worker), id))
  tx.page<Inspection>(access.inspections(worker).where("flue_id = {id}"), "id", paging.page())
}

data NewInspection is Json { finding: Finding, notes: Notes = "", inspected_at: Moment? = none }

fn NewInspection.found_at(self, received: Moment) -> Moment {
  // No fault is turned away for its time, and a pass only if it's dated ahead.
  claim fails == (@finding == :passed and @inspected_at is some(given) and given > received)

  // It keeps any time that has already come, and is otherwise found when it was received.
  claim if succeeds { result == min(@inspected_at else received, received) }

  if @finding != :passed and @inspected_at is some(given) and given > received { return received }
  calendar.time_of_work("inspected_at", @inspected_at, received)
}

data Recorded is Json { inspection: Inspection, standing: Standing }

// Any sweep's finding is recorded. The reply's standing says whether it suspended or cleared the
// flue.
fn record_inspection(
  sweep: Sweep,
  edit tx: Tx,
  received: Moment,
  id: Int,
  new: NewInspection,
) -> Created<Recorded> {
  history.lock_flue(edit tx, id)
  at = new.found_at(received)
  inspection = row.required(tx.execute_one<Inspection>("""
    insert into {access.inspections_to_record(sweep)}
      (flue_id, sweep_id, finding, notes, inspected_at, day)
    values ({id}, {sweep.id}, {new.finding}, {new.notes}, {at}, {calendar.day_of(at)})
    returning *
    """))
  if new.finding == :dangerous {
    history.suspend_those_that_left(edit tx, inspection.id.value, id, at)
  }

  Created(Recorded { inspection, standing: history.update_standing(edit tx, id) })
}
