// Administrators record which sweeps are qualified to reinspect, and on which days.
import error
import format { Flat }
import json { Json }
import sql { Row }
import time { Date }
import server/db { Page, Tx }
import server/http { Created }
import server/row
import server/verbs { Verbs }
import ./access { Admin, Worker }
import ./accounts
import ./clearance
import ./fields { Paging }
import ./history
import ./writes

pub fn add_routes(edit router: http.Router<Text>) {
  router.read("GET /qualifications", list_qualifications)
  writes.add(edit router, "POST /qualifications", add_qualification)
  writes.add(edit router, "POST /qualifications/:id/withdrawal", withdraw)
}

data Qualification is Row {
  id: Int,
  sweep_id: Int,
  first_day: Date,
  last_day: Date,
  withdrawn_from: Date?,
}

Qualification is Json { writes_null = true }

fn Qualification.terms(self) -> clearance.Qualification {
  Qualification { sweep_id, first_day, last_day, withdrawn_from, .. } = self
  clearance.Qualification { sweep_id, first_day, last_day, withdrawn_from }
}

data Filter is http.Query { sweep_id: Int? = none }

fn list_qualifications(worker: Worker, filter: Filter, paging: Paging) -> Page<Qualification> {
  var rows = access.qualifications(worker)
  if filter.sweep_id is some(sweep_id) { rows = rows.where("sweep_id = {sweep_id}") }
  db.page<Qualification>(rows, "id", paging.page())
}

data NewQualification is Json { sweep_id: Int, first_day: Date, last_day: Date }

fn add_qualification(admin: Admin, edit tx: Tx, new: NewQualification) -> Created<Qualification> {
  if new.last_day < new.first_day { fail error.bad_request("last_day is before first_day") }
  accounts.check_role(admin, edit tx, "sweep_id", new.sweep_id, :sweep)
  added = row.required(tx.execute_one<Qualification>("""
    insert into {access.qualifications_to_administer(admin)} (sweep_id, first_day, last_day)
    values ({new.sweep_id}, {new.first_day}, {new.last_day})
    returning *
    """))
  history.update_standings_under(edit tx, [added.id])
  Created(added)
}

// With `all`, each of the sweep's qualifications is withdrawn as if it had been named.
data Withdrawal is Json { from: Date, all: Bool = false }

// `others` are the sweep's other qualifications that still count on some day from `from` on.
data Withdrawn is Json { qualification: Flat<Qualification>, others: List<Int> }

// Of several withdrawals the earliest day stands, so that withdrawing never qualifies anyone.
fn withdraw(admin: Admin, edit tx: Tx, id: Int, withdrawal: Withdrawal) -> Withdrawn {
  Withdrawal { from, all } = withdrawal
  qualifications = access.qualifications_to_administer(admin)
  sweep_id = error.found(tx.one<Int>("select sweep_id from {qualifications} where id = {id}"))
  withdrawn_ids = tx.execute_all<Int>("""
    update {qualifications} set withdrawn_from = least(withdrawn_from, {from})
    where sweep_id = {sweep_id} and (id = {id} or {all})
    returning id
    """)
  history.update_standings_under(edit tx, withdrawn_ids)

  held =
    tx.all<Qualification>("select * from {qualifications} where sweep_id = {sweep_id} order by id")
  named = held.first_where(each => each.id == id) else panic("it was found in this transaction")
  others = held.filter(other => other.id != id and other.terms().counts_on_or_after(from))
  Withdrawn { qualification: Flat(named), others: others.map(other => other.id) }
}
