// Keeps each flue's stored standing in step with its history. Whatever adds to a history, or
// changes a qualification, has to call one of the updates here in the same transaction, or the
// database refuses to commit it.
import error
import server/db { Tx }
import ./access
import ./clearance { Qualification, Standing, Work }

// Call this before adding to a flue's history, so that its entries get their ids in the order in
// which they're committed. It fails with 404 if there's no such flue.
pub fn lock_flue(edit tx: Tx, flue_id: Int) {
  _ = error.found(
    tx.one<Int>("select id from {access.all_flues()} where id = {flue_id} for update")
  )
}

pub fn update_standing(edit tx: Tx, flue_id: Int) -> Standing {
  history = tx.all<Work>("""
    select id, finding as kind, sweep_id as worker_id, inspected_at as done_at, day
    from {access.all_inspections()} where flue_id = {flue_id}
    union all
    select id, 'repair', repairer_id, repaired_at, day
    from {access.all_repairs()} where flue_id = {flue_id}
    order by id
    """)
  qualifications = tx.all<Qualification>("""
    select * from {access.all_qualifications()}
    where sweep_id in (select sweep_id from {access.all_inspections()} where flue_id = {flue_id})
    """)

  standing = clearance.standing(history, qualifications)
  tx.must_change("update {access.all_flues()} set standing = {standing} where id = {flue_id}")
  standing
}

// Updates each flue whose standing could depend on this qualification.
pub fn update_standings_under(edit tx: Tx, held: Qualification) {
  flue_ids = tx.all<Int>("""
    select distinct flue_id from {access.all_inspections()}
    where finding = 'dangerous' and flue_id in (
      select flue_id from {access.all_inspections()}
      where sweep_id = {held.sweep_id} and finding = 'passed'
        and day between {held.first_day} and {held.last_day})
    order by flue_id
    """)
  for flue_id in flue_ids { _ = update_standing(edit tx, flue_id) }
}
