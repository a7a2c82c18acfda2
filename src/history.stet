// Keeps each flue's stored standing in step with its history. Whatever adds to a history, or
// changes a qualification, has to call one of the updates here in the same transaction, or the
// database refuses to commit it.
import error
import sql { Row }
import server/db { Tx }
import server/row
import ./access
import ./clearance { Qualification, Standing, Work }

// Call this before adding to a flue's history, so that its entries get their ids in the order in
// which they're committed. It fails with 404 if there's no such flue.
pub fn lock_flue(edit tx: Tx, flue_id: Int) {
  _ = error.found(
    tx.one<Int>("select id from {access.all_flues()} where id = {flue_id} for update")
  )
}

// Keeps work on these flues waiting until the transaction ends. It returns those that exist.
pub fn lock_flues(edit tx: Tx, flue_ids: [Int]) -> List<Int> {
  tx.all<Int>("""
    select id from {access.all_flues()} where id = any({flue_ids}) order by id for update
    """)
}

pub fn last_inspected_at(edit tx: Tx, flue_ids: [Int]) -> Moment? {
  tx.one<Moment>("""
    select inspected_at from {access.all_inspections()} where flue_id = any({flue_ids})
    order by inspected_at desc limit 1
    """)
}

pub fn current_standing(flue_id: Int) -> Standing {
  row.required(db.one<Standing>("select standing from {access.all_flues()} where id = {flue_id}"))
}

pub fn update_standing(edit tx: Tx, flue_id: Int) -> Standing {
  standing = standings_of(edit tx, [flue_id])[0]
  tx.must_change("update {access.all_flues()} set standing = {standing} where id = {flue_id}")
  standing
}

// Updates each flue whose standing could depend on these qualifications.
pub fn update_standings_under(edit tx: Tx, qualification_ids: [Int]) {
  flue_ids = tx.all<Int>("""
    select distinct flue_id from {access.all_inspections()}
    where finding = 'dangerous' and flue_id in (
      select pass.flue_id from {access.all_inspections()} pass
      where pass.finding = 'passed' and exists (
        select 1 from {access.all_qualifications()} held
        where held.id = any({qualification_ids}) and held.sweep_id = pass.sweep_id
          and pass.day between held.first_day and held.last_day))
    order by flue_id
    """)

  var by_standing = Map<Standing, List<Int>>()
  for at, standing in standings_of(edit tx, flue_ids) {
    by_standing.get_or_insert(standing, []).push(flue_ids[at])
  }

  for standing, ids in by_standing {
    tx.execute("""
      update {access.all_flues()} set standing = {standing}
      where id = any({ids}) and standing <> {standing}
      """)
  }
}

data WorkOnFlue is Row { flue_id: Int, work: Work }

// Works out each flue's standing, in the order given. They're all read at once, since a transaction
// that made a trip to the database for each would be slow enough to lose to every other write.
fn standings_of(edit tx: Tx, flue_ids: [Int]) -> List<Standing> {
  entries = tx.all<WorkOnFlue>("""
    select id, flue_id, finding as kind, sweep_id as worker_id, inspected_at as done_at, day
    from {access.all_inspections()} where flue_id = any({flue_ids})
    union all
    select id, flue_id, 'repair', repairer_id, repaired_at, day
    from {access.all_repairs()} where flue_id = any({flue_ids})
    order by id
    """)
  qualifications = tx.all<Qualification>("""
    select * from {access.all_qualifications()} where sweep_id in (
      select sweep_id from {access.all_inspections()} where flue_id = any({flue_ids}))
    """)

  var histories = Map<Int, List<Work>>()
  for entry in entries { histories.get_or_insert(entry.flue_id, []).push(entry.work) }
  flue_ids.map(id => clearance.standing(histories.get(id) else [], qualifications))
}
