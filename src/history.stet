// Keeps each flue's stored standing in step with its history. Its part carried.stet does the same
// for the suspensions that appliances carry. Whatever adds to a history, or changes a
// qualification, has to call one of the updates here in the same transaction, or the database
// refuses to commit it.
part carried

import error
import sql { Row }
import time { Date }
import server/db { Tx }
import server/row
import ./access
import ./clearance {
  Qualification, Standing, Work, is_after, is_qualified, later_of, was_qualified,
}
import ./validity { Situation }

// Call this before adding to a flue's history, so that its entries get their ids in the order in
// which they're committed. It fails with 404 if there's no such flue.
pub fn lock_flue(edit tx: Tx, flue_id: Int) {
  _ = error.found(
    tx.one<Int>("select id from {access.all_flues()} where id = {flue_id} for update")
  )
}

// Keeps work on these flues waiting until the transaction ends. It returns those that exist.
pub fn lock_flues(edit tx: Tx, flue_ids: [Int]) -> List<Int> {
  tx.all<Int>("""
    select id from {access.all_flues()} where id = any({flue_ids}) order by id for update
    """)
}

pub fn last_inspected_at(edit tx: Tx, flue_ids: [Int]) -> Moment? {
  tx.one<Moment>("""
    select inspected_at from {access.all_inspections()} where flue_id = any({flue_ids})
    order by inspected_at desc limit 1
    """)
}

fn last_danger_at(edit tx: Tx, flue_id: Int) -> Moment? {
  tx.one<Moment>("""
    select inspected_at from {access.all_inspections()}
    where flue_id = {flue_id} and finding = 'dangerous' order by inspected_at desc limit 1
    """)
}

fn last_inspection_id(edit tx: Tx, flue_id: Int) -> Int? {
  tx.one<Int>("""
    select id from {access.all_inspections()} where flue_id = {flue_id} order by id desc limit 1
    """)
}

pub fn current_standing(flue_id: Int) -> Standing {
  row.required(db.one<Standing>("select standing from {access.all_flues()} where id = {flue_id}"))
}

pub fn update_standing(edit tx: Tx, flue_id: Int) -> Standing {
  records = read_records(edit tx, [flue_id])
  standing = records.standing(flue_id)
  tx.must_change("update {access.all_flues()} set standing = {standing} where id = {flue_id}")
  update_carried(edit tx, [flue_id], records)
  standing
}

// Updates each flue whose standing, or whose appliances' suspensions, could depend on these
// qualifications.
pub fn update_standings_under(edit tx: Tx, qualification_ids: [Int]) {
  flue_ids = tx.all<Int>("""
    select flue_id from (
      select flue_id from {access.all_inspections()} where finding = 'dangerous'
      union select to_flue_id from {access.all_moves()} where carried_from is not null
      union select flue_id from {access.all_appliances()} where late_danger_id is not null) affected
    where flue_id in (
      select pass.flue_id from {access.all_inspections()} pass
      where pass.finding = 'passed' and exists (
        select 1 from {access.all_qualifications()} held
        where held.id = any({qualification_ids}) and held.sweep_id = pass.sweep_id
          and pass.day between held.first_day and held.last_day))
    order by flue_id
    """)

  records = read_records(edit tx, flue_ids)
  var by_standing = Map<Standing, List<Int>>()
  for id in flue_ids { by_standing.get_or_insert(records.standing(id), []).push(id) }

  for standing, ids in by_standing {
    tx.execute("""
      update {access.all_flues()} set standing = {standing}
      where id = any({ids}) and standing <> {standing}
      """)
  }

  update_carried(edit tx, flue_ids, records)
}

data WorkOnFlue is Row { id: Int, flue_id: Int, work: Work }

// Some flues' histories, their entries' ids, and the qualifications of the sweeps who inspected
// them.
data Records {
  histories: Map<Int, List<Work>>,
  entry_ids: Map<Int, List<Int>>,
  qualifications: List<Qualification>,
}

fn Records.history(self, flue_id: Int) -> [Work] { @histories.get(flue_id) else [] }

fn Records.standing(self, flue_id: Int) -> Standing {
  clearance.standing(@history(flue_id), @qualifications)
}

// The flues are all read at once, since a transaction that made a trip to the database for each
// would be slow enough to lose to every other write. Work that's dated after `until` is left out.
fn read_records(edit tx: Tx, flue_ids: [Int], until: Moment? = none) -> Records {
  entries = tx.all<WorkOnFlue>("""
    select id, flue_id, finding as kind, sweep_id as worker_id, inspected_at as done_at, day
    from {access.all_inspections()} where flue_id = any({flue_ids})
    union all
    select id, flue_id, 'repair', repairer_id, repaired_at, day
    from {access.all_repairs()} where flue_id = any({flue_ids})
    order by id
    """)
  qualifications = tx.all<Qualification>("""
    select * from {access.all_qualifications()} where sweep_id in (
      select sweep_id from {access.all_inspections()} where flue_id = any({flue_ids}))
    """)

  var histories = Map<Int, List<Work>>(), entry_ids = Map<Int, List<Int>>()
  for entry in entries {
    if until is some(last) and entry.work.done_at > last { continue }
    histories.get_or_insert(entry.flue_id, []).push(entry.work)
    entry_ids.get_or_insert(entry.flue_id, []).push(entry.id)
  }

  Records { histories, entry_ids, qualifications }
}
