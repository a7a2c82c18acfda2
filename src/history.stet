// Keeps each flue's stored standing in step with its history, and so too the suspensions that its
// appliances carry. Whatever adds to a history, or changes a qualification, has to call one of the
// updates here in the same transaction, or the database refuses to commit it.
import error
import sql { Row }
import server/db { Tx }
import server/row
import ./access
import ./clearance { Arrival, Qualification, Standing, Work }
import ./validity { Situation }

// Call this before adding to a flue's history, so that its entries get their ids in the order in
// which they're committed. It fails with 404 if there's no such flue.
pub fn lock_flue(edit tx: Tx, flue_id: Int) {
  _ = error.found(
    tx.one<Int>("select id from {access.all_flues()} where id = {flue_id} for update")
  )
}

// Keeps work on these flues waiting until the transaction ends. It returns those that exist.
pub fn lock_flues(edit tx: Tx, flue_ids: [Int]) -> List<Int> {
  tx.all<Int>("""
    select id from {access.all_flues()} where id = any({flue_ids}) order by id for update
    """)
}

pub fn last_inspected_at(edit tx: Tx, flue_ids: [Int]) -> Moment? {
  tx.one<Moment>("""
    select inspected_at from {access.all_inspections()} where flue_id = any({flue_ids})
    order by inspected_at desc limit 1
    """)
}

pub fn last_danger_at(edit tx: Tx, flue_id: Int) -> Moment? {
  tx.one<Moment>("""
    select inspected_at from {access.all_inspections()}
    where flue_id = {flue_id} and finding = 'dangerous' order by inspected_at desc limit 1
    """)
}

pub fn last_inspection_id(edit tx: Tx, flue_id: Int) -> Int? {
  tx.one<Int>("""
    select id from {access.all_inspections()} where flue_id = {flue_id} order by id desc limit 1
    """)
}

pub fn current_standing(flue_id: Int) -> Standing {
  row.required(db.one<Standing>("select standing from {access.all_flues()} where id = {flue_id}"))
}

pub fn update_standing(edit tx: Tx, flue_id: Int) -> Standing {
  records = read_records(edit tx, [flue_id])
  standing = records.standing(flue_id)
  tx.must_change("update {access.all_flues()} set standing = {standing} where id = {flue_id}")
  update_carried(edit tx, [flue_id], records)
  standing
}

// Updates each flue whose standing, or whose appliances' suspensions, could depend on these
// qualifications.
pub fn update_standings_under(edit tx: Tx, qualification_ids: [Int]) {
  flue_ids = tx.all<Int>("""
    select flue_id from (
      select flue_id from {access.all_inspections()} where finding = 'dangerous'
      union select to_flue_id from {access.all_moves()} where carried_from is not null
      union select flue_id from {access.all_appliances()} where late_danger_id is not null) affected
    where flue_id in (
      select pass.flue_id from {access.all_inspections()} pass
      where pass.finding = 'passed' and exists (
        select 1 from {access.all_qualifications()} held
        where held.id = any({qualification_ids}) and held.sweep_id = pass.sweep_id
          and pass.day between held.first_day and held.last_day))
    order by flue_id
    """)

  records = read_records(edit tx, flue_ids)
  var by_standing = Map<Standing, List<Int>>()
  for id in flue_ids { by_standing.get_or_insert(records.standing(id), []).push(id) }

  for standing, ids in by_standing {
    tx.execute("""
      update {access.all_flues()} set standing = {standing}
      where id = any({ids}) and standing <> {standing}
      """)
  }

  update_carried(edit tx, flue_ids, records)
}

// Call this once a danger is recorded. It suspends each appliance that has left the flue since it
// was found, wherever that is now.
pub fn suspend_those_that_left(edit tx: Tx, danger_id: Int, flue_id: Int, found_at: Moment) {
  tx.execute("""
    update {access.all_appliances()} set late_danger_id = {danger_id}, carried_from = {flue_id}
    where not is_retired and id in (
      select move.appliance_id from {access.all_moves()}
      where move.from_flue_id = {flue_id} and move.moved_at >= {found_at})
    """)
}

// A suspension that an appliance has brought to its present flue, whether or not it's been lifted.
// Its latest move took it along, or else it `is_late`, and comes from a danger that was entered
// since. Only a pass that's entered after `last_inspection_id` can lift it.
data BroughtSuspension is Row {
  appliance_id: Int,
  to_flue_id: Int,
  carried_from: Int,
  is_late: Bool,
  moved_at: Moment,
  danger_at: Moment?,
  last_inspection_id: Int?,
}

fn all_brought() -> sql.Rows<BroughtSuspension> {
  """
    select move.appliance_id, move.to_flue_id, move.carried_from, false as is_late, move.moved_at,
      move.danger_at, move.last_inspection_id
    from {access.all_moves()} join {access.all_appliances()} on appliance.move_id = move.id
    where move.carried_from is not null and not appliance.is_retired
    union all
    select move.appliance_id, move.to_flue_id, danger.flue_id, true, move.moved_at,
      danger.inspected_at, danger.id
    from {access.all_moves()} join {access.all_appliances()} on appliance.move_id = move.id
    join {access.all_inspections()} danger on danger.id = appliance.late_danger_id
    where not appliance.is_retired
    """
}

fn update_carried(edit tx: Tx, flue_ids: [Int], records: Records) {
  brought = tx.all<BroughtSuspension>(
    "select * from {all_brought()} brought where to_flue_id = any({flue_ids})"
  )
  if brought.is_empty() { return }

  carried = records.carried(brought)
  lifted = brought.map(one => one.appliance_id).filter(id => not carried.has(id))
  var by_move = List<Int>(), by_late_danger = List<Int>()
  for id, one in carried {
    edit ids = if one.is_late { by_late_danger } else { by_move }
    ids.push(id)
  }

  tx.execute("""
    update {access.all_appliances()} set carried_from = null
    where id = any({lifted}) and carried_from is not null
    """)
  tx.execute("""
    update {access.all_appliances()} set carried_from = (
      select move.carried_from from {access.all_moves()} where move.id = appliance.move_id)
    where id = any({by_move}) and carried_from is distinct from (
      select move.carried_from from {access.all_moves()} where move.id = appliance.move_id)
    """)
  tx.execute("""
    update {access.all_appliances()} set carried_from = (
      select flue_id from {access.all_inspections()} where id = appliance.late_danger_id)
    where id = any({by_late_danger}) and carried_from is distinct from (
      select flue_id from {access.all_inspections()} where id = appliance.late_danger_id)
    """)
}

// Returns how the appliance would stand if its flue's work that's dated after `moment` were left
// out.
pub fn situation_at(edit tx: Tx, appliance_id: Int, now: Situation, moment: Moment) -> Situation {
  records = read_records(edit tx, [now.flue_id], until: moment)
  brought = tx.all<BroughtSuspension>(
    "select * from {all_brought()} brought where appliance_id = {appliance_id}"
  )
  carried_from = records.carried(brought).get(appliance_id)?.carried_from
  Situation { ..now, standing: records.standing(now.flue_id), carried_from }
}

data WorkOnFlue is Row { id: Int, flue_id: Int, work: Work }

// Some flues' histories, their entries' ids, and the qualifications of the sweeps who inspected
// them.
data Records {
  histories: Map<Int, List<Work>>,
  entry_ids: Map<Int, List<Int>>,
  qualifications: List<Qualification>,
}

fn Records.history(self, flue_id: Int) -> [Work] { @histories.get(flue_id) else [] }

fn Records.standing(self, flue_id: Int) -> Standing {
  clearance.standing(@history(flue_id), @qualifications)
}

fn Records.arrival(self, one: BroughtSuspension) -> Arrival {
  ids: [Int] = @entry_ids.get(one.to_flue_id) else []
  entries_before = ids.partition_point(id => one.last_inspection_id is some(last) and id <= last)
  Arrival { moved_at: one.moved_at, danger_at: one.danger_at, entries_before }
}

// Returns what each appliance still carries, if anything. Of two, that's the late danger's.
fn Records.carried(self, brought: [BroughtSuspension]) -> Map<Int, BroughtSuspension> {
  var carried = Map<Int, BroughtSuspension>()
  for flue_id, here in brought.group_by(one => one.to_flue_id) {
    arrivals = here.map(one => @arrival(one))
    for at, is_lifted in clearance.are_lifted(arrivals, @history(flue_id), @qualifications) {
      one = here[at]
      if is_lifted { continue }
      if one.is_late or not carried.has(one.appliance_id) { carried[one.appliance_id] = one }
    }
  }

  carried
}

// The flues are all read at once, since a transaction that made a trip to the database for each
// would be slow enough to lose to every other write. Work that's dated after `until` is left out.
fn read_records(edit tx: Tx, flue_ids: [Int], until: Moment? = none) -> Records {
  entries = tx.all<WorkOnFlue>("""
    select id, flue_id, finding as kind, sweep_id as worker_id, inspected_at as done_at, day
    from {access.all_inspections()} where flue_id = any({flue_ids})
    union all
    select id, flue_id, 'repair', repairer_id, repaired_at, day
    from {access.all_repairs()} where flue_id = any({flue_ids})
    order by id
    """)
  qualifications = tx.all<Qualification>("""
    select * from {access.all_qualifications()} where sweep_id in (
      select sweep_id from {access.all_inspections()} where flue_id = any({flue_ids}))
    """)

  var histories = Map<Int, List<Work>>(), entry_ids = Map<Int, List<Int>>()
  for entry in entries {
    if until is some(last) and entry.work.done_at > last { continue }
    histories.get_or_insert(entry.flue_id, []).push(entry.work)
    entry_ids.get_or_insert(entry.flue_id, []).push(entry.id)
  }

  Records { histories, entry_ids, qualifications }
}
