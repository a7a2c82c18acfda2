// A carried suspension is one that an appliance has through a flue that it has left.
//
// It gets one in two ways. Its move takes one along, or a danger that's entered after the move
// reaches it. So it may have two at once. Each is lifted by a qualified pass of its present flue,
// and its next move takes along whatever is left, as one.
//
// A move's row records what it took along, and that never changes. An appliance's `carried_from` is
// what it still carries, which is worked out again whenever a pass or a qualification could lift
// it.
//
// This is a part of history.stet, since it reads and updates every caller's rows as that does.
part of history

// ## A move takes one along

// An appliance whose move is being entered, while both flues are locked.
pub data Leaving {
  appliance_id: Int,
  situation: Situation,
  brought_danger_at: Moment?,  // The `danger_at` of its last move.
  to_flue_id: Int,
  moved_at: Moment,
  last_inspected_at: Moment?,  // Of either flue.
}

// What a move records for good. `through_flue_id` is none if it takes no suspension along. A pass
// can only lift one if it's made after `danger_at`, and entered after `last_inspection_id`.
pub data TakenAlong { through_flue_id: Int?, danger_at: Moment?, last_inspection_id: Int? }

pub fn taken_along(edit tx: Tx, leaving: Leaving) -> TakenAlong {
  now = leaving.situation
  when_left = situation_when_left(edit tx, leaving)
  on_flue = last_danger_at(edit tx, now.flue_id)
  TakenAlong {
    through_flue_id: flue_behind(now, when_left),
    danger_at: danger_behind(now, when_left, on_flue, leaving.brought_danger_at),
    last_inspection_id: last_inspection_id(edit tx, leaving.to_flue_id),
  }
}

// Returns how the appliance would stand if its flue's work that's dated after the move were left
// out.
fn situation_when_left(edit tx: Tx, leaving: Leaving) -> Situation {
  Leaving { appliance_id, situation, moved_at, last_inspected_at, .. } = leaving

  // Only a later pass can have ended a suspension since, so most moves needn't read the history.
  if not is_after(last_inspected_at, moved_at) { return situation }

  records = read_records(edit tx, [situation.flue_id], until: moved_at)
  brought = tx.all<BroughtSuspension>(
    "select * from {all_brought()} brought where appliance_id = {appliance_id}"
  )
  carried_from = records.still_carried(brought).get(appliance_id)
  Situation { ..situation, standing: records.standing(situation.flue_id), carried_from }
}

// A move takes along the suspension that the appliance has now, or else one that it had when it
// left. This returns the flue that it's through.
fn flue_behind(now: Situation, when_left: Situation) -> Int? {
  claim (result is none) == (now.suspension() is none and when_left.suspension() is none)

  now.suspension()?.flue_id else when_left.suspension()?.flue_id
}

// Returns when the latest danger behind that suspension was found. `on_flue` is its present flue's
// latest, and `brought` is what its last move took along. Any other danger was found by the time of
// the move, which a pass has to follow anyway.
fn danger_behind(
  now: Situation,
  when_left: Situation,
  on_flue: Moment?,
  brought: Moment?,
) -> Moment? {
  // It forgets no danger that still suspends the appliance, or did when it left, and keeps no
  // other.
  claim if now.standing != :clear and on_flue is some(found) { result is some(at) and found <= at }
  claim if (now.carried_from is not none or when_left.carried_from is not none)
      and brought is some(found) {
    result is some(at) and found <= at
  }

  claim result is none
    or (now.standing != :clear and result == on_flue)
    or ((now.carried_from is not none or when_left.carried_from is not none) and result == brought)

  carried = if now.carried_from is none and when_left.carried_from is none { none } else { brought }
  if now.standing == :clear { return carried }
  found = on_flue else return carried
  max(found, carried else found)
}

// ## A late danger reaches those that left

// Call this once a danger is recorded. It suspends each appliance that has left the flue since it
// was found, wherever that is now.
pub fn suspend_those_that_left(edit tx: Tx, danger_id: Int, flue_id: Int, found_at: Moment) {
  tx.execute("""
    update {access.all_appliances()} set late_danger_id = {danger_id}, carried_from = {flue_id}
    where not is_retired and id in (
      select move.appliance_id from {access.all_moves()}
      where move.from_flue_id = {flue_id} and move.moved_at >= {found_at})
    """)
}

// ## A qualified pass lifts it

// A move that brought a suspension to this flue. `danger_at` is when the latest danger behind that
// was found, and `entries_before` is how much of the flue's history was entered before the move, or
// before the danger if that was entered later.
data Arrival { moved_at: Moment, danger_at: Moment?, entries_before: Int }

// Says if each one's suspension has been lifted. The move counts as the repair, so it takes a later
// pass by a qualified sweep. As for a flue, backdating can't make a pass count that was already on
// record, or that was made before the danger.
fn are_lifted(arrivals: [Arrival], history: [Work], qualifications: [Qualification]) -> List<Bool> {
  claim result.size == arrivals.size
  claim every at in 0..arrivals.size {
    result[at] == any pass in 0..history.size { lifts(arrivals[at], history, qualifications, pass) }
  }

  last_passes = last_passes_from(history, qualifications)
  arrivals.map(arrival => {
    is_after(last_passes[arrival.entries_before], later_of(arrival.danger_at, arrival.moved_at))
  })
}

// For each place in the history, and its end, the time of the latest qualified pass from there on.
fn last_passes_from(history: [Work], qualifications: [Qualification]) -> List<Moment?> {
  claim result.size == history.size + 1
  claim every from in 0..result.size { is_latest_pass(result[from], history, qualifications, from) }

  var latest: List<Moment?> = List.filled(history.size + 1, none)
  for at in reverse 0..history.size {
    // The list is right from here to its end.
    invariant every from in at..latest.size {
      is_latest_pass(latest[from], history, qualifications, from)
    }

    work = history[at]
    counts = work.kind == :passed and is_qualified(work, qualifications)
    latest[at] = if counts { later_of(latest[at + 1], work.done_at) } else { latest[at + 1] }
  }

  latest
}

// The entry at `pass` is a qualified sweep's pass, entered after the move, and made after both the
// move and the danger.
spec fn lifts(arrival: Arrival, history: [Work], held: [Qualification], pass: Int) -> Bool {
  require 0 <= pass < history.size

  history[pass].kind == :passed
    and was_qualified(history[pass], held)
    and arrival.entries_before <= pass
    and arrival.moved_at < history[pass].done_at
    and if arrival.danger_at is some(found) { found < history[pass].done_at }
}

spec fn is_qualified_pass(work: Work, held: [Qualification]) -> Bool {
  work.kind == :passed and was_qualified(work, held)
}

spec fn is_latest_pass(latest: Moment?, history: [Work], held: [Qualification], from: Int) -> Bool {
  require 0 <= from <= history.size

  moment = latest
    else return every i in from..history.size { not is_qualified_pass(history[i], held) }
  (any i in from..history.size {
    is_qualified_pass(history[i], held) and history[i].done_at == moment
  })
    and every i in from..history.size {
      if is_qualified_pass(history[i], held) { history[i].done_at <= moment }
    }
}

// ## Storing what each appliance still carries

// A suspension that an appliance has brought to its present flue, whether or not it's been lifted.
// `last_inspection_id` marks when it was entered, and only a pass that's entered later can lift it.
data BroughtSuspension is Row {
  appliance_id: Int,
  present_flue_id: Int,
  through_flue_id: Int,
  moved_at: Moment,
  danger_at: Moment?,
  last_inspection_id: Int?,
}

// What each appliance's latest move took along, and the last danger that has reached it since.
fn all_brought() -> sql.Rows<BroughtSuspension> {
  """
    select move.appliance_id, move.to_flue_id as present_flue_id,
      move.carried_from as through_flue_id, move.moved_at, move.danger_at, move.last_inspection_id
    from {access.all_moves()} join {access.all_appliances()} on appliance.move_id = move.id
    where move.carried_from is not null and not appliance.is_retired
    union all
    select move.appliance_id, move.to_flue_id, danger.flue_id, move.moved_at,
      danger.inspected_at, danger.id
    from {access.all_moves()} join {access.all_appliances()} on appliance.move_id = move.id
    join {access.all_inspections()} danger on danger.id = appliance.late_danger_id
    where not appliance.is_retired
    """
}

// Stores the `carried_from` of each appliance that has brought a suspension to these flues.
fn update_carried(edit tx: Tx, flue_ids: [Int], records: Records) {
  brought = tx.all<BroughtSuspension>(
    "select * from {all_brought()} brought where present_flue_id = any({flue_ids})"
  )
  if brought.is_empty() { return }

  // An update can't join a list, so each row looks itself up in a JSON object, and gets null if
  // it's not there. The subquery has Postgres build that object once.
  carried = records.still_carried(brought)
  carried_from: sql.Fragment<BroughtSuspension> = """
    ((select jsonb_object({carried.keys()}::bigint[]::text[], {carried.values()}::bigint[]::text[]))
      ->> appliance.id::text)::bigint
    """
  ids = brought.map(one => one.appliance_id)
  tx.execute("""
    update {access.all_appliances()} set carried_from = {carried_from}
    where id = any({ids}) and carried_from is distinct from {carried_from}
    """)
}

// For each appliance that still carries a suspension, returns the flue that it's through. Of two,
// it names the one that was entered last.
fn Records.still_carried(self, brought: [BroughtSuspension]) -> Map<Int, Int> {
  var carried = Map<Int, Int>()
  as_entered = brought.sorted_by(one => one.last_inspection_id else 0)
  for flue_id, here in as_entered.group_by(one => one.present_flue_id) {
    arrivals = here.map(one => @arrival(one))
    for at, is_lifted in are_lifted(arrivals, @history(flue_id), @qualifications) {
      if not is_lifted { carried[here[at].appliance_id] = here[at].through_flue_id }
    }
  }

  carried
}

fn Records.arrival(self, one: BroughtSuspension) -> Arrival {
  ids: [Int] = @entry_ids.get(one.present_flue_id) else []
  entries_before = ids.partition_point(id => one.last_inspection_id is some(last) and id <= last)
  Arrival { moved_at: one.moved_at, danger_at: one.danger_at, entries_before }
}

// ## The harm that these rules are there to prevent

// No move by itself makes an appliance fit to use, however sound the new flue is, if it's suspended
// when the move is entered, or was when it left.
pub proof fn moving_ends_no_suspension(
  before: Situation,
  when_left: Situation,
  after: Situation,
  valid_until: Date?,
  today: Date,
) {
  require after.carried_from == flue_behind(before, when_left) and not after.is_retired

  claim if before.status(valid_until, today) == :suspended
      or when_left.status(valid_until, today) == :suspended {
    after.status(none, today) == :suspended
  }
}

// Entering a move never lifts the suspension that it takes along, whatever its date.
pub proof fn entering_a_move_lifts_nothing(
  arrival: Arrival,
  history: [Work],
  held: [Qualification],
) {
  require arrival.entries_before == history.size

  claim if are_lifted([arrival], history, held) returns lifted { not lifted[0] }
}

// Nor does any work from before the danger, however the move is dated and whenever it's entered.
pub proof fn work_before_the_danger_lifts_nothing(
  arrival: Arrival,
  history: [Work],
  held: [Qualification],
) {
  require arrival.danger_at is some(found) and every work in history { work.done_at <= found }

  claim if are_lifted([arrival], history, held) returns lifted { not lifted[0] }
}
