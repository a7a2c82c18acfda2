// Repairers move an appliance from one flue to another.
import error
import json { Json }
import sql { Row }
import server/db { Page, Tx }
import server/http { Created }
import server/row
import server/row_ids { Id }
import server/verbs { Verbs }
import ./access { Moves, Repairer, Viewer }
import ./appliances
import ./calendar
import ./fields { Description, Paging }
import ./history { Leaving, TakenAlong }
import ./validity { Situation }
import ./writes

pub fn add_routes(edit router: http.Router<Text>) {
  router.query("GET /appliances/:id/moves", list_moves)
  writes.add_dated(edit router, "POST /appliances/:id/moves", log_move)
}

data Move is Json, Row {
  id: Id<Moves>,
  appliance_id: Int,
  from_flue_id: Int,
  to_flue_id: Int,
  repairer_id: Int,
  description: Text,
  moved_at: Moment,
}

fn list_moves(viewer: Viewer, edit tx: Tx, id: Int, paging: Paging) -> Page<Move> {
  _ = appliances.show_appliance(viewer, edit tx, id)
  tx.page<Move>(access.moves(viewer).where("appliance_id = {id}"), "id", paging.page())
}

data NewMove is Json {
  from_flue_id: Int,
  to_flue_id: Int,
  description: Description,
  moved_at: Moment? = none,
}

data Movable is Row { situation: Situation, last_moved_at: Moment?, brought_danger_at: Moment? }

fn find_movable(repairer: Repairer, edit tx: Tx, id: Int) -> Movable {
  error.found(tx.one<Movable>("""
    select appliance.*, flue.standing, move.moved_at as last_moved_at,
      move.danger_at as brought_danger_at
    from {access.appliances_to_move(repairer)}
    join {access.flues_to_connect(repairer)} on flue.id = appliance.flue_id
    left join {access.moves_to_follow(repairer)} on move.id = appliance.move_id
    where appliance.id = {id}
    """))
}

// Makes every refusal but `out_of_order`, which comes last. `flue_ids` has those of the move's two
// flues that exist.
fn check_move(new: NewMove, situation: Situation, flue_ids: [Int], received: Moment) {
  claim if succeeds and new.moved_at is some(moment) { moment <= received }

  destination = flue_ids.find_where(flue_id => flue_id != new.from_flue_id)
  _ = error.check_field("to_flue_id", destination, "must be the id of another flue")
  if new.moved_at is some(moment) { check_given_time(moment, received) }
  if situation.is_retired { fail appliances.retired() }
  if situation.flue_id != new.from_flue_id {
    fail error.conflict("the appliance isn't on that flue", code: "wrong_flue")
  }
}

// A move takes just the times that a repair does. Postgres refuses a repair whose local day is
// before the year 1, but a move is saved with no day, so that's checked here.
fn check_given_time(moved_at: Moment, received: Moment) {
  claim if succeeds { moved_at <= received }

  day = calendar.day_of(calendar.time_of_work("moved_at", moved_at, received))
  _ = error.check_field(
    "moved_at",
    if day.year >= 1 { day } else { none },
    "can't be before the year 1",
  )
}

fn time_of_move(
  given: Moment?,
  received: Moment,
  last_moved_at: Moment?,
  last_inspected_at: Moment?,
) -> Moment {
  // A time that's given is kept, unless it's no later than the last move's.
  claim fails == (given is some(moment) and last_moved_at is some(last) and moment <= last)
  claim if succeeds and given is some(moment) { result == moment }

  // No move comes before the last.
  claim if succeeds and last_moved_at is some(moment) { moment <= result }

  // A request can be overtaken while it waits, or meet a copy whose clock is behind. Nothing that
  // got on record ahead of a move with no time may seem to follow it.
  claim if succeeds and given is none {
    received <= result
      and (result == received or some(result) == last_moved_at or some(result) == last_inspected_at)
      and if last_inspected_at is some(moment) { moment <= result }
  }

  if given is some(moment) {
    if last_moved_at is some(last) and moment <= last {
      fail error.conflict("it isn't later than the appliance's last move", code: "out_of_order")
    }

    return moment
  }

  max(received, max(last_moved_at else received, last_inspected_at else received))
}

fn log_move(
  repairer: Repairer,
  edit tx: Tx,
  received: Moment,
  id: Int,
  new: NewMove,
) -> Created<Move> {
  // No time that's dated ahead gets as far as dating a move.
  claim before time_of_move(asked, _, _, _) {
    asked == new.moved_at and if asked is some(moment) { moment <= received }
  }

  // Otherwise a danger could be answered while this runs, and the appliance still leave without it.
  flue_ids = history.lock_flues(edit tx, [new.from_flue_id, new.to_flue_id])
  Movable { situation, last_moved_at, brought_danger_at } = find_movable(repairer, edit tx, id)
  check_move(new, situation, flue_ids, received)

  last_inspected_at = history.last_inspected_at(edit tx, flue_ids)
  moved_at = time_of_move(new.moved_at, received, last_moved_at, last_inspected_at)
  leaving = Leaving {
    appliance_id: id,
    situation,
    brought_danger_at,
    to_flue_id: new.to_flue_id,
    moved_at,
    last_inspected_at,
  }

  taken = history.taken_along(edit tx, leaving)
  Created(save_move(repairer, edit tx, id, new, moved_at, taken))
}

// The appliance then carries just what the move took along, which covers any late danger.
fn save_move(
  repairer: Repairer,
  edit tx: Tx,
  id: Int,
  new: NewMove,
  moved_at: Moment,
  taken: TakenAlong,
) -> Move {
  move = row.required(tx.execute_one<Move>("""
    insert into {access.moves_to_log(repairer)}
      (appliance_id, from_flue_id, to_flue_id, repairer_id, description, moved_at, carried_from,
        danger_at, last_inspection_id)
    values
      ({id}, {new.from_flue_id}, {new.to_flue_id}, {repairer.id}, {new.description}, {moved_at},
        {taken.through_flue_id}, {taken.danger_at}, {taken.last_inspection_id})
    returning *
    """))
  tx.must_change("""
    update {access.appliances_to_move(repairer)}
    set flue_id = {new.to_flue_id}, move_id = {move.id}, carried_from = {taken.through_flue_id},
      late_danger_id = null
    where id = {id}
    """)
  move
}
