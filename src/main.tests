// Tests of the whole desk: callers who race, failures, and what each role can reach.
import json
import keys
import tasks
import time
import server/access_test { Customer }
import server/db
import server/request_search
import server/scenarios { Reply, checkpoint, wait }
import server/test_db
import ./building { Building, add_building, days_ago, needs_reinspection, state_of }
import ./desk {
  Site, add_person, add_site, admin, inspect, qualify, repair, send_inspection, send_move,
  send_repair, with_server,
}

with scenarios
with Keys, keys.KeyChecks = desk.fake_keys()

// The sweep is qualified, by the first qualification, and the flue is waiting for their pass.
fn repaired_site() -> Site {
  site = add_site()
  _ = qualify(site.sweep)
  _ = inspect(site.sweep, site.flue, "dangerous", "2027-02-01T10:00:00Z")
  _ = repair(site.repairer, site.flue, "2027-02-02T10:00:00Z")
  site
}

// Sends both requests, in each order and with each of several head starts. It returns the first's
// reply and then the second's, whichever led.
fn race(first: fn() -> Reply, second: fn() -> Reply) -> List<Reply> {
  (leader, head_start) = (each(0..2), each(0ms, 2ms, 5ms, 10ms, 20ms))
  replies = tasks.map_index(2, turn => {
    if turn == 1 and head_start > 0ms { wait(head_start) }
    if turn == leader { first() } else { second() }
  })

  if leader == 0 { replies } else { replies.reversed() }
}

fn statuses(replies: [Reply]) -> List<Int> { replies.map(reply => reply.status()) }

test "a danger that races a pass leaves the flue suspended" {
  with_server(() => {
    Site { flue, sweep, .. } = repaired_site()
    sue = add_person("sue", "sweep")
    replies = race(
      () => send_inspection(sweep, flue, "passed", "2027-02-03T10:00:00Z"),
      () => send_inspection(sue, flue, "dangerous", "2027-02-03T10:00:00Z"),
    )
    expect statuses(replies) == [201, 201] and desk.standing(flue) == "awaiting_repair"
  })
}

test "a withdrawal that races a pass leaves the flue suspended" {
  with_server(() => {
    Site { flue, sweep, .. } = repaired_site()
    replies =
      race(() => send_inspection(sweep, flue, "passed"), () => desk.withdraw(1, "2027-01-01"))
    expect statuses(replies) == [201, 200] and desk.standing(flue) == "awaiting_reinspection"
  })
}

test "a withdrawal of all that races a pass under another qualification leaves the flue suspended" {
  with_server(() => {
    Site { flue, sweep, .. } = repaired_site()
    expired = qualify(sweep, "2026-01-01", "2026-12-31").int_at("id")
    replies = race(
      () => send_inspection(sweep, flue, "passed"),
      () => desk.withdraw(expired, "2026-12-01", all: true),
    )
    expect statuses(replies) == [201, 200] and desk.standing(flue) == "awaiting_reinspection"
  })
}

test "a certificate that races a danger isn't left valid" {
  with_server(() => {
    Site { flue, boiler, manager, sweep, .. } = add_site()
    passed = desk.pass(sweep, flue)
    _ = race(
      () => desk.certify(sweep, passed, boiler),
      () => send_inspection(sweep, flue, "dangerous"),
    )
    expect manager.client.get("/appliances/{boiler}").text_at("status") == "suspended"
    expect not manager.client.get("/certificates").contains(`"valid"`)
  })
}

// Keeps the flue's writers waiting for two seconds, as a change to a qualification can. They then
// have to start their transactions again.
fn hold_up(flue: Int) {
  with db.Pool = db.new_pool(), db.Db = test_db.of_scene() {
    db.transaction_no_retry(tx => {
      _ = tx.execute_and_count("update flue set standing = standing where id = {flue}")
      wait(2s)
    })
  }
}

test "a repair that's held up doesn't count for a danger that's found while it waits" {
  with_server(() => {
    Site { flue, sweep, repairer, .. } = add_site()
    _ = qualify(sweep)
    _ = tasks.map_index(3, turn => {
      wait(500ms * turn)
      now = Moment.from_ms(checkpoint().at)
      match turn {
        0 => hold_up(flue)
        1 => _ = send_repair(repairer, flue)
        else => _ = send_inspection(sweep, flue, "dangerous", "{now}")
      }
    })

    expect sweep.client.get("/flues/{flue}/repairs").int_at("items.size") == 1
    expect inspect(sweep, flue, "passed").text_at("standing") == "awaiting_repair"
  })
}

test "work with no time is dated when it's sent, however long it waits for its flue" {
  (finding, head_start) = (each(none, "passed", "defective", "dangerous"), each(100ms, 1s, 1900ms))
  with_server(() => {
    Site { flue, sweep, repairer, .. } = add_site()
    _ = tasks.map_index(2, turn => {
      if turn == 0 { return hold_up(flue) }
      wait(head_start)
      sent = Moment.from_ms(checkpoint().at)
      dated = if finding is some(found) {
        send_inspection(sweep, flue, found).text_at("inspection.inspected_at")
      } else {
        send_repair(repairer, flue).text_at("repair.repaired_at")
      }

      expect time.parse(dated) is some(moment) and sent <= moment < sent + 50ms
    })
  })
}

test "of two moves from the same flue at once, one is refused" {
  with_server(() => {
    Building { a, b, c, boiler, meg, rob, .. } = add_building()
    replies = race(() => send_move(rob, boiler, a, b), () => send_move(rob, boiler, a, c))
    expect statuses(replies).sorted() == [201, 409]
    expect building.ids_at(meg, "/appliances/{boiler}/moves").size == 1
  })
}

test "a certificate that races a move or a retirement isn't left valid" {
  set_time_limit(5m)
  is_retired = each(false, true)
  with_server(() => {
    Building { a, b, boiler, meg, sam, rob, .. } = add_building()
    passed = desk.pass(sam, a)
    _ = race(
      () => desk.certify(sam, passed, boiler),
      () => if is_retired { desk.retire(boiler) } else { send_move(rob, boiler, a, b) },
    )
    expect state_of(meg, boiler) == if is_retired { "retired" } else { "uncertified" }
    expect not meg.client.get("/certificates?appliance_id={boiler}").contains(`"valid"`)
  })
}

test "a pass that races a move lifts the suspension just when it's dated after the move" {
  with_server(() => {
    Building { a, b, boiler, meg, sam, rob, .. } = add_building()
    _ = inspect(sam, a, "dangerous")
    replies = race(() => send_move(rob, boiler, a, b), () => send_inspection(sam, b, "passed"))
    moved_at = json.decode<Moment>(replies[0].json_at("moved_at"))
    passed_at = json.decode<Moment>(replies[1].json_at("inspection.inspected_at"))
    expect state_of(meg, boiler)
      == if moved_at < passed_at { "uncertified" } else { needs_reinspection(a) }
  })
}

test "a backdated move that races the one before it never gets on record out of order" {
  with_server(() => {
    Building { a, b, c, boiler, meg, rob, .. } = add_building()
    replies = race(
      () => send_move(rob, boiler, a, b, days_ago(5)),
      () => send_move(rob, boiler, b, c, days_ago(6)),
    )
    expect replies[0].status() == 201 and desk.conflict(replies[1]) is "wrong_flue" | "out_of_order"
    expect building.ids_at(meg, "/appliances/{boiler}/moves").size == 1
  })
}

test "a pass that races a backdated move lifts the suspension just when it's entered second" {
  with_server(() => {
    Building { a, b, boiler, meg, sam, rob, .. } = add_building()
    _ = inspect(sam, a, "dangerous", days_ago(10))
    replies =
      race(() => send_move(rob, boiler, a, b, days_ago(5)), () => send_inspection(sam, b, "passed"))
    expect statuses(replies) == [201, 201]
    followed = test_db.rows("select last_inspection_id from move")
    is_move_first = followed == [[some("{building.old_pass_of_b}")]]
    expect state_of(meg, boiler)
      == if is_move_first { "uncertified" } else { needs_reinspection(a) }
  })
}

test "a danger that races a move suspends the boiler, whichever flue that's from" {
  set_time_limit(5m)
  has_left = each(false, true)
  with_server(() => {
    Building { a, b, c, boiler, meg, sam, rob, .. } = add_building()
    if has_left { _ = send_move(rob, boiler, a, b, days_ago(8)) }
    replies = race(
      () => send_move(rob, boiler, if has_left { b } else { a }, c, days_ago(5)),
      () => send_inspection(sam, a, "dangerous", days_ago(10)),
    )
    expect statuses(replies) == [201, 201]
    expect state_of(meg, boiler) == needs_reinspection(a)
  })
}

test "a pass that races a late danger lifts the suspension just when it's entered second" {
  with_server(() => {
    Building { a, b, boiler, meg, sam, rob, .. } = add_building()
    _ = send_move(rob, boiler, a, b, days_ago(5))
    replies = race(
      () => send_inspection(sam, a, "dangerous", days_ago(10)),
      () => send_inspection(sam, b, "passed", days_ago(1)),
    )
    ids = replies.map(reply => reply.int_at("inspection.id"))
    expect state_of(meg, boiler)
      == if ids[0] < ids[1] { "uncertified" } else { needs_reinspection(a) }
  })
}

test "a pass of the old flue that races a backdated move doesn't free the boiler" {
  with_server(() => {
    Building { a, b, boiler, meg, sam, rob, .. } = add_building()
    _ = inspect(sam, a, "dangerous", days_ago(10))
    _ = repair(rob, a, days_ago(4))
    replies = race(
      () => send_move(rob, boiler, a, b, days_ago(5)),
      () => send_inspection(sam, a, "passed", days_ago(3)),
    )
    expect replies[0].status() == 201 and replies[1].text_at("standing") == "clear"
    expect state_of(meg, boiler) == needs_reinspection(a)
  })
}

test "a move that's held up is dated when it's sent, but not before a pass that overtakes it" {
  is_overtaken = each(false, true)
  with_server(() => {
    Building { a, b, boiler, meg, sam, rob, .. } = add_building()
    _ = inspect(sam, a, "dangerous")
    _ = tasks.map_index(3, turn => {
      wait(500ms * turn)
      sent = Moment.from_ms(checkpoint().at)
      match turn {
        0 => hold_up(a)
        1 => {
          due = if is_overtaken { sent + 500ms } else { sent }
          moved_at = json.decode<Moment>(send_move(rob, boiler, a, b).json_at("moved_at"))
          expect due <= moved_at < due + 50ms
        }
        else => if is_overtaken { _ = send_inspection(sam, b, "passed") }
      }
    })

    expect state_of(meg, boiler) == needs_reinspection(a)
  })
}

test "whatever fails, a danger and its suspension are saved together, and once" {
  set_time_limit(5m)
  with_server(() => {
    Site { flue, sweep, .. } = add_site()
    (retrier, path) = (sweep.with_key("k"), "/flues/{flue}/inspections")
    reply = simulate(() => send_inspection(retrier, flue, "dangerous"))

    saved = sweep.client.get(path).int_at("items.size")
    if reply.end is :status(201) { expect saved == 1 }
    expect desk.standing(flue) == if saved == 1 { "awaiting_repair" } else { "clear" }

    expect send_inspection(retrier, flue, "dangerous").status() == 201
    expect sweep.client.get(path).int_at("items.size") == 1
    expect desk.standing(flue) == "awaiting_repair"
  })
}

// A manager's building, whose flue has been certified, found dangerous, repaired and cleared.
fn set_up_building(name: Str, first_moved_at: Str?) -> Customer {
  manager = add_person(name, "manager")
  (sweep, repairer) = (add_person("sam", "sweep"), add_person("rob", "repairer"))
  flue = desk.add_flue(desk.add_chimney("{name} House"), "{name}'s flue")
  boiler = desk.connect_appliance(flue, manager, owner: name)
  _ = desk.withdraw(qualify(sweep).int_at("id"), "2029-01-01")
  passed = desk.pass(sweep, flue)
  _ = (desk.certify(sweep, passed), desk.certify(sweep, passed, boiler))
  _ = (inspect(sweep, flue, "dangerous"), repair(repairer, flue), desk.pass(sweep, flue))
  _ = desk.connect_appliance(flue, manager, owner: name)
  spare_flue = desk.add_flue(desk.add_chimney("{name} Lodge"), "{name}'s spare flue")
  _ = desk.move(repairer, boiler, flue, spare_flue, first_moved_at)
  _ = desk.move(repairer, boiler, spare_flue, flue)
  _ = desk.certify(sweep, desk.pass(sweep, flue), boiler)
  _ = desk.hand_over(boiler, manager, owner: "{name}'s heir")
  _ = desk.retire(desk.connect_appliance(flue, manager, owner: name))
  for path in ["/appliances", "/certificates"] {
    _ = manager.client.get("{path}?after={manager.client.get("{path}?limit=1").text_at("next")}")
  }

  Customer {
    people: [manager.client],
    staff: [admin(), sweep.client, repairer.client],
    staff_only: [
      "/accounts/*", "/chimneys/*", "/flues/*", "/inspections/*", "/qualifications/*",
      "POST /appliances/*",
    ],
    never_changes: [
      ([admin(), sweep.client], "select * from repair"),
      ([admin(), sweep.client], "select * from move"),
      ([admin(), repairer.client], "select * from inspection"),
      ([admin(), repairer.client], "select * from certificate"),
      ([sweep.client, repairer.client], "select * from qualification"),
      ([sweep.client, repairer.client], "select id, manager_id, owner, is_retired from appliance"),
    ],
  }
}

// This finds each route by itself, including any that's added later. Its moves give no time,
// since one that does only works once, and so couldn't be tried against `never_changes`.
test "each route keeps managers apart, and each role to its own records" {
  set_time_limit(10m)
  access_test.run(with_server, name => set_up_building(name, none), read_rows: test_db.rows)
}

// The search sends its requests as a customer's people, so here those are everyone.
fn set_up_everyone(name: Str) -> Customer {
  building = set_up_building(name, days_ago(1))
  Customer { people: building.staff + building.people }
}

test "no request gets a 500 or breaks one of the database's rules" (seed: request_search.Seed) {
  set_time_limit(5m)
  request_search.run(with_server, seed, set_up_everyone, requests: 300)
}
