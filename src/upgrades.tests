// Each test starts the server on a database that an earlier build left, and has it upgrade that.
import keys
import sql
import server/scenarios
import server/test_db
import ./building { certificate_status, needs_reinspection, needs_repair, state_of }
import ./database { Migrations }
import ./desk { inspect, qualify }
import ./direct_sql { insert_inspection, storable_standings }
import ./main

with scenarios
with Keys, keys.KeyChecks = desk.fake_keys()

// How many of the migrations each earlier build had. New ones go at the end, so these never change.
table Build             | step_count: Int {
  before_standing_rule  | 16  // Its last was certified_only_when_clear.
  before_moves          | 24  // Its last was appliance_keeps_flue_and_manager.
  before_dated_moves    | 42  // Its last was index_inspection_by_time.
  before_late_paperwork | 46  // Its last was moved_in_order.
}

fn with_upgraded(build: Build, rows: [Sql], scene: fn()) {
  steps = Migrations.steps[..build.step_count]
  test_db.run(main.main, steps, settings: ["TZ=UTC"], inserts: rows, scene)
}

// Sam made these, and is account 2 in each test.
fn inspection(flue: Int, finding: Str, day: Str) -> Sql {
  insert_inspection(flue, 2, finding, "{day}T10:00:00Z").as_sql()
}

// Each statement is committed by itself, so an insert has to bring any update that a rule asks for.
fn together(insert: Sql, update: Sql) -> Sql { "with updated as ({update}) {insert}" }

fn set_standing(flue: Int, standing: Str) -> Sql {
  "update flue set standing = {standing} where id = {flue}"
}

const people_and_three_flues: Sql = """
  insert into account (name, role) values ('sam', 'sweep'), ('meg', 'manager'), ('rob', 'repairer');
  insert into qualification (sweep_id, first_day, last_day) values (2, '2027-01-01', '2027-12-31');
  insert into chimney (address, label) values ('1 Mill Lane', 'North');
  insert into flue (chimney_id, label) values (1, 'A'), (1, 'B'), (1, 'C')
  """

test "a database from before standing_follows_history gets that rule, and keeps its flues" {
  rows: List<Sql> = [
    """
      insert into account (name, role) values ('sam', 'sweep');
      insert into chimney (address, label) values ('1 Mill Lane', 'North');
      insert into flue (chimney_id, label, standing) values (1, 'A', 'awaiting_repair')
      """,
    inspection(1, "dangerous", "2027-02-01"),
  ]
  with_upgraded(:before_standing_rule, rows, () => {
    expect desk.standing(1) == "awaiting_repair"
    expect storable_standings(1) == [:awaiting_repair]
  })
}

test "a database from before moves keeps every status, and its appliances can be moved" {
  rows: List<Sql> = [
    """
      insert into account (name, role) values ('sam', 'sweep'), ('meg', 'manager');
      insert into chimney (address, label) values ('1 Mill Lane', 'North');
      insert into flue (chimney_id, label) values (1, 'A'), (1, 'B'), (1, 'C'), (1, 'D');
      insert into appliance (flue_id, manager_id, label, owner)
      select id, 3, 'Boiler', 'Flat 1' from flue order by id
      """,
    inspection(1, "passed", "2027-02-01"),
    inspection(2, "passed", "2026-02-01"),
    together(inspection(3, "dangerous", "2027-02-01"), set_standing(3, "awaiting_repair")),
    """
      insert into certificate (inspection_id, flue_id, appliance_id, valid_until)
      values (1, 1, 1, '2028-01-31'), (2, 2, 2, '2027-01-31'), (1, 1, null, '2028-01-31')
      """,
  ]
  with_upgraded(:before_moves, rows, () => {
    sue = desk.add_person("sue", "sweep")
    expect [1, 2, 3, 4].map(id => state_of(sue, id))
      == ["valid", "expired", needs_repair(3), "uncertified"]
    expect [1, 2, 3].map(id => certificate_status(sue, id)) == ["valid", "expired", "valid"]

    expect desk.move(desk.add_person("rob", "repairer"), 1, from: 1, to: 4).status() == 201
    expect [1, 2, 3].map(id => certificate_status(sue, id)) == ["ended", "expired", "valid"]
  })
}

test "a database from before dated moves keeps its moves' times, and every status" {
  rows: List<Sql> = [
    people_and_three_flues,
    """
      insert into appliance (flue_id, manager_id, label, owner)
      values (1, 3, 'Boiler', 'Flat 1'), (1, 3, 'Stove', 'Flat 1')
      """,
    together(inspection(1, "dangerous", "2027-02-01"), set_standing(1, "awaiting_repair")),
    """
      with logged as (
        insert into move
          (appliance_id, from_flue_id, to_flue_id, repairer_id, description, moved_at, carried_from)
        select id, 1, id + 1, 4, 'Reconnected', '2027-02-02T10:00:00Z', 1 from appliance
        returning *)
      update appliance set flue_id = to_flue_id, move_id = logged.id, carried_from = 1
      from logged where appliance_id = appliance.id
      """,
    together(
      inspection(2, "passed", "2027-02-03"),
      "update appliance set carried_from = null where id = 1",
    ),
    """
      insert into certificate (inspection_id, flue_id, appliance_id, move_id, valid_until)
      select 2, 2, id, move_id, '2028-02-02' from appliance where id = 1
      """,
  ]
  with_upgraded(:before_dated_moves, rows, () => {
    (sue, carried) = (desk.add_person("sue", "sweep"), needs_reinspection(1))
    expect state_of(sue, 1) == "valid" and state_of(sue, 2) == carried
    expect sue.client.get("/appliances/1/moves").text_at("items.0.moved_at")
      == "2027-02-02T10:00:00.000Z"

    _ = (desk.withdraw(1, "2027-02-03"), qualify(sue), desk.pass(sue, 3, "2027-02-02T10:00:00Z"))
    expect state_of(sue, 1) == carried and state_of(sue, 2) == carried
    _ = desk.pass(sue, 3, "2027-02-02T10:00:01Z")
    expect state_of(sue, 2) == "uncertified"
  })
}

test "a database from before late paperwork could suspend keeps every status" {
  // The first appliance left flue 1 before its danger was entered, and the second left flue 2
  // before it was cleared. The third took a suspension along.
  rows: List<Sql> = [
    people_and_three_flues,
    """
      insert into appliance (flue_id, manager_id, label, owner)
      values (1, 3, 'Boiler', 'Flat 1'), (2, 3, 'Stove', 'Flat 1'), (1, 3, 'Oven', 'Flat 1');
      insert into repair (flue_id, repairer_id, description, repaired_at, day)
      values (2, 4, 'Relined', '2027-02-03T10:00:00Z', '2027-02-03')
      """,
    together(inspection(2, "dangerous", "2027-02-01"), set_standing(2, "awaiting_reinspection")),
    together(inspection(2, "passed", "2027-02-04"), set_standing(2, "clear")),
    """
      with logged as (
        insert into move (appliance_id, from_flue_id, to_flue_id, repairer_id, description, moved_at)
        select id, flue_id, 3, 4, 'Reconnected', '2027-02-02T10:00:00Z' from appliance where id < 3
        returning *)
      update appliance set flue_id = 3, move_id = logged.id from logged
      where appliance_id = appliance.id
      """,
    together(inspection(1, "dangerous", "2027-02-01"), set_standing(1, "awaiting_repair")),
    """
      with logged as (
        insert into move
          (appliance_id, from_flue_id, to_flue_id, repairer_id, description, moved_at, carried_from)
        values (3, 1, 3, 4, 'Reconnected', '2027-02-02T10:00:00Z', 1) returning id)
      update appliance set flue_id = 3, move_id = (select id from logged), carried_from = 1
      where id = 3
      """,
  ]
  with_upgraded(:before_late_paperwork, rows, () => {
    (sue, carried) = (desk.add_person("sue", "sweep"), needs_reinspection(1))
    expect [1, 2, 3].map(id => state_of(sue, id)) == ["uncertified", "uncertified", carried]

    // Working their suspensions out afresh changes none, but entering the danger again does.
    expect [1, 2, 3].map(flue => inspect(sue, flue, "passed").status()) == [201, 201, 201]
    expect [1, 2, 3].map(id => state_of(sue, id)) == ["uncertified", "uncertified", carried]
    _ = inspect(sue, 1, "dangerous", "2027-02-01T10:00:00Z")
    expect [1, 2, 3].map(id => state_of(sue, id)) == [carried, "uncertified", carried]
  })
}
