// What the tests share: the server beside an empty database, and the requests that they often send.
import json
import keys { FakeKeys }
import server/db { Schema }
import server/scenarios { Reply, TestClient, as_user, move_clock }
import server/test_db
import ./database
import ./main

const admin_token: Str = "the admin's token for tests"

// The test database accepts any client, so its password is empty.
pub fn fake_keys() -> FakeKeys {
  FakeKeys.with_keys([("DATABASE_URL", "".bytes), ("ADMIN_TOKEN", admin_token.bytes)])
}

// The clock starts on 2027-03-01, just after 09:00 UTC.
pub fn with_server(scene: fn()) { with_server_in("UTC", scene) }

pub fn with_server_in(time_zone: Str, scene: fn()) {
  test_db.run(main.main, database.Migrations.steps, settings: ["TZ={time_zone}"], scene)
}

pub fn with_token(name: Str, token: Str) -> TestClient {
  as_user(name).with_header("authorization", "Bearer {token}")
}

pub fn admin() -> TestClient { with_token("admin", admin_token) }

pub data Person { id: Int, client: TestClient }

// The same person, who sends this idempotency key with each request.
pub fn Person.with_key(self, key: Str) -> Person {
  Person { id: @id, client: @client.with_header("idempotency-key", key) }
}

pub fn add_person(name: Str, role: Str) -> Person {
  body = json.object().put("name", name).put("role", role).finish()
  id = admin().post("/accounts", body).int_at("id")
  Person { id, client: with_token(name, admin().post("/accounts/{id}/token", "").text_at("token")) }
}

pub fn add_chimney(address: Str) -> Int {
  body = json.object().put("address", address).put("label", "North").finish()
  admin().post("/chimneys", body).int_at("id")
}

pub fn add_flue(chimney: Int, label: Str) -> Int {
  admin().post("/chimneys/{chimney}/flues", json.object().put("label", label).finish()).int_at("id")
}

pub fn register_appliance(flue: Int, manager: Person, label: Str, owner: Str) -> Reply {
  body = json.object().put("label", label).put("owner", owner).put("manager_id", manager.id)
  admin().post("/flues/{flue}/appliances", body.finish())
}

// Returns the new appliance's id.
pub fn connect_appliance(flue: Int, manager: Person, owner: Str = "Flat 1") -> Int {
  register_appliance(flue, manager, "Boiler", owner).int_at("id")
}

pub fn qualify(
  sweep: Person,
  first_day: Str = "2027-01-01",
  last_day: Str = "2029-12-31",
) -> Reply {
  body = json.object().put("first_day", first_day).put("last_day", last_day)
  admin().post("/qualifications", body.put("sweep_id", sweep.id).finish())
}

pub fn withdraw(qualification: Int, from: Str, all: Bool? = none) -> Reply {
  var body = json.object().put("from", from)
  if all is some(is_all) { body = body.put("all", is_all) }
  admin().post("/qualifications/{qualification}/withdrawal", body.finish())
}

// The three `send_` helpers leave the clock alone, for requests that race or that a test times.
pub fn send_inspection(sweep: Person, flue: Int, finding: Str, at: Str? = none) -> Reply {
  var body = json.object().put("finding", finding)
  if at is some(moment) { body = body.put("inspected_at", moment) }
  sweep.client.post("/flues/{flue}/inspections", body.finish())
}

pub fn send_repair(repairer: Person, flue: Int, at: Str? = none) -> Reply {
  var body = json.object().put("description", "Relined")
  if at is some(moment) { body = body.put("repaired_at", moment) }
  repairer.client.post("/flues/{flue}/repairs", body.finish())
}

pub fn send_move(repairer: Person, appliance: Int, from: Int, to: Int, at: Str? = none) -> Reply {
  repairer.client.post("/appliances/{appliance}/moves", move_body(from, to, at))
}

pub fn move_body(from: Int, to: Int, at: Str? = none) -> Text {
  var body = json.object().put("from_flue_id", from).put("to_flue_id", to)
  if at is some(moment) { body = body.put("moved_at", moment) }
  body.put("description", "Reconnected").finish()
}

// `inspect`, `repair` and `move` first let a minute pass, so work with no `at` follows the last.
pub fn inspect(sweep: Person, flue: Int, finding: Str, at: Str? = none) -> Reply {
  move_clock(1m)
  send_inspection(sweep, flue, finding, at)
}

pub fn repair(repairer: Person, flue: Int, at: Str? = none) -> Reply {
  move_clock(1m)
  send_repair(repairer, flue, at)
}

pub fn move(repairer: Person, appliance: Int, from: Int, to: Int, at: Str? = none) -> Reply {
  move_clock(1m)
  send_move(repairer, appliance, from, to, at)
}

// Returns the id of an inspection that passed.
pub fn pass(sweep: Person, flue: Int, at: Str? = none) -> Int {
  inspect(sweep, flue, "passed", at).int_at("inspection.id")
}

// With no appliance, it certifies the flue.
pub fn certify(sweep: Person, inspection: Int, appliance: Int? = none) -> Reply {
  var body = json.object()
  if appliance is some(id) { body = body.put("appliance_id", id) }
  sweep.client.post("/inspections/{inspection}/certificates", body.finish())
}

pub fn hand_over(appliance: Int, manager: Person, owner: Str? = none, key: Str? = none) -> Reply {
  var body = json.object().put("manager_id", manager.id), client = admin()
  if owner is some(name) { body = body.put("owner", name) }
  if key is some(text) { client = client.with_header("idempotency-key", text) }
  client.post("/appliances/{appliance}/handover", body.finish())
}

pub fn retire(appliance: Int) -> Reply { admin().post("/appliances/{appliance}/retirement", "") }

// Returns the code of a reply that has to be a 409.
pub fn conflict(reply: Reply) -> Text {
  expect reply.status() == 409
  reply.text_at("code")
}

pub fn standing(flue: Int) -> Text { admin().get("/flues/{flue}").text_at("standing") }

// A flue with a boiler on it, and a person in each role. The sweep isn't qualified yet.
pub data Site {
  chimney: Int,
  flue: Int,
  boiler: Int,
  manager: Person,
  sweep: Person,
  repairer: Person,
}

pub fn add_site() -> Site {
  manager = add_person("meg", "manager")
  (sweep, repairer) = (add_person("sam", "sweep"), add_person("rob", "repairer"))
  chimney = add_chimney("1 Mill Lane")
  flue = add_flue(chimney, "A")
  Site { chimney, flue, boiler: connect_appliance(flue, manager), manager, sweep, repairer }
}

// Adds flues that were found dangerous and repaired, and that the site's sweep passed on
// February 3. The sweep has to be qualified for that day.
pub fn load_cleared_flues(site: Site, count: Int) {
  with db.Pool = db.new_pool(), db.Db = test_db.of_scene() {
    db.transaction(tx => {
      flues = tx.execute_all<Int>("""
        insert into flue (chimney_id, label)
        select {site.chimney}, n from generate_series(1, {count}::int) n returning id
        """)
      tx.execute("""
        insert into inspection (flue_id, sweep_id, finding, notes, inspected_at, day)
        select id, {site.sweep.id}, 'dangerous', '', '2027-02-01T10:00:00Z', '2027-02-01'
        from unnest({flues}::bigint[]) id
        """)
      tx.execute("""
        insert into repair (flue_id, repairer_id, description, repaired_at, day)
        select id, {site.repairer.id}, 'Relined', '2027-02-02T10:00:00Z', '2027-02-02'
        from unnest({flues}::bigint[]) id
        """)
      tx.execute("""
        insert into inspection (flue_id, sweep_id, finding, notes, inspected_at, day)
        select id, {site.sweep.id}, 'passed', '', '2027-02-03T10:00:00Z', '2027-02-03'
        from unnest({flues}::bigint[]) id
        """)
      tx.execute("analyze flue, inspection, repair")
    })
  }
}
