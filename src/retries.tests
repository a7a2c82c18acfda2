// What the retry of an inspection or a repair is told. writes.tests has what holds for every write.
import keys
import sql
import server/scenarios { Reply, day, move_clock }
import server/test_db
import ./database
import ./desk { Site, add_site, inspect, qualify, repair, with_server }
import ./main

with scenarios
with Keys, keys.KeyChecks = desk.fake_keys()

fn is_repeat_of(again: Reply, first: Reply, record: Str) -> Bool {
  again.status() == 201
    and again.header("x-already-done") == "1"
    and again.json_at(record) == first.json_at(record)
}

test "a retried pass or repair is told of a danger that's been found since" {
  with_server(() => {
    Site { flue, sweep, repairer, .. } = add_site()
    _ = (qualify(sweep), inspect(sweep, flue, "dangerous"))
    repaired = repair(repairer.with_key("r"), flue)
    passed = inspect(sweep.with_key("p"), flue, "passed")
    expect passed.text_at("standing") == "clear"
    _ = inspect(sweep, flue, "dangerous")

    for delay in [0s, day * 30] {
      move_clock(delay)
      passed_again = inspect(sweep.with_key("p"), flue, "passed")
      expect is_repeat_of(passed_again, passed, "inspection")
      expect passed_again.text_at("standing") == "awaiting_repair"

      repaired_again = repair(repairer.with_key("r"), flue)
      expect is_repeat_of(repaired_again, repaired, "repair")
      expect repaired_again.text_at("standing") == "awaiting_repair"
    }

    expect sweep.client.get("/flues/{flue}/inspections").int_at("items.size") == 3
    expect sweep.client.get("/flues/{flue}/repairs").int_at("items.size") == 1
  })
}

test "a retried danger is told that the flue has been cleared, and leaves it so" {
  with_server(() => {
    Site { flue, sweep, repairer, .. } = add_site()
    _ = qualify(sweep)
    found = inspect(sweep.with_key("d"), flue, "dangerous")
    _ = (repair(repairer, flue), desk.pass(sweep, flue))

    again = inspect(sweep.with_key("d"), flue, "dangerous")
    expect is_repeat_of(again, found, "inspection") and again.text_at("standing") == "clear"
    expect desk.standing(flue) == "clear"
  })
}

// An earlier build saved this when account 3 passed flue 1 with the key "p", and was told `clear`.
// Keys last for good, so every build has to recognize it.
const earlier_key: Sql = """
  insert into acted_once (who, key, sum, status, rank, until_ms, response) values (
    '3',
    chr(10) || chr(10) || '7b1c2d229d835b1767c47ccb870b7c462f59a9dfbf635b030fbb7a64aba21b2e',
    decode('a3658649dc7a5ba6dd9dfa4f1da4d11e8d8b18ca323d5c192f708d507442682b', 'hex'),
    201, 0, 2803891840464, decode('
    6b6570743151a5d1e89d5027ccec9313d2a33ffc77ef626118a706a8eddd38630c58d771d70adfda2521d2beb445
    2ea810885fde8e7b302798dbb3bf30b3949ee0f19eee8fc0867712aeaca24f0b11a33382c142d0a95d127575f07f
    3618ae65126df19d0a6a1a40a83fc69dbd31aabdb839827513c51c828f595f62d7015067b9fb4af9f72797193d83
    b9d4b8ebc00386cd01e2b24db1138957eeb7d52176a6d938b7efbd8211ed64b35abe0b07c37cc5d00496c0bd4909
    47a36f6a7044002ebb7d9be645fd8b1109edc5272c730c17bce7bb815a3c81ff44de407aa14a7638fa28549612f0
    0feb517274ef6998075e13666b9cb820a2a90e26c3040541fdd0d5c0430f2a80e51e1bc484f65db63ce8c6f572be
    eae474ea6af5e75f5898387f4de2ba0130f70d89eae8a26a0ea337e7e45c9185bc5390fcb147aaecb8a9f86a8957
    b7a6a9ca23aa1e264e81a1f8b843cc36
    ', 'hex'))
  """

test "a key that an earlier build saved gets its record, and the standing as it is now" {
  test_db.run(main.main, database.Migrations.steps, inserts: [earlier_key], () => {
    Site { flue, sweep, .. } = add_site()
    _ = (desk.pass(sweep, flue), inspect(sweep, flue, "dangerous"))
    saved = test_db.read_rows()

    again = inspect(sweep.with_key("p"), flue, "passed")
    expect again.status() == 201 and test_db.read_rows() == saved
    expect again.text_at("inspection.inspected_at") == "2027-03-01T09:04:00.459842Z"
    expect again.text_at("standing") == "awaiting_repair"
  })
}

test "whatever fails, a retry isn't given the standing that its first reply had" {
  set_time_limit(5m)
  with_server(() => {
    Site { flue, sweep, .. } = add_site()
    retrier = sweep.with_key("p")
    expect desk.send_inspection(retrier, flue, "passed").text_at("standing") == "clear"
    _ = inspect(sweep, flue, "dangerous")

    again = simulate(() => desk.send_inspection(retrier, flue, "passed"))
    expect not again.body.contains(`"clear"`)
    if again.end is :status(201) { expect again.text_at("standing") == "awaiting_repair" }
    expect sweep.client.get("/flues/{flue}/inspections").int_at("items.size") == 2
  })
}

fn bad_field(reply: Reply) -> Text {
  expect reply.status() == 400
  reply.text_at("field")
}

test "a bad field is refused before a retired appliance is, and a refusal's retry is the same" {
  with_server(() => {
    Site { flue, boiler, sweep, repairer, .. } = add_site()
    max = desk.add_person("max", "manager")
    _ = desk.retire(boiler)
    expect bad_field(desk.hand_over(boiler, sweep)) == "manager_id"
    expect bad_field(desk.move(repairer, boiler, flue, flue)) == "to_flue_id"

    for _ in 0..2 {
      expect desk.conflict(desk.hand_over(boiler, max, key: "h")) == "retired"
      early = repair(repairer.with_key("r"), flue, "2027-03-02T09:00:00Z")
      expect bad_field(early) == "repaired_at" and not early.body.contains("standing")
    }
  })
}
