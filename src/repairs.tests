import keys
import server/scenarios { move_clock }
import ./desk { Site, add_person, add_site, inspect, qualify, repair, with_server }

with scenarios
with Keys, keys.KeyChecks = desk.fake_keys()

test "a flue is cleared by a repair and then a qualified pass, and its manager sees what's next" {
  with_server(() => {
    Site { flue, manager, sweep, repairer, .. } = add_site()
    apprentice = add_person("abe", "sweep")
    _ = qualify(sweep)
    _ = inspect(apprentice, flue, "dangerous")
    expect inspect(sweep, flue, "passed").text_at("standing") == "awaiting_repair"

    expect repair(repairer, flue).text_at("standing") == "awaiting_reinspection"
    listed = manager.client.get("/appliances?suspended=true")
    expect listed.text_at("items.0.flue.standing") == "awaiting_reinspection"

    expect inspect(apprentice, flue, "passed").text_at("standing") == "awaiting_reinspection"
    expect inspect(sweep, flue, "passed").text_at("standing") == "clear"
    expect manager.client.get("/appliances?suspended=true").int_at("items.size") == 0
  })
}

test "work on another flue, or from before the latest danger, doesn't count" {
  with_server(() => {
    Site { chimney, flue, sweep, repairer, .. } = add_site()
    next_flue = desk.add_flue(chimney, "B")
    _ = qualify(sweep)
    _ = inspect(sweep, flue, "dangerous", "2027-02-01T10:00:00Z")
    _ = repair(repairer, flue, "2027-02-02T10:00:00Z")
    _ = inspect(sweep, flue, "dangerous", "2027-02-10T10:00:00Z")
    _ = repair(repairer, flue, "2027-02-09T10:00:00Z")
    expect repair(repairer, next_flue).text_at("standing") == "clear"
    expect inspect(sweep, flue, "passed").text_at("standing") == "awaiting_repair"
  })
}

test "the sweep has to have been qualified on the local day of the reinspection" {
  desk.with_server_in("JST-9", () => {
    Site { flue, sweep, repairer, .. } = add_site()
    _ = qualify(sweep, "2027-02-10", "2027-02-20")
    _ = inspect(sweep, flue, "dangerous", "2027-02-01T10:00:00+09:00")
    _ = repair(repairer, flue, "2027-02-02T10:00:00+09:00")
    for at in ["2027-02-09T23:59:59+09:00", "2027-02-21T00:00:00+09:00"] {
      expect inspect(sweep, flue, "passed", at).text_at("standing") == "awaiting_reinspection"
    }

    // The qualification has run out since, which doesn't matter.
    at = each("2027-02-10T00:00:00+09:00", "2027-02-20T23:59:59+09:00")
    expect inspect(sweep, flue, "passed", at).text_at("standing") == "clear"
  })
}

test "only a repairer logs a repair, and only of the past" {
  with_server(() => {
    Site { flue, manager, sweep, repairer, .. } = add_site()
    for person in [manager, sweep, add_person("ada", "admin")] {
      expect repair(person, flue).status() == 403
    }

    expect repair(repairer, 99).status() == 404
    expect repair(repairer, flue, "2027-03-01T10:00:00Z").text_at("field") == "repaired_at"
    expect repairer.client.post("/flues/{flue}/repairs", `{"description":""}`).status() == 400
    expect repair(repairer, flue).status() == 201

    listed = sweep.client.get("/flues/{flue}/repairs")
    expect listed.int_at("items.size") == 1 and listed.int_at("items.0.repairer_id") == repairer.id
    expect manager.client.get("/flues/{flue}/repairs").status() == 403
  })
}

test "a repair that's retried after the weekend doesn't count for a danger found in between" {
  with_server(() => {
    Site { flue, sweep, repairer, .. } = add_site()
    _ = (qualify(sweep), inspect(sweep, flue, "dangerous"))
    retrier = repairer.with_key("k")
    first = repair(retrier, flue)
    _ = inspect(sweep, flue, "dangerous")

    move_clock(72h)
    again = repair(retrier, flue)
    expect inspect(sweep, flue, "passed").text_at("standing") == "awaiting_repair"
    expect again.int_at("repair.id") == first.int_at("repair.id")
  })
}
