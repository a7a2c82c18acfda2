import keys
import server/scenarios
import ./desk { Site, add_person, add_site, admin, connect_appliance, inspect, with_server }

with scenarios
with Keys, keys.KeyChecks = desk.fake_keys()

test "a dangerous finding suspends every appliance on that flue, and none on the next" {
  with_server(() => {
    Site { chimney, flue, boiler, manager, sweep, .. } = add_site()
    neighbor = add_person("max", "manager")
    stove = connect_appliance(flue, neighbor, owner: "Flat 2")
    next_flue = desk.add_flue(chimney, "B")
    next_boiler = connect_appliance(next_flue, manager)

    expect inspect(sweep, flue, "defective").text_at("standing") == "clear"
    expect manager.client.get("/appliances?suspended=true").int_at("items.size") == 0

    expect inspect(sweep, flue, "dangerous").text_at("standing") == "awaiting_repair"
    for (person, appliance) in [(manager, boiler), (neighbor, stove)] {
      listed = person.client.get("/appliances?suspended=true")
      expect listed.int_at("items.size") == 1 and listed.int_at("items.0.id") == appliance
      expect listed.int_at("items.0.flue.id") == flue
      expect listed.text_at("items.0.flue.standing") == "awaiting_repair"
    }

    expect desk.standing(next_flue) == "clear"
    expect manager.client.get("/appliances?suspended=false").int_at("items.0.id") == next_boiler
    expect admin().get("/flues?standing=awaiting_repair").int_at("items.size") == 1

    // An appliance that's connected afterward is suspended too.
    _ = connect_appliance(flue, manager)
    expect manager.client.get("/appliances?suspended=true").int_at("items.size") == 2
  })
}

test "only a sweep records an inspection, and only of the past" {
  with_server(() => {
    Site { flue, manager, sweep, repairer, .. } = add_site()
    for person in [manager, repairer, add_person("ada", "admin")] {
      expect inspect(person, flue, "passed").status() == 403
    }

    expect inspect(sweep, 99, "passed").status() == 404
    expect inspect(sweep, flue, "passed", "2027-03-01T10:00:00Z").text_at("field") == "inspected_at"
    expect inspect(sweep, flue, "passed", "0000-01-01T00:00:00Z").status() == 400
    expect inspect(sweep, flue, "passed", "2027-02-01T10:00:00Z").status() == 201

    listed = repairer.client.get("/flues/{flue}/inspections")
    expect listed.int_at("items.size") == 1 and listed.int_at("items.0.sweep_id") == sweep.id
    expect manager.client.get("/flues/{flue}/inspections").status() == 403
    expect sweep.client.get("/flues/99/inspections").status() == 404
  })
}

test "an inspection's day is the server's, whatever offset the sweep writes" {
  desk.with_server_in("JST-9", () => {
    Site { flue, sweep, .. } = add_site()
    recorded = inspect(sweep, flue, "passed", "2027-02-01T15:30:00-05:00")
    expect recorded.text_at("inspection.day") == "2027-02-02"
  })
}
