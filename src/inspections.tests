import keys
import time
import server/scenarios { checkpoint, day }
import server/test_db
import ./clearance { Kind }
import ./desk { Site, add_person, add_site, admin, connect_appliance, inspect, with_server }

with scenarios
with Keys, keys.KeyChecks = desk.fake_keys()

test "a dangerous finding suspends every appliance on that flue, and none on the next" {
  with_server(() => {
    Site { chimney, flue, boiler, manager, sweep, .. } = add_site()
    neighbor = add_person("max", "manager")
    stove = connect_appliance(flue, neighbor, owner: "Flat 2")
    next_flue = desk.add_flue(chimney, "B")
    next_boiler = connect_appliance(next_flue, manager)

    expect inspect(sweep, flue, "defective").text_at("standing") == "clear"
    expect manager.client.get("/appliances?suspended=true").int_at("items.size") == 0

    expect inspect(sweep, flue, "dangerous").text_at("standing") == "awaiting_repair"
    for (person, appliance) in [(manager, boiler), (neighbor, stove)] {
      listed = person.client.get("/appliances?suspended=true")
      expect listed.int_at("items.size") == 1 and listed.int_at("items.0.id") == appliance
      expect listed.int_at("items.0.flue.id") == flue
      expect listed.text_at("items.0.flue.standing") == "awaiting_repair"
    }

    expect desk.standing(next_flue) == "clear"
    expect manager.client.get("/appliances?suspended=false").int_at("items.0.id") == next_boiler
    expect admin().get("/flues?standing=awaiting_repair").int_at("items.size") == 1

    // An appliance that's connected afterward is suspended too.
    _ = connect_appliance(flue, manager)
    expect manager.client.get("/appliances?suspended=true").int_at("items.size") == 2
  })
}

test "only a sweep records an inspection, and a pass only of the past" {
  with_server(() => {
    Site { flue, manager, sweep, repairer, .. } = add_site()
    for person in [manager, repairer, add_person("ada", "admin")] {
      expect inspect(person, flue, "passed").status() == 403
    }

    expect inspect(sweep, 99, "passed").status() == 404
    expect inspect(sweep, flue, "passed", "2027-03-01T10:00:00Z").text_at("field") == "inspected_at"
    expect inspect(sweep, flue, "passed", "0000-01-01T00:00:00Z").status() == 400
    expect inspect(sweep, flue, "passed", "2027-02-01T10:00:00Z").status() == 201

    listed = repairer.client.get("/flues/{flue}/inspections")
    expect listed.int_at("items.size") == 1 and listed.int_at("items.0.sweep_id") == sweep.id
    expect manager.client.get("/flues/{flue}/inspections").status() == 403
    expect sweep.client.get("/flues/99/inspections").status() == 404
  })
}

test "an inspection's day is the server's, whatever offset the sweep writes" {
  desk.with_server_in("JST-9", () => {
    Site { flue, sweep, .. } = add_site()
    recorded = inspect(sweep, flue, "passed", "2027-02-01T15:30:00-05:00")
    expect recorded.text_at("inspection.day") == "2027-02-02"
  })
}

// When `inspect` or `repair` will send its work, if it's called next.
fn next_sending() -> Moment { Moment.from_ms(checkpoint().at) + 1m }

fn ahead(lead: Duration) -> Text { "{next_sending() + lead}" }

fn is_on_receipt(at: Str, sent: Moment) -> Bool {
  time.parse(at) is some(moment) and sent <= moment < sent + 50ms
}

test "a danger from a clock that's two seconds fast suspends the boiler" {
  with_server(() => {
    Site { flue, boiler, manager, sweep, .. } = add_site()
    expect desk.certify(sweep, desk.pass(sweep, flue), boiler).text_at("status") == "valid"

    sent = next_sending()
    found = inspect(sweep, flue, "dangerous", ahead(2s))
    expect found.status() == 201 and found.text_at("standing") == "awaiting_repair"
    expect is_on_receipt(found.text_at("inspection.inspected_at"), sent)
    expect manager.client.get("/appliances/{boiler}").text_at("status") == "suspended"
  })
}

test "a danger that's dated a year ahead is found today, so it can be cleared today" {
  with_server(() => {
    Site { flue, sweep, repairer, .. } = add_site()
    _ = desk.qualify(sweep)
    found = inspect(sweep, flue, "dangerous", ahead(day * 366))
    expect found.status() == 201 and found.text_at("inspection.day") == "2027-03-01"
    expect desk.repair(repairer, flue).text_at("standing") == "awaiting_reinspection"
    expect inspect(sweep, flue, "passed").text_at("standing") == "clear"
  })
}

test "a defect that's dated ahead is recorded, but a pass or a repair isn't" {
  with_server(() => {
    Site { flue, sweep, repairer, .. } = add_site()
    _ = (desk.qualify(sweep), inspect(sweep, flue, "dangerous"), desk.repair(repairer, flue))
    saved = test_db.read_rows()
    expect inspect(sweep, flue, "passed", ahead(1h)).status() == 400
    expect desk.repair(repairer, flue, ahead(1h)).status() == 400
    expect test_db.read_rows() == saved and desk.standing(flue) == "awaiting_reinspection"

    found = inspect(sweep, flue, "defective", ahead(1h))
    expect found.status() == 201 and found.text_at("standing") == "awaiting_repair"
  })
}

test "a finding whose time can't be read is refused" {
  with_server(() => {
    Site { flue, sweep, .. } = add_site()
    for finding in ["passed", "defective", "dangerous"] {
      for at in ["tomorrow", "2028-02-30T10:00:00Z", "2028-03-01"] {
        expect inspect(sweep, flue, finding, at).status() == 400
      }
    }

    expect sweep.client.get("/flues/{flue}/inspections").int_at("items.size") == 0
  })
}

// How many seconds fast a clock is, from ten years slow to the year 9999.
type Lead = Int where -315_000_000 <= it <= 251_598_400_000

test "whatever a worker's clock says, no fault is lost and no work is dated ahead" (lead: Lead) {
  set_time_limit(5m)
  desk.with_server_in("JST-9", () => {
    Site { chimney, sweep, repairer, .. } = add_site()
    for kind in Kind.all {
      flue = desk.add_flue(chimney, kind.name)
      (sent, given) = (next_sending(), ahead(1s * lead))
      (reply, list, field) = if kind is :repair {
        (desk.repair(repairer, flue, given), "repairs", "repaired_at")
      } else {
        (inspect(sweep, flue, kind.name, given), "inspections", "inspected_at")
      }

      saved = sweep.client.get("/flues/{flue}/{list}")
      expect desk.standing(flue) == if kind is :dangerous { "awaiting_repair" } else { "clear" }
      if lead > 0 and kind is :passed | :repair {
        expect reply.status() == 400 and saved.int_at("items.size") == 0
        continue
      }

      expect reply.status() == 201 and saved.int_at("items.size") == 1
      at = saved.text_at("items.0.{field}")
      if lead > 0 {
        expect is_on_receipt(at, sent) and saved.text_at("items.0.day") == "2027-03-01"
      } else {
        expect at == given
      }
    }
  })
}
