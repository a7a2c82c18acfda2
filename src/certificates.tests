import keys
import server/scenarios { day, move_clock }
import ./desk { Person, Site, add_person, add_site, certify, inspect, pass, with_server }

with scenarios
with Keys, keys.KeyChecks = desk.fake_keys()

fn status_at(viewer: Person, path: Str) -> Text { viewer.client.get(path).text_at("status") }

test "certificates are suspended with their flue, and resume when it's cleared" {
  with_server(() => {
    Site { chimney, flue, boiler, manager, sweep, repairer } = add_site()
    next_flue = desk.add_flue(chimney, "B")
    expect status_at(manager, "/appliances/{boiler}") == "uncertified"

    passed = pass(sweep, flue)
    (of_flue, of_boiler) = (certify(sweep, passed), certify(sweep, passed, boiler))
    of_next_flue = certify(sweep, pass(sweep, next_flue))
    paths = [
      "/certificates/{of_flue.int_at("id")}",
      "/certificates/{of_boiler.int_at("id")}",
      "/appliances/{boiler}",
    ]
    expect paths.all(path => status_at(manager, path) == "valid")

    _ = inspect(sweep, flue, "dangerous")
    expect paths.all(path => status_at(manager, path) == "suspended")
    expect status_at(sweep, "/certificates/{of_next_flue.int_at("id")}") == "valid"

    _ = (desk.qualify(sweep), desk.repair(repairer, flue))
    expect paths.all(path => status_at(manager, path) == "suspended")
    _ = pass(sweep, flue)
    expect paths.all(path => status_at(manager, path) == "valid")
  })
}

test "a certificate lasts 365 days from its inspection, and a new one renews it" {
  with_server(() => {
    Site { flue, boiler, manager, sweep, .. } = add_site()
    issued = certify(sweep, pass(sweep, flue, "2026-03-02T10:00:00Z"), boiler)
    expect issued.text_at("valid_until") == "2027-03-01" and issued.text_at("status") == "valid"

    move_clock(day)
    expect status_at(manager, "/appliances/{boiler}") == "expired"
    expect certify(sweep, issued.int_at("inspection_id")).text_at("code") == "too_old"

    _ = certify(sweep, pass(sweep, flue), boiler)
    expect status_at(manager, "/appliances/{boiler}") == "valid"
    expect status_at(manager, "/certificates/{issued.int_at("id")}") == "expired"
  })
}

test "a certificate needs the latest inspection to have passed, on a flue that's clear" {
  with_server(() => {
    Site { flue, sweep, .. } = add_site()
    first = pass(sweep, flue, "2027-02-01T10:00:00Z")
    failed = inspect(sweep, flue, "defective", each("2027-02-01T10:00:00Z", "2027-02-02T10:00:00Z"))
    expect certify(sweep, failed.int_at("inspection.id")).text_at("code") == "not_passed"
    expect certify(sweep, first).text_at("code") == "superseded"

    _ = inspect(sweep, flue, "dangerous")
    expect certify(sweep, pass(sweep, flue)).text_at("code") == "flue_suspended"
  })
}

test "a later pass supersedes an earlier one, whichever was entered first" {
  with_server(() => {
    Site { chimney, flue, boiler, sweep, repairer, .. } = add_site()
    sue = add_person("sue", "sweep")
    first = pass(sweep, flue, "2027-02-01T10:00:00Z")
    latest = pass(sue, flue, "2027-02-01T11:00:00Z")
    entered_late = pass(sweep, flue, "2027-02-01T10:30:00Z")
    for earlier in [first, entered_late] {
      expect certify(sweep, earlier).text_at("code") == "superseded"
      expect certify(sweep, earlier, boiler).text_at("code") == "superseded"
    }

    // None of these supersedes it: a pass at the same moment, a repair, and the next flue's pass.
    _ = pass(sweep, flue, "2027-02-01T11:00:00Z")
    _ = (desk.repair(repairer, flue), pass(sweep, desk.add_flue(chimney, "B")))
    expect certify(sue, latest).status() == 201
  })
}

test "a sweep certifies once, on their own inspection, and only what's on that flue" {
  with_server(() => {
    Site { chimney, flue, boiler, manager, sweep, repairer } = add_site()
    elsewhere = desk.connect_appliance(desk.add_flue(chimney, "B"), manager)
    passed = pass(sweep, flue)
    for person in [add_person("sue", "sweep"), manager, repairer, add_person("ada", "admin")] {
      expect certify(person, passed).status() == 403
    }

    expect certify(sweep, 99).status() == 404
    expect certify(sweep, passed, elsewhere).text_at("field") == "appliance_id"
    for appliance in [none, some(boiler)] {
      expect certify(sweep, passed, appliance).status() == 201
      expect certify(sweep, passed, appliance).text_at("code") == "already_certified"
    }
  })
}

test "a manager sees the certificates of their own appliances and flues alone" {
  with_server(() => {
    Site { chimney, flue, boiler, manager, sweep, .. } = add_site()
    stove = desk.connect_appliance(flue, add_person("max", "manager"))
    passed = pass(sweep, flue)
    _ = (certify(sweep, passed), certify(sweep, passed, boiler))
    others = [
      certify(sweep, passed, stove),
      certify(sweep, pass(sweep, desk.add_flue(chimney, "B"))),
    ]

    expect manager.client.get("/certificates").int_at("items.size") == 2
    expect manager.client.get("/certificates?appliance_id={boiler}").int_at("items.size") == 1
    expect sweep.client.get("/certificates?flue_id={flue}").int_at("items.size") == 3
    expect others.all(
      other => manager.client.get("/certificates/{other.int_at("id")}").status() == 404
    )
  })
}

test "a retry isn't told that a certificate is valid once it's been suspended" {
  with_server(() => {
    Site { flue, sweep, .. } = add_site()
    passed = pass(sweep, flue)
    retrier = sweep.with_key("k")
    first = certify(retrier, passed)
    _ = inspect(sweep, flue, "dangerous")
    again = certify(retrier, passed)
    expect again.int_at("id") == first.int_at("id") and again.text_at("status") == "suspended"
  })
}
