// What has to hold for every kind of write. Add a new route that saves to `Write`.
import json
import keys
import server/scenarios { Reply, TestClient, checkpoint, day, move_clock }
import server/test_db
import ./desk { Site, add_site, admin, with_server }

with scenarios
with Keys, keys.KeyChecks = desk.fake_keys()

// Giving out a token is left out, since it's meant to be done each time that it's sent.
type Write =
  | account
  | chimney
  | flue
  | appliance
  | qualification
  | withdrawal
  | withdrawal_of_all
  | inspection
  | repair
  | certificate
  | move
  | retirement
  | handover

data Request { client: TestClient, path: Text, body: Text }

// A site whose sweep has the first qualification, and has made the first inspection.
fn passed_site() -> Site {
  site = add_site()
  _ = (desk.qualify(site.sweep), desk.pass(site.sweep, site.flue))
  site
}

// Returns a request that succeeds on a `passed_site`.
fn request_for(write: Write, site: Site) -> Request {
  Site { chimney, flue, boiler, manager, sweep, repairer } = site
  appliance = json.object().put("label", "Oven").put("owner", "Flat 2")
  term = json.object().put("first_day", "2027-01-01").put("last_day", "2027-12-31")
  match write {
    :account => request(admin(), "/accounts", `{"name":"Sue","role":"sweep"}`)
    :chimney => request(admin(), "/chimneys", `{"address":"2 Mill Lane","label":"North"}`)
    :flue => request(admin(), "/chimneys/{chimney}/flues", `{"label":"B"}`)
    :appliance =>
      request(admin(), "/flues/{flue}/appliances", appliance.put("manager_id", manager.id).finish())
    :qualification => request(admin(), "/qualifications", term.put("sweep_id", sweep.id).finish())
    :withdrawal => request(admin(), "/qualifications/1/withdrawal", `{"from":"2027-01-01"}`)
    :withdrawal_of_all =>
      request(admin(), "/qualifications/1/withdrawal", `{"from":"2027-01-01","all":true}`)
    :inspection => request(sweep.client, "/flues/{flue}/inspections", `{"finding":"passed"}`)
    :repair => request(repairer.client, "/flues/{flue}/repairs", `{"description":"Relined"}`)
    :certificate => request(sweep.client, "/inspections/1/certificates", `{}`)
    :move => {
      body = desk.move_body(flue, desk.add_flue(chimney, "B"))
      request(repairer.client, "/appliances/{boiler}/moves", body)
    }
    :retirement => request(admin(), "/appliances/{boiler}/retirement", `{}`)
    :handover => {
      body = json.object().put("manager_id", manager.id).put("owner", "Flat 9").finish()
      request(admin(), "/appliances/{boiler}/handover", body)
    }
  }
}

fn request(take client: TestClient, path: Str, body: Str) -> Request {
  Request { client, path, body }
}

fn Request.send(self, key: Str) -> Reply {
  @client.with_header("idempotency-key", key).post(@path, @body)
}

test "a retry saves nothing, however late it comes" {
  set_time_limit(5m)
  write = each(Write.all)
  with_server(() => {
    retried = request_for(write, passed_site())
    first = retried.send("k")
    is_update = write is :withdrawal | :withdrawal_of_all | :retirement | :handover
    expect first.status() == if is_update { 200 } else { 201 }

    saved = test_db.read_rows()
    for delay in [1m, 25h, day * 30, day * 3650] {
      move_clock(delay)
      again = retried.send("k")
      expect test_db.read_rows() == saved

      // A certificate's retry isn't given the first reply. certificates.tests has what it gets.
      if write is not :certificate {
        expect again.status() == first.status() and again.body == first.body
      }
    }
  })
}

// Whoever sends a field that the route doesn't know meant something that it won't do.
test "no write is done if any of its body would be ignored" {
  set_time_limit(5m)
  write = each(Write.all.map(kind => some(kind)) + [none])
  with_server(() => {
    site = passed_site()
    for_token = request(admin(), "/accounts/{site.manager.id}/token", `{}`)
    Request { client, path, body } = if write is some(kind) {
      request_for(kind, site)
    } else {
      for_token
    }

    var with_stray_field = json.decode<json.Tree>(body)
    expect with_stray_field.put("effective_at", :text("2027-04-01T00:00:00Z"))

    saved = test_db.read_rows()
    for sent in [with_stray_field.json(), "[{body}]", "{body} and more", "tomorrow"] {
      expect client.post(path, sent).status() == 400 and test_db.read_rows() == saved
    }

    expect client.post(path, body).status() < 300
  })
}

test "an idempotency key is one caller's, for one request, and can't be empty" {
  with_server(() => {
    site = passed_site()
    passed = request_for(:inspection, site)
    first = passed.send("k").int_at("inspection.id")

    expect passed.send("j").int_at("inspection.id") != first
    by_sue = Request { ..copy passed, client: desk.add_person("sue", "sweep").client }
    expect by_sue.send("k").int_at("inspection.id") != first

    danger = Request { ..copy passed, body: `{"finding":"dangerous"}` }
    next_door = Request {
      ..copy passed,
      path: "/flues/{desk.add_flue(site.chimney, "B")}/inspections",
    }

    for other in [danger, next_door] { expect other.send("k").text_at("code") == "key_reused" }
    expect passed.send(" ").text_at("code") == "odd_key"
  })
}

// Returns how many calls the write makes to the database, when its sweep has cleared that many
// flues, and has a further qualification for every ten.
fn calls_for(write: Write, flues: Int) -> Int {
  var calls = 0
  with_server(() => {
    site = passed_site()
    desk.load_cleared_flues(site, flues)

    // Each scene sends as many requests, so that the write meets a connection in the same state.
    sue = desk.add_person("sue", "sweep")
    for n in 0..10 {
      _ = desk.qualify(if n < flues / 10 { site.sweep } else { sue }, "2028-01-01")
    }

    before = checkpoint().requests
    expect request_for(write, site).send("k").status() < 300
    calls = checkpoint().requests - before
  })

  calls
}

// A write that takes longer for each row loses to every other once the database is some way off.
test "no write makes more calls to the database as the register grows" {
  set_time_limit(5m)
  write = each(Write.all)
  expect calls_for(write, flues: 100) == calls_for(write, flues: 1)
}
