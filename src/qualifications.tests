import keys
import tasks
import server/scenarios { set_peer, wait }
import server/test_db
import ./desk { Person, Site, add_person, add_site, inspect, qualify, repair, with_server }

with scenarios
with Keys, keys.KeyChecks = desk.fake_keys()

test "only an administrator qualifies anyone, and only a sweep" {
  with_server(() => {
    (sam, rob) = (add_person("sam", "sweep"), add_person("rob", "repairer"))
    own = `{"first_day":"2027-01-01","last_day":"2027-12-31","sweep_id":` + "{sam.id}}"
    expect sam.client.post("/qualifications", own).status() == 403
    expect qualify(rob).status() == 400
    expect qualify(sam, "2027-03-02", "2027-03-01").status() == 400
    expect qualify(sam, "0000-01-01", "2027-03-01").status() == 400
    expect qualify(sam, "2027-03-01", "2027-03-01").status() == 201
    expect sam.client.get("/qualifications?sweep_id={sam.id}").int_at("items.size") == 1
    expect sam.client.get("/qualifications?sweep_id={rob.id}").int_at("items.size") == 0
  })
}

test "a second withdrawal can't give days back" {
  with_server(() => {
    id = qualify(add_person("sam", "sweep")).int_at("id")
    expect desk.withdraw(id, "2027-06-01").text_at("withdrawn_from") == "2027-06-01"
    expect desk.withdraw(id, "2027-07-01").text_at("withdrawn_from") == "2027-06-01"
    expect desk.withdraw(id, "2027-05-01").text_at("withdrawn_from") == "2027-05-01"
    expect desk.withdraw(99, "2027-05-01").status() == 404
    expect desk.withdraw(99, "2027-01-01", all: true).status() == 404
  })
}

// They get the ids 1, 2 and 3.
fn qualify_twice_and_renew(sweep: Person) {
  for year in [2026, 2026, 2027] { _ = qualify(sweep, "{year}-01-01", "{year}-12-31") }
}

test "a withdrawal says which of the sweep's other qualifications still count" {
  with_server(() => {
    qualify_twice_and_renew(add_person("sam", "sweep"))
    _ = qualify(add_person("sue", "sweep"))
    expect desk.withdraw(1, "2026-12-01").body
      == `{"id":1,"sweep_id":2,"first_day":"2026-01-01","last_day":"2026-12-31",`
        + `"withdrawn_from":"2026-12-01","others":[2,3]}`

    again = desk.withdraw(1, "2027-01-01")
    expect again.json_at("others") == "[3]" and again.text_at("withdrawn_from") == "2026-12-01"

    // The first counts until November 30, and the third, once it's withdrawn, on no day at all.
    expect desk.withdraw(3, "2026-12-31").json_at("others") == "[2]"
    expect desk.withdraw(2, "2026-12-01").json_at("others") == "[]"
    expect desk.withdraw(2, "2026-11-30").json_at("others") == "[1]"
  })
}

// Returns each qualification's `withdrawn_from`, as JSON.
fn withdrawal_days() -> List<Text> {
  listed = desk.admin().get("/qualifications")
  List.filled_by(listed.int_at("items.size"), at => listed.json_at("items.{at}.withdrawn_from"))
}

// Adds a flue that was found dangerous and repaired, and that this sweep passed on that day.
fn add_cleared_flue(site: Site, label: Str, sweep: Person, day: Str) -> Int {
  flue = desk.add_flue(site.chimney, label)
  _ = inspect(sweep, flue, "dangerous", "2026-11-01T10:00:00Z")
  _ = repair(site.repairer, flue, "2026-11-02T10:00:00Z")
  expect inspect(sweep, flue, "passed", "{day}T10:00:00Z").text_at("standing") == "clear"
  flue
}

test "withdrawing all of a sweep's qualifications undoes their clearances from that day on" {
  with_server(() => {
    site = add_site()
    (sam, sue) = (site.sweep, add_person("sue", "sweep"))
    qualify_twice_and_renew(sam)
    _ = qualify(sue)
    flues = [
      add_cleared_flue(site, "Flue A", sam, "2026-11-30"),
      add_cleared_flue(site, "Flue B", sam, "2026-12-01"),
      add_cleared_flue(site, "Flue C", sam, "2027-01-04"),
      add_cleared_flue(site, "Flue D", sue, "2027-01-04"),
    ]

    withdrawn = desk.withdraw(1, "2026-12-01", all: true)
    expect withdrawn.int_at("id") == 1 and withdrawn.json_at("others") == "[]"
    expect withdrawal_days() == [`"2026-12-01"`, `"2026-12-01"`, `"2026-12-01"`, "null"]
    expect flues.map(flue => desk.standing(flue))
      == ["clear", "awaiting_reinspection", "awaiting_reinspection", "clear"]

    // A qualification that's recorded afterward counts as usual.
    _ = qualify(sam, "2027-01-01", "2027-12-31")
    expect flues.map(flue => desk.standing(flue))
      == ["clear", "awaiting_reinspection", "clear", "clear"]
  })
}

test "a withdrawal of all keeps an earlier withdrawal, and its retry spares a new qualification" {
  with_server(() => {
    sam = add_person("sam", "sweep")
    qualify_twice_and_renew(sam)
    _ = desk.withdraw(2, "2026-06-01", all: false)
    client = desk.admin().with_header("idempotency-key", "k")
    (path, body) = ("/qualifications/3/withdrawal", `{"from":"2027-02-01","all":true}`)
    first = client.post(path, body)

    _ = qualify(sam)
    expect client.post(path, body).body == first.body
    expect withdrawal_days() == [`"2027-02-01"`, `"2026-06-01"`, `"2027-02-01"`, "null"]
  })
}

// The sweep passes the repaired flue on February 3.
fn reinspected_site() -> Site {
  site = add_site()
  _ = inspect(site.sweep, site.flue, "dangerous", "2027-02-01T10:00:00Z")
  _ = repair(site.repairer, site.flue, "2027-02-02T10:00:00Z")
  _ = inspect(site.sweep, site.flue, "passed", "2027-02-03T10:00:00Z")
  site
}

test "a qualification that's recorded late counts for the days that it covers" {
  with_server(() => {
    Site { flue, sweep, .. } = reinspected_site()
    _ = qualify(sweep, "2027-02-04", "2027-12-31")
    expect desk.standing(flue) == "awaiting_reinspection"
    _ = qualify(sweep, "2027-02-03", "2027-02-03")
    expect desk.standing(flue) == "clear"
  })
}

test "a withdrawal undoes a clearance only if it reaches back to that day" {
  with_server(() => {
    Site { flue, sweep, .. } = reinspected_site()
    id = qualify(sweep).int_at("id")
    _ = desk.withdraw(id, "2027-02-04")
    expect desk.standing(flue) == "clear"
    _ = desk.withdraw(id, "2027-02-03")
    expect desk.standing(flue) == "awaiting_reinspection"
  })
}

test "a withdrawal that reaches 2,000 flues gets through while other sweeps are working" {
  set_time_limit(5m)
  all = each(false, true)
  with_server(() => {
    site = add_site()
    if all { qualify_twice_and_renew(site.sweep) }
    id = qualify(site.sweep).int_at("id")
    desk.load_cleared_flues(site, 2_000)
    sue = add_person("sue", "sweep")

    // The database is on another machine.
    set_peer("sql", :slow(2ms))
    _ = tasks.map_index(2, who => {
      if who == 0 {
        expect desk.withdraw(id, "2027-01-01", all).status() == 200
      } else {
        for _ in 0..30 {
          wait(1s)
          expect inspect(sue, site.flue + 1, "passed").status() == 201
        }
      }
    })

    expect test_db.rows("select count(*) from flue where standing <> 'clear'") == [[some("2000")]]
  })
}
