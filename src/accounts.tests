import keys
import server/scenarios { anonymous, start }
import ./desk { add_person, admin, with_server }

with scenarios
with Keys, keys.KeyChecks = desk.fake_keys()

test "only an administrator manages accounts" {
  with_server(() => {
    expect anonymous().get("/accounts").status() == 401
    for role in ["manager", "repairer", "sweep"] {
      person = add_person(role, role)
      expect person.client.get("/accounts").status() == 403
      expect person.client.post("/accounts", `{"name":"me","role":"admin"}`).status() == 403
      expect person.client.post("/accounts/{person.id}/token", "").status() == 403
    }

    expect admin().get("/accounts").int_at("items.size") == 4
    expect admin().post("/accounts", `{"name":" ","role":"sweep"}`).status() == 400
  })
}

test "an account's new token ends its last one" {
  with_server(() => {
    ada = add_person("ada", "admin")
    expect ada.client.get("/accounts").status() == 200
    expect admin().post("/accounts/{ada.id}/token", "").status() == 201
    expect ada.client.get("/accounts").status() == 401
    expect admin().post("/accounts/99/token", "").status() == 404
  })
}

test "a request for a token takes no body or an empty object, and any other ends no token" {
  with_server(() => {
    meg = add_person("meg", "manager")
    path = "/accounts/{meg.id}/token"
    for body in [`{"name": "Meg"}`, "Meg"] { expect admin().post(path, body).status() == 400 }
    expect meg.client.get("/appliances").status() == 200
    expect admin().post(path, each("", `{}`)).status() == 201
    expect meg.client.get("/appliances").status() == 401
  })
}

test "ADMIN_TOKEN outlasts the first account's tokens, and ends when the setting changes" {
  with_server(() => {
    given = List.filled_by(2, i => {
      desk.with_token("given {i}", admin().post("/accounts/1/token", "").text_at("token"))
    })

    expect given.map(client => client.get("/accounts").status()) == [401, 200]
    expect admin().get("/accounts").status() == 200

    replacement = "another token for the admin"
    Keys.put("ADMIN_TOKEN", replacement)
    start([])
    expect admin().get("/accounts").status() == 401
    expect desk.with_token("operator", replacement).get("/accounts").status() == 200
    expect given[1].get("/accounts").status() == 200
  })
}

test "the health check takes no token, but the register does" {
  with_server(() => {
    health = anonymous().get("/healthz")
    expect health.status() == 200 and health.body == "ok"
    expect anonymous().get("/flues").status() == 401
  })
}

test "the health check passes while the database is down" {
  with_server(() => {
    scenarios.set_peer("sql", :down)
    expect admin().get("/flues").status() == 503
    expect anonymous().get("/healthz").status() == 200
  })
}
