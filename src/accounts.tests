import keys
import server/scenarios { anonymous }
import ./desk { add_person, admin, with_server }

with scenarios
with Keys, keys.KeyChecks = desk.fake_keys()

test "only an administrator manages accounts" {
  with_server(() => {
    expect anonymous().get("/accounts").status() == 401
    for role in ["manager", "repairer", "sweep"] {
      person = add_person(role, role)
      expect person.client.get("/accounts").status() == 403
      expect person.client.post("/accounts", `{"name":"me","role":"admin"}`).status() == 403
      expect person.client.post("/accounts/{person.id}/token", "").status() == 403
    }

    expect admin().get("/accounts").int_at("items.size") == 4
    expect admin().post("/accounts", `{"name":" ","role":"sweep"}`).status() == 400
  })
}

test "a new token ends the last one" {
  with_server(() => {
    ada = add_person("ada", "admin")
    expect ada.client.get("/accounts").status() == 200
    expect admin().post("/accounts/{ada.id}/token", "").status() == 201
    expect ada.client.get("/accounts").status() == 401
    expect admin().post("/accounts/99/token", "").status() == 404
  })
}
