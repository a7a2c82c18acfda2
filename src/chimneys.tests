import keys
import server/scenarios
import ./desk { add_person, admin, with_server }

with scenarios
with Keys, keys.KeyChecks = desk.fake_keys()

test "a chimney holds several flues, each with its own label" {
  with_server(() => {
    (chimney, other) = (desk.add_chimney("1 Mill Lane"), desk.add_chimney("2 Mill Lane"))
    _ = (desk.add_flue(chimney, "A"), desk.add_flue(chimney, "B"), desk.add_flue(other, "A"))
    expect admin().get("/flues").int_at("items.size") == 3
    expect admin().get("/flues?chimney_id={chimney}").int_at("items.size") == 2

    again = admin().post("/chimneys", `{"address":"1 Mill Lane","label":"North"}`)
    expect again.status() == 409 and again.text_at("code") == "label_taken"
    expect admin().post("/chimneys/{chimney}/flues", `{"label":"A"}`).status() == 409
    expect admin().post("/chimneys/99/flues", `{"label":"A"}`).status() == 404
    expect admin().get("/flues/99").status() == 404
  })
}

test "sweeps and repairers read the register, and only an administrator adds to it" {
  with_server(() => {
    chimney = desk.add_chimney("1 Mill Lane")
    flue = desk.add_flue(chimney, "A")
    for (role, status) in [("sweep", 200), ("repairer", 200), ("manager", 403)] {
      client = add_person(role, role).client
      for path in ["/chimneys", "/flues", "/flues/{flue}"] {
        expect client.get(path).status() == status
      }

      expect client.post("/chimneys", `{"address":"here","label":"B"}`).status() == 403
      expect client.post("/chimneys/{chimney}/flues", `{"label":"B"}`).status() == 403
    }
  })
}

test "a flue's label is only taken by the exact same spelling" {
  with_server(() => {
    path = "/chimneys/{desk.add_site().chimney}/flues"
    expect admin().post(path, `{"label":"a"}`).status() == 201
    expect desk.conflict(admin().post(path, `{"label":"A"}`)) == "label_taken"
  })
}
