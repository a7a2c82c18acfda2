import keys
import server/scenarios
import ./building { Building, add_building, state_of }
import ./desk { connect_appliance, add_person, admin, with_server }

with scenarios
with Keys, keys.KeyChecks = desk.fake_keys()

test "managers who share a flue each see only their own appliances" {
  with_server(() => {
    (meg, max) = (add_person("meg", "manager"), add_person("max", "manager"))
    chimney = desk.add_chimney("1 Mill Lane")
    (flue, other_flue) = (desk.add_flue(chimney, "A"), desk.add_flue(chimney, "B"))
    (hers, his) = (connect_appliance(flue, meg), connect_appliance(flue, max))
    _ = connect_appliance(other_flue, max)

    listed = meg.client.get("/appliances")
    expect listed.int_at("items.size") == 1 and listed.int_at("items.0.id") == hers
    expect listed.text_at("items.0.flue.label") == "A"
    expect listed.text_at("items.0.flue.chimney.address") == "1 Mill Lane"
    expect meg.client.get("/appliances/{hers}").status() == 200
    expect meg.client.get("/appliances/{his}").status() == 404
    expect max.client.get("/appliances?flue_id={flue}").int_at("items.size") == 1

    expect add_person("sam", "sweep").client.get("/appliances").int_at("items.size") == 3
    expect add_person("rob", "repairer").client.get("/appliances").status() == 403
  })
}

test "an appliance needs a flue and a manager, and only an administrator registers it" {
  with_server(() => {
    (meg, sam) = (add_person("meg", "manager"), add_person("sam", "sweep"))
    path = "/flues/{desk.add_flue(desk.add_chimney("1 Mill Lane"), "A")}/appliances"
    for_meg = `{"label":"Stove","owner":"Flat 2","manager_id":` + "{meg.id}}"
    for_sam = `{"label":"Stove","owner":"Flat 2","manager_id":` + "{sam.id}}"
    expect admin().post(path, for_sam).text_at("field") == "manager_id"
    expect admin().post("/flues/99/appliances", for_meg).status() == 404
    expect meg.client.post(path, for_meg).status() == 403
    expect admin().post(path, for_meg).status() == 201
  })
}

test "a suspended appliance is shown with the flue and what comes next" {
  with_server(() => {
    Building { a, boiler, heater, meg, max, sam, rob, .. } = add_building()
    _ = desk.inspect(sam, a, "dangerous")
    expect state_of(meg, boiler) == "suspended ({a}, repair)" and state_of(max, heater) == "valid"
    _ = desk.repair(rob, a)
    expect state_of(meg, boiler) == "suspended ({a}, reinspection)"
    _ = desk.pass(sam, a)
    expect state_of(meg, boiler) == "valid"
  })
}
