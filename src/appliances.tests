import keys
import server/scenarios { day, move_clock }
import server/test_db
import ./building {
  Building, add_building, certificate_of_a, certificate_of_boiler, certificate_status, ids_at,
  needs_reinspection, needs_repair, state_of,
}
import ./desk { connect_appliance, add_person, admin, with_server }

with scenarios
with Keys, keys.KeyChecks = desk.fake_keys()

test "managers who share a flue each see only their own appliances" {
  with_server(() => {
    (meg, max) = (add_person("meg", "manager"), add_person("max", "manager"))
    chimney = desk.add_chimney("1 Mill Lane")
    (flue, other_flue) = (desk.add_flue(chimney, "A"), desk.add_flue(chimney, "B"))
    (hers, his) = (connect_appliance(flue, meg), connect_appliance(flue, max))
    _ = connect_appliance(other_flue, max)

    listed = meg.client.get("/appliances")
    expect listed.int_at("items.size") == 1 and listed.int_at("items.0.id") == hers
    expect listed.text_at("items.0.flue.label") == "A"
    expect listed.text_at("items.0.flue.chimney.address") == "1 Mill Lane"
    expect meg.client.get("/appliances/{hers}").status() == 200
    expect meg.client.get("/appliances/{his}").status() == 404
    expect max.client.get("/appliances?flue_id={flue}").int_at("items.size") == 1

    expect add_person("sam", "sweep").client.get("/appliances").int_at("items.size") == 3
    expect add_person("rob", "repairer").client.get("/appliances").status() == 403
  })
}

test "an appliance needs a flue and a manager, and only an administrator registers it" {
  with_server(() => {
    (meg, sam) = (add_person("meg", "manager"), add_person("sam", "sweep"))
    path = "/flues/{desk.add_flue(desk.add_chimney("1 Mill Lane"), "A")}/appliances"
    for_meg = `{"label":"Stove","owner":"Flat 2","manager_id":` + "{meg.id}}"
    for_sam = `{"label":"Stove","owner":"Flat 2","manager_id":` + "{sam.id}}"
    expect admin().post(path, for_sam).text_at("field") == "manager_id"
    expect admin().post("/flues/99/appliances", for_meg).status() == 404
    expect meg.client.post(path, for_meg).status() == 403
    expect admin().post(path, for_meg).status() == 201
  })
}

test "a suspended appliance is shown with the flue and what comes next" {
  with_server(() => {
    Building { a, boiler, heater, meg, max, sam, rob, .. } = add_building()
    _ = desk.inspect(sam, a, "dangerous")
    expect state_of(meg, boiler) == needs_repair(a) and state_of(max, heater) == "valid"
    _ = desk.repair(rob, a)
    expect state_of(meg, boiler) == needs_reinspection(a)
    _ = desk.pass(sam, a)
    expect state_of(meg, boiler) == "valid"
  })
}

test "a retired appliance is never suspended, is listed apart, and its certificates end" {
  with_server(() => {
    Building { a, b, boiler, meg, sam, rob, .. } = add_building()
    _ = desk.inspect(sam, a, "dangerous")
    reply = desk.retire(boiler)
    expect reply.status() == 200 and reply.body == meg.client.get("/appliances/{boiler}").body
    expect state_of(meg, boiler) == "retired" and reply.json_at("valid_until") == "null"

    for query in ["", "suspended=true", "suspended=false", "retired=false"] {
      expect ids_at(meg, "/appliances?{query}").is_empty()
    }

    expect ids_at(meg, "/appliances?retired=true") == [boiler]
    expect ids_at(sam, "/appliances?retired=true&suspended=false") == [boiler]
    expect ids_at(sam, "/appliances?retired=true&suspended=true").is_empty()
    expect ids_at(meg, "/certificates") == [certificate_of_boiler]
    expect meg.client.get("/certificates/{certificate_of_a}").status() == 404
    expect certificate_status(meg, certificate_of_boiler) == "ended"
    expect desk.standing(a) == "awaiting_repair"

    expect desk.conflict(desk.move(rob, boiler, a, b)) == "retired"
    expect desk.conflict(desk.move(rob, boiler, b, a)) == "retired"
    expect desk.conflict(desk.hand_over(boiler, meg)) == "retired"
    expect desk.conflict(desk.retire(boiler)) == "retired"
    expect desk.conflict(desk.certify(sam, building.old_pass_of_a, boiler)) == "flue_suspended"
    _ = desk.repair(rob, a)
    expect desk.conflict(desk.certify(sam, desk.pass(sam, a), boiler)) == "retired"
    expect certificate_status(meg, certificate_of_boiler) == "ended"
  })
}

test "only an administrator retires an appliance, and a retry shows it as it is now" {
  with_server(() => {
    Building { a, boiler, meg, sam, rob, .. } = add_building()
    path = "/appliances/{boiler}/retirement"
    for person in [meg, sam, rob] { expect person.client.post(path, "").status() == 403 }
    expect desk.retire(99).status() == 404 and state_of(meg, boiler) == "valid"

    retrier = admin().with_header("idempotency-key", "r")
    expect retrier.post(path, "").text_at("flue.standing") == "clear"
    expect desk.conflict(desk.certify(sam, building.old_pass_of_a, boiler)) == "retired"
    _ = desk.inspect(sam, a, "dangerous")
    again = retrier.post(path, "")
    expect again.status() == 200 and again.text_at("flue.standing") == "awaiting_repair"
  })
}

test "a retirement takes no body or an empty object, and any other retires nothing" {
  with_server(() => {
    Building { a, boiler, meg, max, sam, .. } = add_building()
    _ = desk.inspect(sam, a, "dangerous")
    (path, dated) = ("/appliances/{boiler}/retirement", `{"retired_at": "2027-03-01T00:00:00Z"}`)
    handover = `{"manager_id":` + "{max.id}}"
    for body in [dated, handover, "retire it", `{"retired_at":null}`, "null", "[]", " ", `{}{}`] {
      expect admin().post(path, body).status() == 400
    }

    for body in ["retired_at=2027-03-01", dated] {
      expect admin().post(path, body, :form).status() == 400
      expect admin().post(path, body, :text).status() == 400
    }

    expect ids_at(meg, "/appliances?suspended=true") == [boiler]
    retired = admin().post(path, each("", `{}`, ` { } `), each(:json, :form, :text))
    expect retired.status() == 200 and retired.text_at("status") == "retired"
    expect desk.conflict(admin().post(path, `{}`)) == "retired"
    expect admin().post(path, dated).status() == 400
  })
}

test "a handover changes who sees an appliance and not its status, and a retry changes nothing" {
  with_server(() => {
    Building { a, boiler, stove, meg, max, sam, .. } = add_building()
    path = "/appliances/{boiler}"
    handed = desk.hand_over(boiler, max, "Flat 9", key: "h")
    expect handed.status() == 200 and handed.text_at("status") == "valid"
    expect handed.body == max.client.get(path).body
    certificates = [certificate_of_boiler, certificate_of_a].map(id => "/certificates/{id}")
    for seen in certificates + [path, "{path}/moves"] {
      expect meg.client.get(seen).status() == 404 and max.client.get(seen).status() == 200
    }

    _ = desk.inspect(sam, a, "dangerous")
    expect ids_at(max, "/appliances?suspended=true") == [boiler, stove]
    back = desk.hand_over(boiler, meg)
    expect back.text_at("status") == "suspended" and back.text_at("owner") == "Flat 9"
    expect back.int_at("manager_id") == meg.id

    saved = test_db.read_rows()
    for delay in [0s, day * 30] {
      move_clock(delay)
      again = desk.hand_over(boiler, max, "Flat 9", key: "h")
      expect again.status() == 200 and again.body == back.body and test_db.read_rows() == saved
    }
  })
}

test "only an administrator hands over an appliance, to a manager, who may be the same" {
  with_server(() => {
    Building { boiler, meg, max, sam, rob, .. } = add_building()
    for person in [meg, sam, rob] {
      body = `{"manager_id":` + "{max.id}}"
      expect person.client.post("/appliances/{boiler}/handover", body).status() == 403
    }

    expect desk.hand_over(boiler, sam).status() == 400
    expect desk.hand_over(boiler, max, owner: " ").status() == 400
    expect desk.hand_over(99, max).status() == 404
    expect state_of(meg, boiler) == "valid"
    expect desk.hand_over(boiler, meg, "Flat 9").text_at("owner") == "Flat 9"
  })
}

test "a new manager gets an appliance's moves, its ended certificates and what it carries" {
  with_server(() => {
    Building { a, c, boiler, meg, sam, rob, .. } = add_building()
    _ = desk.inspect(sam, a, "dangerous")
    moved = desk.move(rob.with_key("m"), boiler, a, c)
    mia = add_person("mia", "manager")
    _ = desk.hand_over(boiler, mia)

    expect ids_at(mia, "/appliances?suspended=true") == [boiler]
    expect ids_at(mia, "/appliances/{boiler}/moves") == [moved.int_at("id")]
    expect ids_at(mia, "/certificates?flue_id={a}") == [certificate_of_boiler]
    expect ids_at(meg, "/certificates").is_empty()

    _ = desk.retire(boiler)
    expect desk.move(rob.with_key("m"), boiler, a, c).body == moved.body
  })
}
