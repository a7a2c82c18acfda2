import keys
import time
import server/scenarios
import ./building {
  Building, add_building, certificate_of_b, certificate_of_boiler, certificate_status, days_ago,
  ids_at, needs_reinspection, needs_repair, old_pass_of_a, old_pass_of_b, state_of,
}
import ./desk { certify, conflict, inspect, move, pass, with_server }

with scenarios
with Keys, keys.KeyChecks = desk.fake_keys()

test "a moved appliance follows its new flue, and needs a new certificate" {
  with_server(() => {
    Building { a, b, boiler, stove, meg, max, sam, una, rob, .. } = add_building()
    moved = move(rob, boiler, a, b)
    expect moved.status() == 201 and moved.text_at("description") == "Reconnected"
    fields = ["id", "appliance_id", "from_flue_id", "to_flue_id", "repairer_id"]
    expect fields.map(field => moved.int_at(field)) == [1, boiler, a, b, rob.id]

    shown = meg.client.get("/appliances/{boiler}")
    expect shown.int_at("flue.id") == b and shown.json_at("valid_until") == "null"
    expect state_of(meg, boiler) == "uncertified"
    expect ids_at(meg, "/certificates") == [certificate_of_b, certificate_of_boiler]
    expect certificate_status(meg, certificate_of_boiler) == "ended"
    expect certificate_status(meg, certificate_of_b) == "valid"

    expect conflict(certify(sam, old_pass_of_b, boiler)) == "before_move"
    expect conflict(certify(sam, pass(sam, b, moved.text_at("moved_at")), boiler)) == "before_move"
    renewed = certify(una, pass(una, b), boiler).int_at("id")
    expect state_of(meg, boiler) == "valid"
    expect meg.client.get("/appliances/{boiler}").text_at("valid_until") == "2028-02-28"

    _ = inspect(sam, a, "dangerous")
    expect state_of(max, stove) == needs_repair(a) and state_of(meg, boiler) == "valid"
    _ = inspect(sam, b, "dangerous")
    expect state_of(meg, boiler) == needs_repair(b)
    expect certificate_status(meg, renewed) == "suspended"
    expect certificate_status(meg, certificate_of_boiler) == "ended"
  })
}

test "moving an appliance back doesn't bring back its certificate" {
  with_server(() => {
    Building { a, b, boiler, stove, meg, max, sam, rob, .. } = add_building()
    for (from, to) in [(a, b), (b, a)] {
      expect move(rob, boiler, from, to).status() == 201 and state_of(max, stove) == "valid"
    }

    expect state_of(meg, boiler) == "uncertified"
    expect certificate_status(meg, certificate_of_boiler) == "ended"
    expect conflict(certify(sam, old_pass_of_a, boiler)) == "before_move"
  })
}

test "whoever may see an appliance lists its moves, oldest first" {
  with_server(() => {
    Building { a, b, boiler, stove, meg, max, sam, rob, .. } = add_building()
    there = move(rob, boiler, a, b)
    _ = move(rob, stove, a, b)
    back = move(rob, boiler, b, a)

    path = "/appliances/{boiler}/moves"
    for viewer in [meg, sam] {
      expect viewer.client.get(path).json_at("items") == "[{there.body},{back.body}]"
    }

    next = meg.client.get("{path}?limit=1").text_at("next")
    expect ids_at(meg, "{path}?after={next}") == [back.int_at("id")]
    expect max.client.get(path).status() == 404 and rob.client.get(path).status() == 403
    expect sam.client.get("/appliances/99/moves").status() == 404
  })
}

test "a move takes a repairer, the appliance's flue and another, and a retry ends nothing" {
  with_server(() => {
    Building { a, b, c, boiler, meg, sam, rob, .. } = add_building()
    for person in [desk.add_person("ada", "admin"), sam, meg] {
      expect move(person, boiler, a, b).status() == 403
      expect move(person, boiler, a, b, days_ago(1)).status() == 403
    }

    for from in [b, 99] { expect conflict(move(rob, boiler, from, c)) == "wrong_flue" }
    for (from, to) in [(a, a), (a, 99), (b, b)] {
      refused = move(rob, boiler, from, to)
      expect refused.status() == 400 and refused.text_at("field") == "to_flue_id"
    }

    expect move(rob, 99, a, b).status() == 404
    expect state_of(meg, boiler) == "valid"

    first = move(rob.with_key("m"), boiler, a, b)
    _ = certify(sam, pass(sam, b), boiler)
    again = move(rob.with_key("m"), boiler, a, b)
    expect again.status() == 201 and again.body == first.body
    expect ids_at(meg, "/appliances/{boiler}/moves") == [first.int_at("id")]
    expect state_of(meg, boiler) == "valid"
  })
}

test "a suspension goes along with a move, and only a qualified pass of the new flue lifts it" {
  with_server(() => {
    Building { a, b, boiler, stove, heater, meg, max, sam, una, rob, .. } = add_building()
    _ = (inspect(sam, a, "dangerous"), move(rob, boiler, a, b))
    listed = meg.client.get("/appliances?suspended=true")
    expect listed.int_at("items.0.flue.id") == b
    expect listed.text_at("items.0.flue.standing") == "clear"
    expect listed.json_at("items.0.suspension") == `{"flue_id":1,"next":"reinspection"}`
    expect ids_at(meg, "/appliances?suspended=false").is_empty()
    expect state_of(max, stove) == needs_repair(a) and state_of(max, heater) == "valid"
    expect conflict(certify(sam, old_pass_of_b, boiler)) == "before_move"

    _ = (desk.repair(rob, a), pass(sam, a))
    expect state_of(max, stove) == "valid"
    expect state_of(meg, boiler) == needs_reinspection(a)
    expect conflict(certify(una, pass(una, b), boiler)) == "appliance_suspended"
    expect state_of(meg, boiler) == needs_reinspection(a)

    passed = pass(sam, b)
    expect state_of(meg, boiler) == "uncertified"
    renewed = certify(sam, passed, boiler).int_at("id")
    expect state_of(meg, boiler) == "valid"

    // A withdrawal brings it back, and a late qualification lifts it again.
    _ = desk.withdraw(1, "2027-03-01")
    expect state_of(meg, boiler) == needs_reinspection(a)
    expect certificate_status(meg, renewed) == "suspended"
    expect desk.standing(b) == "clear" and state_of(max, heater) == "valid"
    expect conflict(certify(sam, passed, boiler)) == "appliance_suspended"

    _ = desk.qualify(una, "2027-03-01", "2027-03-01")
    expect state_of(meg, boiler) == "valid"
    expect state_of(max, stove) == needs_reinspection(a)
    expect conflict(certify(sam, passed, boiler)) == "already_certified"
  })
}

test "a suspension goes along with further moves, and the present flue's comes first" {
  with_server(() => {
    Building { a, b, c, boiler, meg, sam, rob, .. } = add_building()
    _ = (inspect(sam, a, "dangerous"), move(rob, boiler, a, b))
    expect state_of(meg, boiler) == needs_reinspection(a)
    _ = pass(sam, b, "2027-02-28T09:00:00Z")
    expect state_of(meg, boiler) == needs_reinspection(a)
    moved_at = move(rob, boiler, b, c).text_at("moved_at")
    expect state_of(meg, boiler) == needs_reinspection(a)
    _ = (pass(sam, b), pass(sam, c, moved_at))
    expect state_of(meg, boiler) == needs_reinspection(a)

    _ = inspect(sam, c, "dangerous")
    expect state_of(meg, boiler) == needs_repair(c)
    _ = desk.repair(rob, c)
    expect state_of(meg, boiler) == needs_reinspection(c)
    _ = pass(sam, c)
    expect state_of(meg, boiler) == "uncertified"
  })
}

test "once an appliance has moved again, a withdrawal or a late qualification doesn't reach back" {
  with_server(() => {
    Building { a, b, c, boiler, stove, meg, max, sam, una, rob, .. } = add_building()
    _ = (inspect(sam, a, "dangerous"), move(rob, boiler, a, b), move(rob, stove, a, b))
    _ = (pass(una, b), move(rob, stove, b, c))
    _ = (pass(sam, b), move(rob, boiler, b, c))

    _ = desk.withdraw(1, "2027-03-01")
    expect state_of(meg, boiler) == "uncertified"
    _ = desk.qualify(una)
    expect state_of(max, stove) == needs_reinspection(a)
  })
}

test "an appliance that moves on from a second suspended flue names that one" {
  with_server(() => {
    Building { a, b, c, boiler, meg, sam, rob, .. } = add_building()
    _ = (inspect(sam, a, "dangerous"), move(rob, boiler, a, b))
    _ = (inspect(sam, b, "dangerous"), move(rob, boiler, b, c))
    expect state_of(meg, boiler) == needs_reinspection(b)
    expect desk.retire(boiler).status() == 200 and state_of(meg, boiler) == "retired"
  })
}

// ## Moves that give their time

test "a certificate can rest on a pass that was entered before the move, but made after it" {
  with_server(() => {
    Building { a, b, boiler, meg, sam, rob, .. } = add_building()
    passed = pass(sam, b, days_ago(2))
    moved = move(rob, boiler, a, b, "2027-02-26T11:00:00+02:00")
    expect moved.status() == 201 and moved.text_at("moved_at") == "2027-02-26T09:00:00.000Z"
    expect meg.client.get("/appliances/{boiler}/moves").json_at("items") == "[{moved.body}]"
    expect state_of(meg, boiler) == "uncertified"
    expect certificate_status(meg, certificate_of_boiler) == "ended"

    expect certify(sam, passed, boiler).status() == 201 and state_of(meg, boiler) == "valid"
    expect meg.client.get("/appliances/{boiler}").text_at("valid_until") == "2028-02-26"
  })
}

test "a pass gets before_move if the move is dated at the very same moment, or gives no time" {
  with_server(() => {
    Building { a, b, boiler, sam, rob, .. } = add_building()
    passed = pass(sam, b, days_ago(2))
    expect move(rob, boiler, a, b, each(some(days_ago(2)), none)).status() == 201
    expect conflict(certify(sam, passed, boiler)) == "before_move"
  })
}

test "a move that's dated ahead, or whose time can't be read, gets 400 before any 409" {
  with_server(() => {
    Building { a, b, c, boiler, stove, meg, rob, .. } = add_building()
    _ = desk.retire(stove)
    for at in ["2027-03-01T10:04:00Z", "9999-12-31T23:59:59Z", "Monday", ""] {
      for (appliance, from) in [(boiler, a), (boiler, c), (stove, a)] {
        refused = move(rob, appliance, from, b, at)
        expect refused.status() == 400 and refused.text_at("field") == "moved_at"
      }
    }

    expect meg.client.get("/appliances/{boiler}").int_at("flue.id") == a
    expect state_of(meg, boiler) == "valid" and ids_at(meg, "/appliances/{boiler}/moves").is_empty()
  })
}

test "a move that's dated before the year 1 gets 400 before any 409" {
  with_server(() => {
    Building { a, b, c, boiler, meg, rob, .. } = add_building()
    for at in ["0000-01-01T00:00:00+01:00", "0000-06-01T00:00:00Z"] {
      for from in [a, c] {
        refused = move(rob, boiler, from, b, at)
        expect refused.status() == 400 and refused.text_at("field") == "moved_at"
      }
    }

    expect meg.client.get("/appliances/{boiler}").int_at("flue.id") == a
    expect state_of(meg, boiler) == "valid" and ids_at(meg, "/appliances/{boiler}/moves").is_empty()
    expect move(rob, boiler, a, b, "0001-06-01T00:00:00Z").status() == 201
  })
}

// The ends of what RFC 3339 can write, of the year 0, and of the past.
const edge_days: List<Text> = [
  "0000-01-01", "0000-12-31", "0001-01-01", "0001-01-02", "2027-02-28", "2027-03-01", "9999-12-31",
]

test "a move takes just the times that a repair does, and shows them as RFC 3339" {
  set_time_limit(5m)
  (time_zone, day) = (each("UTC", "JST-9", "PST8"), each(edge_days))
  desk.with_server_in(time_zone, () => {
    Building { a, b, meg, rob, .. } = add_building()
    for clock in ["00:00:00", "23:59:59.999999"] {
      for offset in ["Z", "+01:00", "-08:00", "+23:59", "-23:59"] {
        at = "{day}T{clock}{offset}"
        moved = move(rob, desk.connect_appliance(a, meg), a, b, at)
        repaired = desk.repair(rob, a, at)
        expect moved.status() == repaired.status()
        if moved.status() == 201 {
          expect time.parse(moved.text_at("moved_at")) == time.parse(at)
          expect moved.text_at("moved_at").find('-') == some(4)
        }
      }
    }
  })
}

test "a move has to be later than the appliance's last, and that's the last refusal" {
  with_server(() => {
    Building { a, b, c, boiler, stove, meg, rob, .. } = add_building()
    first = move(rob, boiler, a, b, days_ago(5))
    for days in [6, 5] {
      expect conflict(move(rob, boiler, b, c, days_ago(days))) == "out_of_order"
    }

    expect conflict(move(rob, boiler, a, c, days_ago(6))) == "wrong_flue"
    expect move(rob, boiler, b, 99, days_ago(6)).text_at("field") == "to_flue_id"
    expect move(rob, stove, a, b, days_ago(6)).status() == 201

    second = move(rob, boiler, b, c, days_ago(4))
    expect second.status() == 201
    expect meg.client.get("/appliances/{boiler}/moves").json_at("items")
      == "[{first.body},{second.body}]"

    _ = desk.retire(boiler)
    expect conflict(move(rob, boiler, c, a, days_ago(6))) == "retired"
  })
}

test "a carried suspension is lifted by a qualified pass from after the time that the move gave" {
  with_server(() => {
    Building { a, b, boiler, meg, sam, una, rob, .. } = add_building()
    _ = (inspect(sam, a, "dangerous", days_ago(10)), move(rob, boiler, a, b, days_ago(5)))
    expect state_of(meg, boiler) == needs_reinspection(a)
    _ = pass(sam, b, days_ago(6))
    expect state_of(meg, boiler) == needs_reinspection(a)
    _ = pass(una, b, days_ago(4))
    expect state_of(meg, boiler) == needs_reinspection(a)

    passed = pass(sam, b, days_ago(3))
    expect state_of(meg, boiler) == "uncertified"
    expect certify(sam, passed, boiler).status() == 201 and state_of(meg, boiler) == "valid"
    expect meg.client.get("/appliances/{boiler}").text_at("valid_until") == "2028-02-25"
  })
}

test "a backdated move ends a certificate that was issued since, and its retry is done once" {
  with_server(() => {
    Building { a, b, boiler, meg, sam, rob, .. } = add_building()
    renewed = certify(sam, pass(sam, a, days_ago(1)), boiler).int_at("id")
    first = move(rob.with_key("m"), boiler, a, b, days_ago(3))
    for id in [certificate_of_boiler, renewed] { expect certificate_status(meg, id) == "ended" }
    expect state_of(meg, boiler) == "uncertified"

    again = move(rob.with_key("m"), boiler, a, b, days_ago(3))
    expect again.status() == 201 and again.body == first.body
    expect ids_at(meg, "/appliances/{boiler}/moves") == [first.int_at("id")]
  })
}

test "backdated moves away and back neither revive a certificate nor free its inspection" {
  with_server(() => {
    Building { a, b, boiler, meg, sam, rob, .. } = add_building()
    expect move(rob, boiler, a, b, "0001-01-01T00:00:00Z").status() == 201
    expect move(rob, boiler, b, a, days_ago(40)).status() == 201
    expect conflict(certify(sam, old_pass_of_a, boiler)) == "already_certified"
    expect certificate_status(meg, certificate_of_boiler) == "ended"
    expect state_of(meg, boiler) == "uncertified"
  })
}

test "entering a move lifts no suspension, though a later pass does once it's entered again" {
  with_server(() => {
    Building { a, b, boiler, meg, sam, una, rob, .. } = add_building()
    _ = inspect(sam, a, "dangerous", days_ago(10))
    passed = pass(sam, b, days_ago(2))
    expect move(rob, boiler, a, b, days_ago(each(3, 40))).status() == 201
    expect state_of(meg, boiler) == needs_reinspection(a)
    expect conflict(certify(sam, passed, boiler)) == "appliance_suspended"

    // Each of these has the desk work the suspension out afresh.
    _ = (desk.repair(rob, b), pass(una, b, days_ago(2)), desk.qualify(sam))
    expect state_of(meg, boiler) == needs_reinspection(a)

    expect certify(sam, pass(sam, b, days_ago(2)), boiler).status() == 201
    expect state_of(meg, boiler) == "valid"
  })
}

test "a pass from before the latest danger lifts nothing, however early the move is dated" {
  with_server(() => {
    Building { a, b, boiler, meg, sam, rob, .. } = add_building()
    for days in [2, 10] { _ = inspect(sam, a, "dangerous", days_ago(days)) }
    expect move(rob, boiler, a, b, days_ago(each(5, 40))).status() == 201
    for days in [3, 2] {
      expect conflict(certify(sam, pass(sam, b, days_ago(days)), boiler)) == "appliance_suspended"
      expect state_of(meg, boiler) == needs_reinspection(a)
    }

    // A danger that's found after the move, and entered after it, doesn't reach the appliance.
    _ = (inspect(sam, a, "dangerous"), pass(sam, b, days_ago(1)))
    expect state_of(meg, boiler) == "uncertified"
  })
}

test "a pass from before the latest danger lifts nothing after a second move from any flue" {
  is_b_dangerous = each(false, true)
  with_server(() => {
    Building { a, b, c, boiler, meg, sam, rob, .. } = add_building()
    _ = (inspect(sam, a, "dangerous", days_ago(2)), move(rob, boiler, a, b, days_ago(6)))
    if is_b_dangerous { _ = inspect(sam, b, "dangerous", days_ago(10)) }
    _ = (move(rob, boiler, b, c, days_ago(5)), pass(sam, c, days_ago(3)))
    expect state_of(meg, boiler) == needs_reinspection(if is_b_dangerous { b } else { a })
    _ = pass(sam, c, days_ago(1))
    expect state_of(meg, boiler) == "uncertified"
  })
}

test "a moved appliance's certificates are listed under the flue that each was issued on" {
  with_server(() => {
    Building { a, b, c, boiler, meg, sam, rob, .. } = add_building()
    _ = move(rob, boiler, a, b, days_ago(5))
    _ = certify(sam, pass(sam, b, days_ago(2)), boiler)
    for (flue, status) in [(a, "ended"), (b, "valid")] {
      listed = meg.client.get("/certificates?appliance_id={boiler}&flue_id={flue}")
      expect listed.int_at("items.size") == 1 and listed.text_at("items.0.status") == status
    }

    expect ids_at(meg, "/certificates?appliance_id={boiler}&flue_id={c}").is_empty()
  })
}
