// A suspension mustn't be lost because a danger or a move was entered late.
import keys
import server/scenarios
import ./building {
  Building, add_building, certificate_status, days_ago, ids_at, needs_reinspection, needs_repair,
  state_of,
}
import ./desk { Person, certify, conflict, inspect, move, pass, with_server }

with scenarios
with Keys, keys.KeyChecks = desk.fake_keys()

fn valid_until(viewer: Person, appliance: Int) -> Text {
  viewer.client.get("/appliances/{appliance}").text_at("valid_until")
}

// ## Dangers that are entered late

test "a late danger suspends a boiler that has left, until its present flue is passed" {
  with_server(() => {
    Building { a, b, boiler, heater, meg, max, sam, una, rob, .. } = add_building()
    _ = move(rob, boiler, a, b, days_ago(5))
    renewed = certify(una, pass(una, b, days_ago(2)), boiler).int_at("id")
    expect state_of(meg, boiler) == "valid"

    _ = inspect(sam, a, "dangerous", days_ago(10))
    expect state_of(meg, boiler) == needs_reinspection(a)
      and certificate_status(meg, renewed) == "suspended"
    expect ids_at(meg, "/appliances?suspended=true") == [boiler]
    expect desk.standing(b) == "clear" and state_of(max, heater) == "valid"

    _ = (desk.repair(rob, a, days_ago(4)), pass(sam, a, days_ago(3)))
    expect desk.standing(a) == "clear" and state_of(meg, boiler) == needs_reinspection(a)

    _ = pass(sam, b, days_ago(1))
    expect state_of(meg, boiler) == "valid" and valid_until(meg, boiler) == "2028-02-26"
    _ = desk.withdraw(1, "2027-02-28")
    expect state_of(meg, boiler) == needs_reinspection(a)
  })
}

test "a late danger reaches a boiler that left at its time and not before, and takes a new pass" {
  with_server(() => {
    Building { a, b, c, boiler, meg, sam, una, rob, .. } = add_building()
    _ = (move(rob, boiler, a, b, days_ago(8)), move(rob, boiler, b, c, days_ago(6)))
    _ = certify(sam, pass(sam, c, days_ago(5)), boiler)
    _ = inspect(sam, a, "dangerous", days_ago(7))
    expect state_of(meg, boiler) == "valid"

    _ = inspect(sam, b, "dangerous", days_ago(6))
    expect state_of(meg, boiler) == needs_reinspection(b)
    expect conflict(certify(una, pass(una, c, days_ago(4)), boiler)) == "appliance_suspended"

    _ = pass(sam, c, days_ago(5))
    expect state_of(meg, boiler) == "valid" and valid_until(meg, boiler) == "2028-02-23"
  })
}

test "a late danger follows a boiler through further moves, unless the boiler is retired" {
  is_retired = each(false, true)
  with_server(() => {
    Building { a, b, c, boiler, meg, sam, rob, .. } = add_building()
    _ = (move(rob, boiler, a, b, days_ago(8)), move(rob, boiler, b, c, days_ago(6)))
    if is_retired { _ = desk.retire(boiler) }
    expect inspect(sam, a, "dangerous", days_ago(10)).status() == 201
    expect state_of(meg, boiler) == if is_retired { "retired" } else { needs_reinspection(a) }
  })
}

test "a late danger doesn't take the place of a suspension that the boiler took along" {
  with_server(() => {
    Building { a, b, c, boiler, meg, sam, una, rob, .. } = add_building()
    _ = (move(rob, boiler, a, b, days_ago(9)), inspect(sam, b, "dangerous", days_ago(3)))
    _ = (move(rob, boiler, b, c, days_ago(8)), inspect(sam, a, "dangerous", days_ago(10)))
    expect state_of(meg, boiler) == needs_reinspection(a)

    // This pass follows the move, but not the danger on B.
    _ = pass(sam, c, days_ago(5))
    expect state_of(meg, boiler) == needs_reinspection(b)

    // Each suspension is lifted by its own pass, and comes back without it.
    held = desk.qualify(una).int_at("id")
    _ = (pass(una, c, days_ago(2)), inspect(sam, a, "dangerous", days_ago(10)))
    expect state_of(meg, boiler) == needs_reinspection(a)
    _ = pass(sam, c, days_ago(5))
    expect state_of(meg, boiler) == "uncertified"
    _ = desk.withdraw(held, "2027-01-01")
    expect state_of(meg, boiler) == needs_reinspection(b)
    _ = desk.withdraw(1, "2027-01-01")
    expect state_of(meg, boiler) == needs_reinspection(a)
  })
}

test "a late danger is still carried when an earlier pass clears the flue, or the boiler moves on" {
  with_server(() => {
    Building { a, b, c, boiler, meg, sam, rob, .. } = add_building()
    _ = (move(rob, boiler, a, b, days_ago(5)), move(rob, boiler, b, a, days_ago(4)))
    _ = inspect(sam, a, "dangerous", days_ago(10))
    expect state_of(meg, boiler) == needs_repair(a)
    _ = (desk.repair(rob, a, days_ago(9)), pass(sam, a, days_ago(4)))
    expect desk.standing(a) == "clear" and state_of(meg, boiler) == needs_reinspection(a)

    _ = move(rob, boiler, a, c)
    expect state_of(meg, boiler) == needs_reinspection(a)
    _ = pass(sam, c)
    expect state_of(meg, boiler) == "uncertified"
  })
}

test "a late danger's retry doesn't suspend a freed boiler again, but a new key does" {
  with_server(() => {
    Building { a, b, boiler, meg, sam, rob, .. } = add_building()
    _ = move(rob, boiler, a, b, days_ago(5))
    first = inspect(sam.with_key("d"), a, "dangerous", days_ago(10))
    expect state_of(meg, boiler) == needs_reinspection(a)
    _ = (certify(sam, pass(sam, b, days_ago(2)), boiler), desk.repair(rob, a, days_ago(4)))
    expect state_of(meg, boiler) == "valid"

    again = inspect(sam.with_key("d"), a, "dangerous", days_ago(10))
    expect again.status() == 201 and again.json_at("inspection") == first.json_at("inspection")
    expect again.text_at("standing") == "awaiting_reinspection"
    expect state_of(meg, boiler) == "valid"

    _ = inspect(sam.with_key("e"), a, "dangerous", days_ago(10))
    expect state_of(meg, boiler) == needs_reinspection(a)
  })
}

test "a late danger is shown to the boiler's present manager, and not to the one it had then" {
  with_server(() => {
    Building { a, b, boiler, stove, meg, max, sam, rob, .. } = add_building()
    _ = (move(rob, boiler, a, b, days_ago(5)), desk.hand_over(boiler, max))
    _ = inspect(sam, a, "dangerous", days_ago(10))
    expect ids_at(max, "/appliances?suspended=true") == [boiler, stove]
    expect max.client.get("/appliances?suspended=true").json_at("items.0.suspension")
      == `{"flue_id":1,"next":"reinspection"}`
    expect ids_at(meg, "/appliances?suspended=true").is_empty()
    expect meg.client.get("/appliances/{boiler}").status() == 404
  })
}

// ## Defects

test "a defect in the new flue needs no repair before a pass lifts a carried suspension" {
  with_server(() => {
    Building { a, b, boiler, meg, sam, rob, .. } = add_building()
    _ = (inspect(sam, a, "dangerous", days_ago(10)), move(rob, boiler, a, b, days_ago(8)))
    _ = inspect(sam, b, "defective", days_ago(6))
    expect desk.standing(b) == "clear" and state_of(meg, boiler) == needs_reinspection(a)

    passed = pass(sam, b, days_ago(4))
    expect state_of(meg, boiler) == "uncertified"
    _ = certify(sam, passed, boiler)
    expect state_of(meg, boiler) == "valid" and valid_until(meg, boiler) == "2028-02-24"
  })
}

test "a late defect undoes no clearance, but calls for a repair if the danger is entered again" {
  with_server(() => {
    Building { a, boiler, meg, sam, rob, .. } = add_building()
    _ = (inspect(sam, a, "dangerous", days_ago(10)), desk.repair(rob, a, days_ago(8)))
    _ = (pass(sam, a, days_ago(4)), inspect(sam, a, "defective", days_ago(6)))
    expect desk.standing(a) == "clear"
    expect state_of(meg, boiler) == "valid" and valid_until(meg, boiler) == "2028-01-29"

    _ = inspect(sam, a, "dangerous", days_ago(10))
    expect desk.standing(a) == "awaiting_repair"
    expect state_of(meg, boiler) == needs_repair(a)
  })
}

// ## Moves that are entered late

// A was found dangerous, repaired and passed. Returns Una's later pass of B.
fn clear_a_and_pass_b(site: Building) -> Int {
  Building { a, b, sam, una, rob, .. } = site
  _ = (inspect(sam, a, "dangerous", days_ago(10)), desk.repair(rob, a, days_ago(4)))
  _ = pass(sam, a, days_ago(3))
  pass(una, b, days_ago(2))
}

test "a late move takes along a suspension that was cleared after the boiler left" {
  with_server(() => {
    site = add_building()
    Building { a, b, boiler, stove, meg, max, sam, una, rob, .. } = site
    passed = clear_a_and_pass_b(site)
    expect move(rob, boiler, a, b, days_ago(each(10, 5, 4))).status() == 201
    expect state_of(meg, boiler) == needs_reinspection(a)
    expect desk.standing(a) == "clear" and state_of(max, stove) == "valid"
    expect conflict(certify(una, passed, boiler)) == "appliance_suspended"

    _ = pass(sam, b, days_ago(1))
    expect state_of(meg, boiler) == "uncertified"
  })
}

test "a late move takes no suspension along if it's dated at the pass, or before the danger" {
  with_server(() => {
    site = add_building()
    Building { a, b, boiler, meg, una, rob, .. } = site
    passed = clear_a_and_pass_b(site)
    expect move(rob, boiler, a, b, days_ago(each(3, 11))).status() == 201
    expect state_of(meg, boiler) == "uncertified"
    expect certify(una, passed, boiler).status() == 201
    expect state_of(meg, boiler) == "valid" and valid_until(meg, boiler) == "2028-02-26"
  })
}

test "a late move takes along what the boiler had brought, unless that was lifted before it left" {
  (is_danger_late, left) = (each(false, true), each(6, 3, 2))
  with_server(() => {
    Building { a, b, c, boiler, meg, sam, una, rob, .. } = add_building()
    if not is_danger_late { _ = inspect(sam, a, "dangerous", days_ago(10)) }
    _ = move(rob, boiler, a, b, days_ago(8))
    if is_danger_late { _ = inspect(sam, a, "dangerous", days_ago(10)) }
    _ = pass(sam, b, days_ago(3))
    passed = pass(una, c, days_ago(5))
    expect state_of(meg, boiler) == "uncertified"

    expect move(rob, boiler, b, c, days_ago(left)).status() == 201
    if left == 6 {
      expect state_of(meg, boiler) == needs_reinspection(a)
      expect conflict(certify(una, passed, boiler)) == "appliance_suspended"
    } else {
      expect state_of(meg, boiler) == "uncertified"
    }
  })
}

test "a pass of a flue that the boiler had left doesn't let work from before the danger count" {
  is_b_dangerous = each(false, true)
  with_server(() => {
    Building { a, b, c, boiler, meg, sam, rob, .. } = add_building()
    _ = (inspect(sam, a, "dangerous", days_ago(3)), move(rob, boiler, a, b, days_ago(8)))
    _ = pass(sam, b, days_ago(2))
    if is_b_dangerous { _ = inspect(sam, b, "dangerous", days_ago(10)) }
    _ = (move(rob, boiler, b, c, days_ago(6)), pass(sam, c, days_ago(5)))
    expect state_of(meg, boiler) == needs_reinspection(if is_b_dangerous { b } else { a })
    _ = pass(sam, c, days_ago(2))
    expect state_of(meg, boiler) == "uncertified"
  })
}

test "a danger that came and went after the boiler left doesn't hold back its pass" {
  with_server(() => {
    Building { a, b, boiler, meg, sam, rob, .. } = add_building()
    for days in [10, 4] { _ = inspect(sam, a, "dangerous", days_ago(days)) }
    _ = (desk.repair(rob, a, days_ago(3)), pass(sam, a, days_ago(2)))
    _ = move(rob, boiler, a, b, days_ago(6))
    expect state_of(meg, boiler) == needs_reinspection(a)
    _ = pass(sam, b, days_ago(5))
    expect state_of(meg, boiler) == "uncertified"
  })
}
