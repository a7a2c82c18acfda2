// A suspension mustn't be lost because a danger or a move was entered late.
import keys
import server/scenarios
import ./building { Building, add_building, certificate_status, days_ago, ids_at, state_of }
import ./desk { Person, certify, conflict, inspect, move, pass, with_server }

with scenarios
with Keys, keys.KeyChecks = desk.fake_keys()

fn carrying(flue: Int) -> Text { "suspended ({flue}, reinspection)" }

fn valid_until(viewer: Person, appliance: Int) -> Text {
  viewer.client.get("/appliances/{appliance}").text_at("valid_until")
}

// ## Dangers that are entered late

test "a late danger suspends a boiler that has left, until its present flue is passed" {
  with_server(() => {
    Building { a, b, boiler, heater, meg, max, sam, una, rob, .. } = add_building()
    _ = move(rob, boiler, a, b, days_ago(5))
    renewed = certify(una, pass(una, b, days_ago(2)), boiler).int_at("id")
    expect state_of(meg, boiler) == "valid"

    _ = inspect(sam, a, "dangerous", days_ago(10))
    expect state_of(meg, boiler) == carrying(a) and certificate_status(meg, renewed) == "suspended"
    expect ids_at(meg, "/appliances?suspended=true") == [boiler]
    expect desk.standing(b) == "clear" and state_of(max, heater) == "valid"

    _ = (desk.repair(rob, a, days_ago(4)), pass(sam, a, days_ago(3)))
    expect desk.standing(a) == "clear" and state_of(meg, boiler) == carrying(a)

    _ = pass(sam, b, days_ago(1))
    expect state_of(meg, boiler) == "valid" and valid_until(meg, boiler) == "2028-02-26"
    _ = desk.withdraw(1, "2027-02-28")
    expect state_of(meg, boiler) == carrying(a)
  })
}

test "it reaches a boiler that left at that moment and not before, and takes a new pass" {
  with_server(() => {
    Building { a, b, c, boiler, meg, sam, una, rob, .. } = add_building()
    _ = (move(rob, boiler, a, b, days_ago(8)), move(rob, boiler, b, c, days_ago(6)))
    _ = certify(sam, pass(sam, c, days_ago(5)), boiler)
    _ = inspect(sam, a, "dangerous", days_ago(7))
    expect state_of(meg, boiler) == "valid"

    _ = inspect(sam, b, "dangerous", days_ago(6))
    expect state_of(meg, boiler) == carrying(b)
    expect conflict(certify(una, pass(una, c, days_ago(4)), boiler)) == "appliance_suspended"

    _ = pass(sam, c, days_ago(5))
    expect state_of(meg, boiler) == "valid" and valid_until(meg, boiler) == "2028-02-23"
  })
}

test "it follows a boiler through further moves, unless that's retired" {
  is_retired = each(false, true)
  with_server(() => {
    Building { a, b, c, boiler, meg, sam, rob, .. } = add_building()
    _ = (move(rob, boiler, a, b, days_ago(8)), move(rob, boiler, b, c, days_ago(6)))
    if is_retired { _ = desk.retire(boiler) }
    expect inspect(sam, a, "dangerous", days_ago(10)).status() == 201
    expect state_of(meg, boiler) == if is_retired { "retired" } else { carrying(a) }
  })
}

test "it doesn't take the place of a suspension that the boiler took along" {
  with_server(() => {
    Building { a, b, c, boiler, meg, sam, una, rob, .. } = add_building()
    _ = (move(rob, boiler, a, b, days_ago(9)), inspect(sam, b, "dangerous", days_ago(3)))
    _ = (move(rob, boiler, b, c, days_ago(8)), inspect(sam, a, "dangerous", days_ago(10)))
    expect state_of(meg, boiler) == carrying(a)

    // This pass follows the move, but not the danger on B.
    _ = pass(sam, c, days_ago(5))
    expect state_of(meg, boiler) == carrying(b)

    // Each suspension is lifted by its own pass, and comes back without it.
    held = desk.qualify(una).int_at("id")
    _ = (pass(una, c, days_ago(2)), inspect(sam, a, "dangerous", days_ago(10)))
    expect state_of(meg, boiler) == carrying(a)
    _ = pass(sam, c, days_ago(5))
    expect state_of(meg, boiler) == "uncertified"
    _ = desk.withdraw(held, "2027-01-01")
    expect state_of(meg, boiler) == carrying(b)
    _ = desk.withdraw(1, "2027-01-01")
    expect state_of(meg, boiler) == carrying(a)
  })
}

test "it's still carried when the present flue is cleared by an earlier pass, or is left" {
  with_server(() => {
    Building { a, b, c, boiler, meg, sam, rob, .. } = add_building()
    _ = (move(rob, boiler, a, b, days_ago(5)), move(rob, boiler, b, a, days_ago(4)))
    _ = inspect(sam, a, "dangerous", days_ago(10))
    expect state_of(meg, boiler) == "suspended ({a}, repair)"
    _ = (desk.repair(rob, a, days_ago(9)), pass(sam, a, days_ago(4)))
    expect desk.standing(a) == "clear" and state_of(meg, boiler) == carrying(a)

    _ = move(rob, boiler, a, c)
    expect state_of(meg, boiler) == carrying(a)
    _ = pass(sam, c)
    expect state_of(meg, boiler) == "uncertified"
  })
}
