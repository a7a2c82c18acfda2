// The building that the tests of moving, retiring and handing over start from, and how they read
// what a manager is told.
import json
import time
import ./desk { Person, add_person, certify, connect_appliance }

// Meg's boiler and Max's stove are on flue A, and Max's heater is on B. Sam has the first
// qualification, and Una has none. Sam passed each flue 30 days ago, and certified everything.
pub data Building {
  a: Int,
  b: Int,
  c: Int,
  boiler: Int,
  stove: Int,
  heater: Int,
  meg: Person,
  max: Person,
  sam: Person,
  una: Person,
  rob: Person,
}

// The ids of some of its inspections and certificates.
pub const old_pass_of_a = 1
pub const old_pass_of_b = 2
pub const certificate_of_a = 1
pub const certificate_of_b = 2
pub const certificate_of_boiler = 4

pub fn add_building() -> Building {
  (meg, max) = (add_person("meg", "manager"), add_person("max", "manager"))
  (sam, una) = (add_person("sam", "sweep"), add_person("una", "sweep"))
  chimney = desk.add_chimney("1 Mill Lane")
  a = desk.add_flue(chimney, "A")
  b = desk.add_flue(chimney, "B")
  c = desk.add_flue(chimney, "C")
  boiler = connect_appliance(a, meg)
  (stove, heater) = (connect_appliance(a, max), connect_appliance(b, max))

  _ = desk.qualify(sam)
  for flue in [a, b, c] {
    _ = certify(sam, desk.pass(sam, flue, "2027-01-30T09:00:00Z"))
  }

  _ = (certify(sam, old_pass_of_a, boiler), certify(sam, old_pass_of_a, stove))
  _ = certify(sam, old_pass_of_b, heater)
  rob = add_person("rob", "repairer")
  Building { a, b, c, boiler, stove, heater, meg, max, sam, una, rob }
}

// Returns 09:00 UTC, that many days before the scene starts.
pub fn days_ago(days: Int) -> Text {
  start = time.parse("2027-03-01T09:00:00Z") else panic("it's a time")
  time.format(start - 24h * days)
}

// Returns its status and any suspension, as in "valid" or "suspended (1, repair)".
pub fn state_of(viewer: Person, appliance: Int) -> Text {
  shown = viewer.client.get("/appliances/{appliance}")
  status = shown.text_at("status")
  if shown.json_at("suspension") == "null" { return status }
  "{status} ({shown.int_at("suspension.flue_id")}, {shown.text_at("suspension.next")})"
}

// What `state_of` returns for an appliance that's suspended through that flue.
pub fn needs_repair(flue: Int) -> Text { "suspended ({flue}, repair)" }
pub fn needs_reinspection(flue: Int) -> Text { "suspended ({flue}, reinspection)" }

pub fn certificate_status(viewer: Person, certificate: Int) -> Text {
  viewer.client.get("/certificates/{certificate}").text_at("status")
}

// Returns the ids on a list's first page.
pub fn ids_at(viewer: Person, path: Str) -> List<Int> {
  json.parse(viewer.client.get(path).body).at("items").items().map(item => item.at("id").int())
}
