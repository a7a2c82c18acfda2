fn date(text: Str) -> Date { Date.parse(text) else panic("it's a date") }

expect last_valid_day(date("2026-03-01")) == date("2027-02-28")
expect last_valid_day(date("2028-02-29")) == date("2029-02-27")

test "a certificate is valid through its last day" {
  last_day = date("2027-02-28")
  expect status(false, last_day, last_day) == :valid
  expect status(false, last_day, date("2027-03-01")) == :expired
  expect status(false, none, last_day) == :uncertified
}

test "an appliance on a suspended flue is suspended, even with no certificate" {
  standing = each(Standing.awaiting_repair, :awaiting_reinspection)
  situation = Situation { flue_id: 1, standing, carried_from: none, is_retired: false }
  expect situation.status(none, date("2027-03-01")) == :suspended
}
