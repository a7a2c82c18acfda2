// Sends the server generated work, in any order, and compares what each manager is told with a
// plain model that shares no code with it.
import json { Json }
import keys
import time
import server/scenarios { Reply, checkpoint, move_clock }
import server/test_db
import ./desk { Person, add_person }

with scenarios
with Keys, keys.KeyChecks = desk.fake_keys()

// ## Steps

// Few enough that steps often meet, or tie. A day is one of February's, in the server's zone. But
// the last is March 1, when the scene runs, and its work is sent with no time.
const scene_day = 7
type Day = Int where 1 <= it <= scene_day
type Which = Int where 0 <= it <= 1
type Appliance = Int where 0 <= it <= 2
type Back = Int where 0 <= it <= 2  // How many inspections to go back from the last one entered.
type Finding = passed | defective | dangerous

table Hour | clock: Str {
  first    | "00:00:00"
  noon     | "12:00:00"
  last     | "23:59:59.999999"
}

table Place | time_zone: Str | offset: Str {
  london    | "UTC"          | "Z"
  tokyo     | "JST-9"        | "+09:00"
  seattle   | "PST8"         | "-08:00"
}

type Step =
  | inspect(flue: Which, sweep: Which, finding: Finding, day: Day, hour: Hour)
  | repair(flue: Which, day: Day, hour: Hour)
  | qualify(sweep: Which, first: Day, last: Day)
  | withdraw_latest(from: Day, all: Bool)
  | certify(back: Back, appliance: Appliance?)
  | pass_now(flue: Which, sweep: Which)
  | move(appliance: Appliance, to: Which)
  | move_on(appliance: Appliance, to: Which, day: Day, hour: Hour)
  | retire(appliance: Appliance)
  | hand_over(appliance: Appliance, manager: Which)
  | skip_to_next_year(day: Day, is_evening: Bool)

type Steps = List<Step> where it.size <= 20

// ## The model

// A suspension through that flue. `dangers` are the times of the findings behind it, and
// `entries_before` were on record when the appliance got it.
data Brought { flue_id: Int, dangers: List<Int>, entries_before: Int }
data Departure { flue: Int, time: Int }

// `brought` has what its latest move took along, and then each danger that has reached it since.
data Installed {
  flue: Int,
  manager: Int,
  is_retired: Bool = false,
  move_time: Int = 0,
  departures: List<Departure> = [],
  brought: List<Brought> = [],
}

// These are in the order of their ids. The managers share the first flue.
const registered: List<Installed> = [
  Installed { flue: 0, manager: 0 },
  Installed { flue: 0, manager: 1 },
  Installed { flue: 1, manager: 0 },
]

// A repair has no finding, and no sweep. `time` puts the work in order.
data Entry { id: Int, flue: Int, finding: Finding?, sweep: Int?, day: Int, time: Int }
data Sent { step: Step, flue: Int, field: Text, record: Text }  // It's the reply's `field`.
data Term { id: Int, sweep: Int, days: List<Int> }
data Certificate { id: Int, basis: Entry, appliance: Int?, has_ended: Bool = false }

// `today` is a day of February 2028, or 0 until then.
data Model {
  entries: List<Entry> = [],
  sent: List<Sent> = [],
  terms: List<Term> = [],
  certificates: List<Certificate> = [],
  appliances: List<Installed> = registered,
  today: Int = 0,
  steps_taken: Int = 0,
}

fn Model.now(self) -> Int { scene_day * 3 + @steps_taken }

fn Model.time_of(self, day: Int, hour: Hour) -> Int {
  if day == scene_day { @now() } else { day * 3 + Int(hour) }
}

// Once the clock has skipped, work with no time is in February 2028, whose days follow `scene_day`.
fn Model.day_of_work(self, day: Int) -> Int {
  if day == scene_day { day + @today } else { day }
}

fn Model.is_qualified_pass(self, entry: Entry) -> Bool {
  entry.finding is some(:passed)
    and @terms.any(term => entry.sweep == some(term.sweep) and term.days.has(entry.day))
}

fn Entry.is_fault(self) -> Bool { @finding is some(:defective | :dangerous) }

fn has_repair_since_faults(entries: [Entry]) -> Bool {
  entries.any(repair => {
    repair.finding is none
      and not entries.any(other => other.is_fault() and other.time >= repair.time)
  })
}

// Reads back from the newest entry, to the first that settles it.
fn Model.standing(self, flue: Int) -> Str {
  entries = @entries.filter(entry => entry.flue == flue)
  for at, entry in reverse entries {
    if entry.finding is some(:dangerous) {
      return if has_repair_since_faults(entries) {
        "awaiting_reinspection"
      } else {
        "awaiting_repair"
      }
    }

    follows_repairs = has_repair_since_faults(entries[..at])
      and not entries[..at].any(repair => repair.finding is none and repair.time >= entry.time)
    if @is_qualified_pass(entry) and follows_repairs { break }
  }

  "clear"
}

// Returns the ids of the sweep's qualifications that still have a day from then on.
fn Model.withdraw(edit self, named: Term, from: Int, all: Bool) -> List<Int> {
  for edit term in @terms {
    is_reached = if all { term.sweep == named.sweep } else { term.id == named.id }
    if is_reached { term.days.retain(day => day < from) }
  }

  left = @terms.filter(term => term.sweep == named.sweep and term.days.any(day => day >= from))
  left.map(term => term.id)
}

// These 365 days have no leap day, so they end on the eve of the inspection's anniversary.
fn Model.has_run_out(self, basis: Entry) -> Bool { basis.day < scene_day and @today >= basis.day }

fn last_valid_day(basis: Entry) -> Text {
  if basis.day == scene_day { return "2028-02-28" }

  // A term from February 2028 has a leap day, so it ends two days before the anniversary.
  in_2028 = basis.day - scene_day
  if in_2028 > 2 { return "2029-02-0{in_2028 - 2}" }
  if in_2028 > 0 { return "2029-01-{29 + in_2028}" }
  if basis.day == 1 { "2028-01-31" } else { "2028-02-0{basis.day - 1}" }
}

fn Model.is_lifted(self, one: Installed, brought: Brought) -> Bool {
  @entries[brought.entries_before..].any(entry => {
    is_later = entry.time > one.move_time and brought.dangers.all(found => entry.time > found)
    entry.flue == one.flue and is_later and @is_qualified_pass(entry)
  })
}

fn Model.carried(self, one: Installed) -> List<Brought> {
  one.brought.filter(brought => not @is_lifted(one, brought))
}

fn Model.reach_those_that_left(edit self, flue: Int, found: Int) {
  reached = Brought { flue_id: flue + 1, dangers: [found], entries_before: @entries.size }
  for edit one in @appliances {
    if one.departures.any(left => left.flue == flue and left.time >= found) {
      one.brought.push(reached)
    }
  }
}

fn Model.suspension(self, appliance: Int) -> Suspension? {
  Installed { flue, is_retired, .. } = @appliances[appliance]
  if is_retired { return none }
  if @standing(flue).strip_prefix("awaiting_") is some(next) {
    return Suspension { flue_id: flue + 1, next }
  }

  carried = @carried(@appliances[appliance])
  Suspension { flue_id: try carried.last()?.flue_id, next: "reinspection" }
}

fn Model.end_certificates(edit self, appliance: Int) {
  for edit held in @certificates {
    if held.appliance == some(appliance) { held.has_ended = true }
  }
}

fn Model.dangers_suspending(self, one: Installed) -> List<Int> {
  var dangers = @carried(one).flat_map(brought => brought.dangers)
  if @standing(one.flue) != "clear" {
    for entry in @entries {
      if entry.flue == one.flue and entry.finding is some(:dangerous) { dangers.push(entry.time) }
    }
  }

  dangers
}

// That work is put on a flue that doesn't exist, so that the other entries keep their places.
fn Model.without_work_after(self, flue: Int, time: Int) -> Model {
  entries = @entries.map(entry => {
    if entry.flue == flue and entry.time > time { Entry { ..entry, flue: -1 } } else { entry }
  })

  Model { ..copy self, entries }
}

// Returns the code of any refusal.
fn Model.move(edit self, appliance: Int, to: Int, move_time: Int) -> Text? {
  before = @appliances[appliance]
  if before.is_retired { return "retired" }
  if before.flue == to { return "wrong_flue" }
  if move_time <= before.move_time { return "out_of_order" }

  when_it_left = @without_work_after(before.flue, move_time)
  dangers = @dangers_suspending(before) + when_it_left.dangers_suspending(before)
  var brought = List<Brought>()
  if (@suspension(appliance) else when_it_left.suspension(appliance)) is some(named) {
    brought.push(Brought { flue_id: named.flue_id, dangers, entries_before: @entries.size })
  }

  departures = before.departures + [Departure { flue: before.flue, time: move_time }]
  @appliances[appliance] = Installed { ..before, flue: to, move_time, departures, brought }
  @end_certificates(appliance)
  none
}

fn Model.status(self, flue: Int, appliance: Int?, basis: Entry?) -> Str {
  if @standing(flue) != "clear" { return "suspended" }
  if appliance is some(at) and @suspension(at) is not none { return "suspended" }
  if @has_run_out(basis else return "uncertified") { "expired" } else { "valid" }
}

// Returns the code or the field that the desk's refusal names.
fn Model.refusal(self, basis: Entry, appliance: Int?) -> Str? {
  if appliance is some(at) and @appliances[at].flue != basis.flue { return "appliance_id" }
  if basis.finding is not some(:passed) { return "not_passed" }
  if @standing(basis.flue) != "clear" { return "flue_suspended" }
  for other in @entries {
    if other.flue != basis.flue or other.finding is none { continue }
    if other.time > basis.time or (other.time == basis.time and other.is_fault()) {
      return "superseded"
    }
  }

  if @has_run_out(basis) { return "too_old" }
  if appliance is some(at) {
    if @appliances[at].is_retired { return "retired" }
    if basis.time <= @appliances[at].move_time { return "before_move" }
    if @suspension(at) is not none { return "appliance_suspended" }
  }

  is_repeat = @certificates.any(held => held.basis.id == basis.id and held.appliance == appliance)
  if is_repeat { "already_certified" } else { none }
}

// These are the parts of a reply that the model predicts.
data ShownFlue is Json { id: Int, standing: Text }
data Suspension is Json { flue_id: Int, next: Text }

data ShownAppliance is Json {
  id: Int,
  status: Text,
  suspension: Suspension?,
  valid_until: Text?,
  flue: ShownFlue,
}

data ShownCertificate is Json {
  id: Int,
  inspection_id: Int,
  flue_id: Int,
  appliance_id: Int?,
  status: Text,
  valid_until: Text,
}

fn Model.appliances_of(self, manager: Int) -> List<ShownAppliance> {
  var shown = List<ShownAppliance>()
  for at, installed in @appliances {
    if installed.manager != manager { continue }
    flue = installed.flue
    current = @certificates.filter(held => held.appliance == some(at) and not held.has_ended)
    bases = current.map(held => held.basis)
    latest = bases.max_by(basis => basis.day)
    shown.push(ShownAppliance {
      id: at + 1,
      status: if installed.is_retired { "retired" } else { @status(flue, at, latest) },
      suspension: @suspension(at),
      valid_until: latest.map(basis => last_valid_day(basis)),
      flue: ShownFlue { id: flue + 1, standing: @standing(flue) },
    })
  }

  shown
}

fn Model.shown(self, held: Certificate) -> ShownCertificate {
  ShownCertificate {
    id: held.id,
    inspection_id: held.basis.id,
    flue_id: held.basis.flue + 1,
    appliance_id: held.appliance.map(at => at + 1),
    status: if held.has_ended {
      "ended"
    } else {
      @status(held.basis.flue, held.appliance, held.basis)
    },
    valid_until: last_valid_day(held.basis),
  }
}

fn Model.certificates_of(self, manager: Int) -> List<ShownCertificate> {
  own = @certificates.filter(held => {
    if held.appliance is some(at) { return @appliances[at].manager == manager }
    @appliances.any(
      one => one.flue == held.basis.flue and one.manager == manager and not one.is_retired
    )
  })

  own.map(held => @shown(held))
}

// ## The server
// Its database is new, so the model's flue or appliance n has the id n + 1.

data Scene { place: Place, managers: [Person; 2], sweeps: [Person; 2], repairer: Person }

fn set_up(place: Place) -> Scene {
  managers = [add_person("meg", "manager"), add_person("max", "manager")]
  chimney = desk.add_chimney("1 Mill Lane")
  flues = [desk.add_flue(chimney, "A"), desk.add_flue(chimney, "B")]
  for one in registered {
    _ = desk.connect_appliance(flues[one.flue], managers[one.manager])
  }

  sweeps = [add_person("sam", "sweep"), add_person("sue", "sweep")]
  Scene { place, managers, sweeps, repairer: add_person("rob", "repairer") }
}

fn date(day: Int) -> Text {
  if day > scene_day { return "2028-02-0{day - scene_day}" }
  if day == scene_day { "2027-03-01" } else { "2027-02-0{day}" }
}

fn Scene.moment(self, day: Int, hour: Hour) -> Text? {
  if day == scene_day { none } else { "{date(day)}T{hour.clock}{@place.offset}" }
}

// Sends an inspection or a repair, under its number as the idempotency key.
fn Scene.send_work(self, step: Step, number: Int) -> Reply {
  match step {
    :inspect(flue, sweep, finding, day, hour) =>
      desk.inspect(@sweeps[sweep].with_key("{number}"), flue + 1, finding.name, @moment(day, hour))
    :repair(flue, day, hour) =>
      desk.repair(@repairer.with_key("{number}"), flue + 1, @moment(day, hour))
    else => panic("it isn't work")
  }
}

fn is_answered(reply: Reply, status: Int, refusal: Text?) -> Bool {
  code = refusal else return reply.status() == status
  desk.conflict(reply) == code
}

// Takes the step on the server and in the model, and compares their answers to it.
fn Scene.send(self, step: Step, edit model: Model) {
  model.steps_taken += 1
  match step {
    :inspect(flue, sweep, finding, given, hour) => {
      (day, time) = (model.day_of_work(given), model.time_of(given, hour))
      reply = @send_work(step, model.sent.size)
      model.sent.push(Sent { step, flue, field: "inspection", record: reply.json_at("inspection") })
      id = reply.int_at("inspection.id")
      model.entries.push(Entry { id, flue, finding, sweep, day, time })
      if finding is :dangerous { model.reach_those_that_left(flue, time) }
      expect reply.status() == 201 and reply.text_at("standing") == model.standing(flue)
      expect reply.text_at("inspection.day") == date(day)
    }
    :repair(flue, given, hour) => {
      (day, time) = (model.day_of_work(given), model.time_of(given, hour))
      reply = @send_work(step, model.sent.size)
      model.sent.push(Sent { step, flue, field: "repair", record: reply.json_at("repair") })
      id = reply.int_at("repair.id")
      model.entries.push(Entry { id, flue, finding: none, sweep: none, day, time })
      expect reply.status() == 201 and reply.text_at("standing") == model.standing(flue)
      expect reply.text_at("repair.day") == date(day)
    }
    :qualify(sweep, first, last) => {
      reply = desk.qualify(@sweeps[sweep], date(first), date(last))
      expect reply.status() == if first <= last { 201 } else { 400 }
      days = [1, 2, 3, 4, 5, 6, scene_day].filter(day => first <= day <= last)
      if first <= last {
        model.terms.push(Term { id: reply.int_at("id"), sweep, days })
      }
    }
    :withdraw_latest(from, all) => if copy model.terms.last() is some(named) {
      reply = desk.withdraw(named.id, date(from), all)
      others = model.withdraw(named, from, all)
      expect reply.status() == 200 and reply.int_at("id") == named.id
      expect reply.json_at("others") == json.encode(others)
    }
    :certify(back, appliance) => {
      inspections = model.entries.filter(entry => entry.finding is not none)
      if inspections.reversed().get(back) is some(basis) { @certify(basis, appliance, edit model) }
    }
    :pass_now(flue, sweep) => @send(:inspect(flue, sweep, :passed, scene_day, :noon), edit model)
    :move(at, to) => @send(:move_on(at, to, scene_day, :noon), edit model)
    :move_on(at, to, day, hour) => {
      reply = desk.move(@repairer, at + 1, from: 2 - to, to: to + 1, at: @moment(day, hour))
      refusal = model.move(at, to, model.time_of(day, hour))
      expect is_answered(reply, 201, refusal)
    }
    :retire(at) => {
      refusal: Text? = if model.appliances[at].is_retired { "retired" } else { none }
      expect is_answered(desk.retire(at + 1), 200, refusal)
      model.appliances[at].is_retired = true
      model.end_certificates(at)
    }
    :hand_over(at, manager) => {
      refusal: Text? = if model.appliances[at].is_retired { "retired" } else { none }
      expect is_answered(desk.hand_over(at + 1, @managers[manager]), 200, refusal)
      if refusal is none { model.appliances[at].manager = manager }
    }
    :skip_to_next_year(day, is_evening) => if day > model.today {
      // Each piece of work moves the clock on by a minute, so this leaves room before midnight.
      clock = if is_evening { "23:00:00" } else { "00:00:00" }
      then = time.parse("2028-02-0{day}T{clock}{@place.offset}") else panic("it's a time")
      move_clock(then - Moment.from_ms(checkpoint().at) + 1s)
      model.today = day
    }
  }
}

fn Scene.certify(self, basis: Entry, appliance: Int?, edit model: Model) {
  sweep = @sweeps[basis.sweep else panic("an inspection has a sweep")]
  reply = desk.certify(sweep, basis.id, appliance.map(at => at + 1))
  match model.refusal(basis, appliance) {
    some("appliance_id") =>
      expect reply.status() == 400 and reply.text_at("field") == "appliance_id"
    some(code) => expect reply.status() == 409 and reply.text_at("code") == code
    none => {
      expect reply.status() == 201
      issued = Certificate { id: reply.int_at("id"), basis, appliance }
      expect json.decode<ShownCertificate>(reply.body) == model.shown(issued)
      model.certificates.push(issued)
    }
  }
}

// Reads all of a list's pages. The path has to have a query.
fn every_item<T: Json + Owned>(viewer: Person, path: Str) -> List<T> {
  var items = List<T>(), after = ""
  loop {
    page = json.parse(viewer.client.get("{path}&after={after}").body)
    items.append(page.at("items").decode<List<T>>())
    after = page.at("next").opt_text() else return items
  }
}

fn Scene.compare_lists(self, model: Model) {
  for at, manager in @managers {
    own = model.appliances_of(at)
    expect every_item<ShownAppliance>(manager, "/appliances?limit=100")
      == own.filter(appliance => appliance.status != "retired")
    expect every_item<ShownAppliance>(manager, "/appliances?retired=true")
      == own.filter(appliance => appliance.status == "retired")
    expect every_item<ShownAppliance>(manager, "/appliances?suspended=true&limit=1")
      == own.filter(appliance => appliance.status == "suspended")
    expect every_item<ShownCertificate>(manager, "/certificates?limit=2")
      == model.certificates_of(at)
  }
}

fn saved_work() -> List<List<Text?>> {
  test_db.rows("""
    select inspection::text from inspection union all select repair::text from repair
    union all select flue::text from flue order by 1
    """)
}

// Each retry gets its first record and its flue's standing as it is now, and saves nothing.
fn Scene.retry_all_work(self, model: Model) {
  saved = saved_work()
  for number, first in model.sent {
    again = @send_work(first.step, number)
    expect again.status() == 201 and again.json_at(first.field) == first.record
    expect again.text_at("standing") == model.standing(first.flue)
  }

  expect saved_work() == saved
}

fn agrees_with_model(place: Place, steps: [Step]) {
  desk.with_server_in(place.time_zone, () => {
    scene = set_up(place)
    var model = Model {}
    for step in steps {
      scene.send(step, edit model)
      scene.compare_lists(model)
    }

    scene.retry_all_work(model)
  })
}

// ## Tests

type HeadStart = Int where 0 <= it <= 7

// Chance seldom gets as far as a clearance, so most runs start from some way along one.
test "the desk agrees with a plain model" (place: Place, head_start: HeadStart, steps: Steps) {
  set_time_limit(5m)
  clearance: List<Step> = [
    :qualify(0, 2, 5),
    :inspect(0, 0, :passed, 1, :first),
    :certify(0, 0),
    :inspect(0, 1, :dangerous, 1, :noon),
    :repair(0, 2, :noon),
    :inspect(0, 0, :passed, 3, :noon),
    :certify(0, 1),
  ]
  agrees_with_model(place, clearance[..head_start] + steps)
}

test "the desk agrees with the model after a suspended appliance is moved" (
  head_start: HeadStart,
  steps: Steps,
) {
  set_time_limit(5m)
  remedy: List<Step> = [
    :qualify(0, 1, scene_day),
    :inspect(0, 1, :dangerous, 1, :noon),
    :move(0, 1),
    :pass_now(1, 1),
    :certify(0, 0),
    :move(1, 1),
    :pass_now(1, 0),
    :certify(0, 0),
    :withdraw_latest(scene_day, false),
    :qualify(1, scene_day, scene_day),
  ]
  agrees_with_model(:seattle, remedy[..3 + head_start] + steps)
}

test "the desk agrees with the model after moves that are dated before the danger" (
  head_start: HeadStart,
  steps: Steps,
) {
  set_time_limit(5m)
  paperwork: List<Step> = [
    :qualify(0, 1, scene_day),
    :inspect(0, 1, :dangerous, 4, :noon),
    :inspect(1, 0, :passed, 5, :noon),
    :move_on(0, 1, 2, :last),
    :inspect(1, 0, :passed, 4, :noon),
    :move_on(2, 0, 1, :noon),
    :move_on(2, 1, 3, :first),
    :inspect(1, 0, :passed, 5, :noon),
    :move_on(1, 1, 4, :last),
    :certify(1, 0),
  ]
  agrees_with_model(:tokyo, paperwork[..3 + head_start] + steps)
}

// Few of all the steps bear on one appliance's suspension, so these are drawn from those that do.
type Paper =
  | danger(flue: Which, day: Day)
  | repair(flue: Which, day: Day)
  | pass(flue: Which, sweep: Which, day: Day)
  | move(to: Which, day: Day)
  | qualify(first: Day)
  | withdraw(from: Day)

type Papers = List<Paper> where it.size <= 20

fn Paper.step(self) -> Step {
  match self {
    :danger(flue, day) => :inspect(flue, 0, :dangerous, day, :noon)
    :repair(flue, day) => :repair(flue, day, :noon)
    :pass(flue, sweep, day) => :inspect(flue, sweep, :passed, day, :noon)
    :move(to, day) => :move_on(0, to, day, :noon)
    :qualify(first) => :qualify(1, first, scene_day)
    :withdraw(from) => :withdraw_latest(from, false)
  }
}

test "the desk agrees with the model after dangers that are entered late" (
  head_start: HeadStart,
  papers: Papers,
) {
  set_time_limit(5m)
  late: List<Step> = [
    :qualify(0, 1, scene_day),
    :move_on(0, 1, 2, :noon),
    :inspect(1, 0, :passed, 3, :noon),
    :inspect(0, 1, :dangerous, 2, :noon),
    :inspect(1, 1, :dangerous, 5, :noon),
    :move_on(0, 0, 3, :noon),
    :inspect(1, 1, :dangerous, 1, :noon),
    :repair(0, 3, :noon),
    :inspect(0, 0, :passed, 4, :noon),
  ]
  agrees_with_model(:london, late[..2 + head_start] + papers.map(paper => paper.step()))
}

test "the desk agrees with the model after moves that are entered late" (
  head_start: HeadStart,
  papers: Papers,
) {
  set_time_limit(5m)
  late: List<Step> = [
    :qualify(0, 1, scene_day),
    :inspect(0, 1, :dangerous, 1, :noon),
    :repair(0, 3, :noon),
    :inspect(0, 0, :passed, 4, :noon),
    :move_on(0, 1, 2, :noon),
    :inspect(1, 0, :passed, 5, :noon),
    :move_on(0, 0, 3, :noon),
    :inspect(0, 0, :passed, 5, :noon),
    :inspect(1, 1, :dangerous, 3, :noon),
    :inspect(0, 0, :passed, 6, :noon),
  ]
  agrees_with_model(:london, late[..3 + head_start] + papers.map(paper => paper.step()))
}

test "work on one day goes by its time, and a qualification by the local day" {
  agrees_with_model(each(Place.all), [
    :qualify(0, 3, 3),
    :inspect(1, 1, :dangerous, 2, :first),
    :inspect(0, 1, :dangerous, 2, :first),
    :repair(0, 2, :noon),
    :inspect(0, 0, :passed, 2, :last),
    :inspect(0, 0, :passed, 4, :first),
    :inspect(0, 0, :passed, 3, :first),
    :inspect(0, 1, :dangerous, 3, :first),
    :repair(0, 3, :noon),
    :inspect(0, 0, :passed, 3, :last),
    :withdraw_latest(3, false),
  ])
}

test "a withdrawal reaches clearances under the sweep's other qualifications only if it's of all" {
  agrees_with_model(:london, [
    :qualify(0, 3, 3),
    :qualify(0, 4, 5),
    :qualify(1, 1, 6),
    :qualify(0, 1, 2),
    :inspect(0, 1, :dangerous, 1, :first),
    :inspect(1, 1, :dangerous, 1, :first),
    :repair(0, 2, :first),
    :repair(1, 2, :first),
    :inspect(0, 0, :passed, 3, :last),
    :inspect(1, 0, :passed, 5, :first),
    :withdraw_latest(each(3..7), each(false, true)),
    :withdraw_latest(6, true),
    :inspect(1, 0, :passed, 4, :noon),
    :inspect(0, 1, :passed, 6, :noon),
    :qualify(0, 5, 5),
  ])
}

test "certificates are refused, suspended and renewed, and run out at local midnight" {
  is_evening = each(false, true)
  agrees_with_model(each(Place.all), [
    :inspect(0, 0, :passed, 2, :last),
    :certify(0, 0),
    :certify(0, 0),
    :certify(0, 2),
    :inspect(0, 1, :passed, 3, :first),
    :certify(1, 1),
    :certify(0, 1),
    :inspect(1, 1, :passed, 4, :first),
    :certify(0, none),
    :certify(1, none),
    :skip_to_next_year(1, is_evening),
    :skip_to_next_year(2, is_evening),
    :certify(1, 0),
    :inspect(0, 1, :dangerous, 1, :noon),
    :certify(0, none),
    :certify(2, none),
    :skip_to_next_year(4, is_evening),
    :certify(1, 2),
  ])
}
