// Sends the server generated work, in any order, and compares what a manager is told with a plain
// model that shares no code with it.
import keys
import server/scenarios
import ./desk { Person, Site, add_person, with_server }

with scenarios
with Keys, keys.KeyChecks = desk.fake_keys()

// Few enough that steps often meet, or tie. A day is one of February's.
type Day = Int where 1 <= it <= 6
type Which = Int where 0 <= it <= 1
type Finding = passed | defective | dangerous

type Step =
  | inspect(flue: Which, sweep: Which, finding: Finding, day: Day)
  | repair(flue: Which, day: Day)
  | qualify(sweep: Which, first: Day, last: Day)
  | withdraw_latest(from: Day)

type Steps = List<Step> where it.size <= 14

data Term { id: Int, sweep: Int, days: List<Int> }

fn repair_days(steps: [Step], flue: Int) -> List<Int> {
  steps.filter_map(step => if step is :repair(on, day) and on == flue { day } else { none })
}

fn has_repair_since_faults(steps: [Step], flue: Int) -> Bool {
  repair_days(steps, flue).any(repaired => {
    not steps.any(step => {
      step is :inspect(on, _, finding, day)
        and on == flue
        and finding != :passed
        and day >= repaired
    })
  })
}

// Reads back from the newest step, to the first that settles it.
fn expected_standing(steps: [Step], terms: [Term], flue: Int) -> Str {
  for at, step in reverse steps {
    :inspect(on, sweep, finding, day) = step else continue
    if on != flue { continue }
    if finding == :dangerous {
      is_repaired = has_repair_since_faults(steps, flue)
      return if is_repaired { "awaiting_reinspection" } else { "awaiting_repair" }
    }

    is_qualified = terms.any(term => term.sweep == sweep and term.days.has(day))
    follows_repairs = has_repair_since_faults(steps[..at], flue)
      and repair_days(steps[..at], flue).all(repaired => repaired < day)
    if finding == :passed and is_qualified and follows_repairs { break }
  }

  "clear"
}

fn date(day: Int) -> Text { "2027-02-0{day}" }
fn noon(day: Int) -> Text { "{date(day)}T12:00:00Z" }

data Scene { site: Site, flues: [Int; 2], sweeps: [Person; 2] }

fn Scene.send(self, step: Step, edit terms: List<Term>) {
  match step {
    :inspect(flue, sweep, finding, day) => {
      expect desk.inspect(@sweeps[sweep], @flues[flue], finding.name, noon(day)).status() == 201
    }
    :repair(flue, day) => {
      expect desk.repair(@site.repairer, @flues[flue], noon(day)).status() == 201
    }
    :qualify(sweep, first, last) => {
      reply = desk.qualify(@sweeps[sweep], date(first), date(last))
      expect reply.status() == if first <= last { 201 } else { 400 }
      days = [1, 2, 3, 4, 5, 6].filter(day => first <= day <= last)
      if first <= last { terms.push(Term { id: reply.int_at("id"), sweep, days }) }
    }
    :withdraw_latest(from) => if edit terms.last() is some(term) {
      expect desk.withdraw(term.id, date(from)).status() == 200
      term.days.retain(day => day < from)
    }
  }
}

fn agrees_with_model(steps: [Step]) {
  with_server(() => {
    site = desk.add_site()
    flues = [site.flue, desk.add_flue(site.chimney, "B")]
    _ = desk.connect_appliance(flues[1], site.manager)
    scene = Scene { site, flues, sweeps: [site.sweep, add_person("sue", "sweep")] }
    var terms = List<Term>()
    for at, step in steps {
      scene.send(step, edit terms)
      listed = site.manager.client.get("/appliances")
      for flue in 0..2 {
        standing = expected_standing(steps[..at + 1], terms, flue)
        expect listed.text_at("items.{flue}.flue.standing") == standing
        expect (listed.text_at("items.{flue}.status") == "suspended") == (standing != "clear")
      }
    }
  })
}

type HeadStart = Int where 0 <= it <= 4

// Chance seldom gets as far as a clearance, so most runs start from some way along one.
test "the desk agrees with a plain model" (head_start: HeadStart, steps: Steps) {
  set_time_limit(5m)
  clearance: List<Step> = [
    :qualify(0, 2, 5),
    :inspect(0, 1, :dangerous, 1),
    :repair(0, 2),
    :inspect(0, 0, :passed, 3),
  ]
  agrees_with_model(clearance[..head_start] + steps)
}
