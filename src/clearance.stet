// When a flue is suspended, and what clears it. A flue's standing follows from its own history and
// the sweeps' qualifications, and from nothing else.
import json { Json }
import sql { Row }
import time { Date }

// A flue that isn't `clear` is suspended, and its standing says what comes next.
pub type Standing = clear | awaiting_repair | awaiting_reinspection
pub Standing is Json
pub Standing is Row

// A repair, or what an inspection found. A fault is a finding that's `defective` or `dangerous`.
pub type Kind = repair | passed | defective | dangerous
pub Kind is Row

// `done_at` is when the work was done, which may be long before it was entered, and `day` is that
// moment's local date.
pub data Work { kind: Kind, worker_id: Int, done_at: Moment, day: Date }
pub Work is Row

pub data Qualification { sweep_id: Int, first_day: Date, last_day: Date, withdrawn_from: Date? }
pub Qualification is Row

// `history` is in the order in which it was entered. A pass is judged by what was entered before
// it, so nothing that's backdated afterward can turn it into a clearance.
pub fn standing(history: [Work], qualifications: [Qualification]) -> Standing {
  // A flue is clear just when each dangerous finding is followed by a clearance.
  claim (result == :clear) == is_all_cleared(history, qualifications, history.size)

  // Otherwise, reinspection comes next just when there's been a repair since the latest fault.
  claim if result != :clear {
    (result == :awaiting_reinspection) == is_repaired(history, history.size)
  }

  var is_suspended = false
  var last_fault: Moment? = none, last_repair: Moment? = none
  for at, work in history {
    invariant is_latest_fault(last_fault, history, at)
    invariant is_latest_repair(last_repair, history, at)
    invariant is_suspended == not is_all_cleared(history, qualifications, at)

    match work.kind {
      :repair => last_repair = later_of(last_repair, work.done_at)
      :defective => last_fault = later_of(last_fault, work.done_at)
      :dangerous => {
        last_fault = later_of(last_fault, work.done_at)
        is_suspended = true
      }
      :passed => {
        follows_repair = is_after(last_repair, last_fault) and is_after(work.done_at, last_repair)
        if is_suspended and follows_repair and is_qualified(work, qualifications) {
          is_suspended = false
        }
      }
    }
  }

  if not is_suspended { return :clear }
  if is_after(last_repair, last_fault) { :awaiting_reinspection } else { :awaiting_repair }
}

pub fn later_of(latest: Moment?, moment: Moment) -> Moment {
  if latest is some(so_far) and so_far > moment { so_far } else { moment }
}

// Both have to have happened. Work at the very same moment isn't after.
pub fn is_after(later: Moment?, earlier: Moment?) -> Bool {
  later is some(a) and earlier is some(b) and a > b
}

pub fn is_qualified(work: Work, qualifications: [Qualification]) -> Bool {
  claim result == was_qualified(work, qualifications)

  qualifications.any(held => {
    is_withdrawn = held.withdrawn_from is some(from) and from <= work.day
    is_in_term = held.first_day <= work.day <= held.last_day
    held.sweep_id == work.worker_id and is_in_term and not is_withdrawn
  })
}

pub fn Qualification.counts_on_or_after(self, from: Date) -> Bool {
  claim result == any day: Date { from <= day and counts_on(self, day) }

  earliest = max(@first_day, from)
  is_withdrawn = @withdrawn_from is some(end) and end <= earliest
  earliest <= @last_day and not is_withdrawn
}

// ## The rule, as the claims state it
// Where there's a `count`, these look at that many entries from the start of the history.

spec fn is_fault(work: Work) -> Bool { work.kind is :defective | :dangerous }

spec fn counts_on(held: Qualification, day: Date) -> Bool {
  held.first_day <= day
    and day <= held.last_day
    and if held.withdrawn_from is some(from) { day < from }
}

pub spec fn was_qualified(work: Work, qualifications: [Qualification]) -> Bool {
  any held in qualifications {
    held.sweep_id == work.worker_id and counts_on(held, work.day)
  }
}

// Some repair was done after every fault was found.
spec fn is_repaired(history: [Work], count: Int) -> Bool {
  require 0 <= count <= history.size

  any repair in 0..count {
    history[repair].kind == :repair and every fault in 0..count {
      if is_fault(history[fault]) { history[fault].done_at < history[repair].done_at }
    }
  }
}

// The entry at `pass` is a qualified sweep's pass of a repaired flue, made after every repair.
spec fn is_clearance(history: [Work], qualifications: [Qualification], pass: Int) -> Bool {
  require 0 <= pass < history.size

  history[pass].kind == :passed
    and was_qualified(history[pass], qualifications)
    and is_repaired(history, pass)
    and every repair in 0..pass {
      if history[repair].kind == :repair { history[repair].done_at < history[pass].done_at }
    }
}

spec fn is_all_cleared(history: [Work], qualifications: [Qualification], count: Int) -> Bool {
  require 0 <= count <= history.size

  every danger in 0..count {
    if history[danger].kind == :dangerous {
      any pass in danger + 1..count { is_clearance(history, qualifications, pass) }
    }
  }
}

// ## For the loops' invariants

spec fn is_latest_fault(latest: Moment?, history: [Work], count: Int) -> Bool {
  require 0 <= count <= history.size

  moment = latest else return every i in 0..count { not is_fault(history[i]) }
  (any i in 0..count { is_fault(history[i]) and history[i].done_at == moment })
    and every i in 0..count {
      if is_fault(history[i]) { history[i].done_at <= moment }
    }
}

spec fn is_latest_repair(latest: Moment?, history: [Work], count: Int) -> Bool {
  require 0 <= count <= history.size

  moment = latest else return every i in 0..count { history[i].kind != :repair }
  (any i in 0..count { history[i].kind == :repair and history[i].done_at == moment })
    and every i in 0..count {
      if history[i].kind == :repair { history[i].done_at <= moment }
    }
}

// ## The harm that the rule is there to prevent

// Nobody is told that a flue is safe unless, after each danger was found, someone repaired it and
// a qualified sweep then passed it.
pub proof fn never_clear_without_repair_and_pass(history: [Work], held: [Qualification]) {
  claim if standing(history, held) == :clear {
    every danger in history {
      if danger.kind == :dangerous {
        any repair in history {
          any pass in history {
            repair.kind == :repair
              and pass.kind == :passed
              and was_qualified(pass, held)
              and danger.done_at < repair.done_at < pass.done_at
          }
        }
      }
    }
  }
}

// Logging a repair never clears a flue, whatever its date, and nor does finding a fault.
pub proof fn only_a_pass_clears(history: [Work], held: [Qualification]) {
  claim if history.last() is some(work)
      and work.kind != :passed
      and standing(history, held) == :clear {
    standing(history[..history.size - 1], held) == :clear
  }
}

// A danger that has just been entered is never ignored, whatever its date.
pub proof fn new_danger_suspends(history: [Work], held: [Qualification]) {
  claim if history.last() is some(work) and work.kind == :dangerous {
    standing(history, held) != :clear
  }
}

// Taking days away from any sweeps, as a withdrawal does, never clears a flue.
pub proof fn withdrawing_never_clears(
  history: [Work],
  before: [Qualification],
  after: [Qualification],
) {
  require every work in history {
    if was_qualified(work, after) { was_qualified(work, before) }
  }

  claim if standing(history, after) == :clear { standing(history, before) == :clear }
}

// Once all of a sweep's qualifications are withdrawn from a day, a flue that has been dangerous is
// only clear by someone else's pass, or by one from before that day.
pub proof fn struck_off_sweep_clears_nothing(
  history: [Work],
  held: [Qualification],
  sweep_id: Int,
  day: Date,
) {
  require every one in held {
    if one.sweep_id == sweep_id { one.withdrawn_from is some(from) and from <= day }
  }

  claim if standing(history, held) == :clear {
    every danger in history {
      if danger.kind == :dangerous {
        any pass in history {
          pass.kind == :passed
            and danger.done_at < pass.done_at
            and (pass.worker_id != sweep_id or pass.day < day)
        }
      }
    }
  }
}
