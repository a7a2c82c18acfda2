// Work and qualifications in March 2027, for testing the rules without a server.
import time { Date }
import ./clearance { Kind, Qualification, Work }

const qualified = 1
pub const unqualified = 2

pub fn march(day: Int) -> Date { Date.of(2027, 3, day) else panic("March has that day") }

pub fn on(day: Int, kind: Kind, worker_id: Int = qualified) -> Work {
  Work { kind, worker_id, done_at: march(day).start_of_day(), day: march(day) }
}

pub fn term(first: Int, last: Int, withdrawn_from: Date? = none) -> Qualification {
  Qualification {
    sweep_id: qualified,
    first_day: march(first),
    last_day: march(last),
    withdrawn_from,
  }
}
