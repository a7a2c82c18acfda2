// When a certificate may be issued, how long it lasts, and what status it and its appliance have
// today.
import json { Json }
import sql { Row }
import time { Date }
import ./clearance { Standing }

const days_valid = 365

// The day of the inspection is the first.
pub fn last_valid_day(inspected_on: Date) -> Date {
  claim result.day_number() == inspected_on.day_number() + 364

  inspected_on.plus_days(days_valid - 1) else panic("no inspection is dated in the future")
}

// Only an appliance is `uncertified` or `retired`, and only a certificate is `ended`.
pub type Status = valid | suspended | expired | uncertified | retired | ended
pub Status is Json

// A certificate has no status of its own to store, so none can be missed when its flue is
// suspended. `valid_until` is none for an appliance that has never had one, or whose certificates
// have all ended.
pub fn status(is_suspended: Bool, valid_until: Date?, today: Date) -> Status {
  claim (result == :suspended) == is_suspended
  claim (result == :valid) == (not is_suspended and valid_until is some(last) and today <= last)

  if is_suspended { return :suspended }
  last_day = valid_until else return :uncertified
  if today <= last_day { :valid } else { :expired }
}

pub type Next = repair | reinspection
pub data Suspension { flue_id: Int, next: Next }
pub Suspension is Json

// What decides whether an appliance is suspended, and so any certificate that hasn't ended.
// `standing` is its present flue's. While it carries a suspension from a flue that it has left,
// `carried_from` is that flue.
pub data Situation { flue_id: Int, standing: Standing, carried_from: Int?, is_retired: Bool }
pub Situation is Row

pub fn Situation.suspension(self) -> Suspension? {
  claim (result is none) == (@is_retired or (@standing == :clear and @carried_from is none))

  // Its present flue comes before what it carries, and only that can be waiting for a repair.
  claim if result is some(named) {
    (if @standing == :clear {
      @carried_from == some(named.flue_id)
    } else {
      named.flue_id == @flue_id
    }) and (named.next == :repair) == (@standing == :awaiting_repair)
  }

  if @is_retired { return none }
  match @standing {
    :awaiting_repair => Suspension { flue_id: @flue_id, next: :repair }
    :awaiting_reinspection => Suspension { flue_id: @flue_id, next: :reinspection }
    :clear => Suspension { flue_id: try @carried_from, next: :reinspection }
  }
}

// For an appliance, `valid_until` is the last day of its latest certificate that hasn't ended.
pub fn Situation.status(self, valid_until: Date?, today: Date) -> Status {
  if @is_retired { :retired } else { status(@suspension() is not none, valid_until, today) }
}

// The inspection that a new certificate would rest on, and how its flue stands now.
pub data Basis { has_passed: Bool, is_latest: Bool, valid_until: Date, standing: Standing }

pub type Refusal =
  | not_passed
  | flue_suspended
  | superseded
  | too_old
  | retired
  | before_move
  | appliance_suspended

pub fn Basis.refusal(self, today: Date) -> Refusal? {
  claim (result is none)
    == (@has_passed and @is_latest and status(@standing != :clear, @valid_until, today) == :valid)

  if not @has_passed { return :not_passed }
  if @standing != :clear { return :flue_suspended }
  if not @is_latest { return :superseded }
  if @valid_until < today { :too_old } else { none }
}

// The appliance that a new certificate would be for. `moved_at` is the time of its latest move.
pub data Candidate { is_retired: Bool, moved_at: Moment?, carried_from: Int? }
pub Candidate is Row

pub fn Candidate.refusal(self, inspected_at: Moment) -> Refusal? {
  claim (result is none)
    == (not @is_retired
      and @carried_from is none
      and if @moved_at is some(moved) { moved < inspected_at })

  if @is_retired { return :retired }
  if @moved_at is some(moved) and inspected_at <= moved { return :before_move }
  if @carried_from is none { none } else { :appliance_suspended }
}
