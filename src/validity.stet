// When a certificate may be issued, how long it lasts, and what it and its appliance are worth
// today.
import json { Json }
import sql { Row }
import time { Date }
import ./clearance { Standing }

const days_valid = 365

// The day of the inspection is the first.
pub fn last_valid_day(inspected_on: Date) -> Date {
  claim result.day_number() == inspected_on.day_number() + 364

  inspected_on.plus_days(days_valid - 1) else panic("no inspection is dated in the future")
}

// Only an appliance is `uncertified` or `retired`, and only a certificate is `ended`.
pub type Status = valid | suspended | expired | uncertified | retired | ended
pub Status is Json

// A certificate has no status of its own to store, so none can be missed when its flue is
// suspended. `valid_until` is none for an appliance that has never had one, or whose certificates
// have all ended.
pub fn status(is_suspended: Bool, valid_until: Date?, today: Date) -> Status {
  claim (result == :suspended) == is_suspended
  claim (result == :valid) == (not is_suspended and valid_until is some(last) and today <= last)

  if is_suspended { return :suspended }
  last_day = valid_until else return :uncertified
  if today <= last_day { :valid } else { :expired }
}

pub type Next = repair | reinspection
pub data Suspension { flue_id: Int, next: Next }
pub Suspension is Json

// What decides whether an appliance is suspended, and so any certificate that hasn't ended.
// `standing` is its present flue's. While it carries a suspension from a flue that it has left,
// `carried_from` is that flue.
pub data Situation { flue_id: Int, standing: Standing, carried_from: Int?, is_retired: Bool }
pub Situation is Row

pub fn Situation.suspension(self) -> Suspension? {
  claim (result is none) == (@is_retired or (@standing == :clear and @carried_from is none))

  // Its present flue comes before what it carries, and only that can be waiting for a repair.
  claim if result is some(named) {
    (if @standing == :clear {
      @carried_from == some(named.flue_id)
    } else {
      named.flue_id == @flue_id
    }) and (named.next == :repair) == (@standing == :awaiting_repair)
  }

  if @is_retired { return none }
  match @standing {
    :awaiting_repair => Suspension { flue_id: @flue_id, next: :repair }
    :awaiting_reinspection => Suspension { flue_id: @flue_id, next: :reinspection }
    :clear => Suspension { flue_id: try @carried_from, next: :reinspection }
  }
}

// Returns the `carried_from` that a move would give it. `when_left` is how it would stand if its
// flue's work that's dated after the move were left out.
pub fn Situation.taken_along(self, when_left: Situation) -> Int? {
  claim (result is none) == (@suspension() is none and when_left.suspension() is none)

  @suspension()?.flue_id else when_left.suspension()?.flue_id
}

// Returns when the latest danger behind that suspension was found. `on_flue` is its present flue's
// latest, and `brought` is what its last move took along. Any other danger was found by the time of
// the move, which a pass has to follow anyway.
pub fn Situation.danger_at(
  self,
  when_left: Situation,
  on_flue: Moment?,
  brought: Moment?,
) -> Moment? {
  // It forgets no danger that still suspends the appliance, or did when it left, and keeps no
  // other.
  claim if @standing != :clear and on_flue is some(found) { result is some(at) and found <= at }
  claim if (@carried_from is not none or when_left.carried_from is not none)
      and brought is some(found) {
    result is some(at) and found <= at
  }

  claim result is none
    or (@standing != :clear and result == on_flue)
    or ((@carried_from is not none or when_left.carried_from is not none) and result == brought)

  carried = if @carried_from is none and when_left.carried_from is none { none } else { brought }
  if @standing == :clear { return carried }
  found = on_flue else return carried
  max(found, carried else found)
}

// No move by itself makes an appliance fit to use, however sound the new flue is, if it's suspended
// when the move is entered, or was when it left.
pub proof fn moving_ends_no_suspension(
  before: Situation,
  when_left: Situation,
  after: Situation,
  valid_until: Date?,
  today: Date,
) {
  require after.carried_from == before.taken_along(when_left) and not after.is_retired

  claim if before.status(valid_until, today) == :suspended
      or when_left.status(valid_until, today) == :suspended {
    after.status(none, today) == :suspended
  }
}

// For an appliance, `valid_until` is the last day of its latest certificate that hasn't ended.
pub fn Situation.status(self, valid_until: Date?, today: Date) -> Status {
  if @is_retired { :retired } else { status(@suspension() is not none, valid_until, today) }
}

// The inspection that a new certificate would rest on, and how its flue stands now.
pub data Basis { has_passed: Bool, is_latest: Bool, valid_until: Date, standing: Standing }

pub type Refusal =
  | not_passed
  | flue_suspended
  | superseded
  | too_old
  | retired
  | before_move
  | appliance_suspended

pub fn Basis.refusal(self, today: Date) -> Refusal? {
  claim (result is none)
    == (@has_passed and @is_latest and status(@standing != :clear, @valid_until, today) == :valid)

  if not @has_passed { return :not_passed }
  if @standing != :clear { return :flue_suspended }
  if not @is_latest { return :superseded }
  if @valid_until < today { :too_old } else { none }
}

// The appliance that a new certificate would be for. `moved_at` is the time of its latest move.
pub data Candidate { is_retired: Bool, moved_at: Moment?, carried_from: Int? }
pub Candidate is Row

pub fn Candidate.refusal(self, inspected_at: Moment) -> Refusal? {
  claim (result is none)
    == (not @is_retired
      and @carried_from is none
      and if @moved_at is some(moved) { moved < inspected_at })

  if @is_retired { return :retired }
  if @moved_at is some(moved) and inspected_at <= moved { return :before_move }
  if @carried_from is none { none } else { :appliance_suspended }
}
