// A sweep who has passed a flue certifies it, and the appliances on it.
import error
import json { Json }
import sql { Row }
import time { Date }
import server/db { NoNote, Page, Tx }
import server/http { Created, Noted }
import server/verbs { Verbs }
import ./access { CertificateOnFlue, Sweep, Viewer }
import ./appliances
import ./calendar
import ./clearance { Standing }
import ./fields { Paging }
import ./validity { Basis, Candidate, Refusal, Status }

pub fn add_routes(edit router: http.Router<Text>) {
  // A retry gets the certificate as it is now, since it may have been suspended in between.
  router.change_then("POST /inspections/:id/certificates", issue, show_issued)
  router.read("GET /certificates", list_certificates)
  router.query("GET /certificates/:id", show_certificate)
}

data CertificateView {
  id: Int,
  inspection_id: Int,
  flue_id: Int,
  appliance_id: Int?,
  status: Status,
  valid_until: Date,
  issued_at: Moment,
}

CertificateView is Json { writes_null = true }

// The reply names that certificate, and says if it has ended. If not, it's suspended just when its
// flue is, or its appliance carries a suspension. For a manager, any appliance that it names is
// their own.
spec fn shows(viewer: Viewer, shown: CertificateView, found: CertificateOnFlue) -> Bool {
  shown.id == found.id
    and shown.appliance_id == found.appliance_id
    and (shown.status == :ended) == found.has_ended
    and (shown.status == :suspended)
      == (not found.has_ended
        and (found.situation.standing != :clear or found.situation.carried_from is not none))
    and if shown.appliance_id is not none and viewer.only_manager_id is some(own) {
      found.manager_id == some(own)
    }
}

fn view(viewer: Viewer, found: CertificateOnFlue, today: Date) -> CertificateView {
  claim if succeeds { shows(viewer, result, found) }

  CertificateOnFlue { id, inspection_id, appliance_id, valid_until, issued_at, situation, .. } =
    found
  if appliance_id is not none { viewer.confirm_sees(found.manager_id) }
  status: Status = if found.has_ended { :ended } else { situation.status(valid_until, today) }
  flue_id = situation.flue_id
  CertificateView { id, inspection_id, flue_id, appliance_id, status, valid_until, issued_at }
}

data Filter is http.Query { flue_id: Int? = none, appliance_id: Int? = none }

// A page reads on through everyone's certificates until it's full, so a whole list reads each just
// once. But a small manager's are far apart, and it's quicker to gather all of theirs for each
// page. `is_small_manager` draws the line where the two ways cost about the same. Either gives the
// same rows, so its statement needn't share a snapshot with the page.
fn rows_to_page(viewer: Viewer, filter: Filter) -> sql.Rows<CertificateOnFlue> {
  is_whole = filter.flue_id is none and filter.appliance_id is none
  var rows = if is_whole and access.is_small_manager(viewer) {
    access.gathered_certificates(viewer)
  } else {
    access.certificates(viewer)
  }

  if filter.flue_id is some(id) { rows = rows.where("flue_id = {id}") }
  if filter.appliance_id is some(id) { rows = rows.where("appliance_id = {id}") }
  rows
}

fn list_certificates(viewer: Viewer, filter: Filter, paging: Paging) -> Page<CertificateView> {
  claim if succeeds {
    any db.page<CertificateOnFlue>(_, _, _) returned found {
      result.items.size == found.items.size
        and every at in 0..found.items.size { shows(viewer, result.items[at], found.items[at]) }
    }
  }

  page = db.page<CertificateOnFlue>(rows_to_page(viewer, filter), "id", paging.page())
  today = calendar.today()
  Page { items: page.items.map(found => view(viewer, found, today)), next: page.next }
}

fn show_certificate(viewer: Viewer, edit tx: Tx, id: Int) -> CertificateView {
  claim if succeeds {
    any Tx.find<CertificateOnFlue>(_, _, _) returned some(found) { shows(viewer, result, found) }
  }

  found = error.found(tx.find<CertificateOnFlue>(access.certificates(viewer), id))
  view(viewer, found, calendar.today())
}

data Inspected is Row {
  flue_id: Int,
  sweep_id: Int,
  inspected_at: Moment,
  day: Date,
  has_passed: Bool,
  is_latest: Bool,
  standing: Standing,
}

// A fault that was found at the very same moment counts as later.
fn find_inspection(sweep: Sweep, edit tx: Tx, id: Int) -> Inspected? {
  inspections = access.inspections_to_certify(sweep)
  tx.one<Inspected>("""
    select basis.flue_id, basis.sweep_id, basis.inspected_at, basis.day,
      basis.finding = 'passed' as has_passed,
      not exists (
        select 1 from {inspections} other
        where other.flue_id = basis.flue_id and (other.inspected_at > basis.inspected_at
          or (other.inspected_at = basis.inspected_at and other.finding <> 'passed'))
      ) as is_latest,
      flue.standing
    from {inspections} basis join {access.flues_to_certify(sweep)} on flue.id = basis.flue_id
    where basis.id = {id}
    """)
}

fn find_candidate(sweep: Sweep, edit tx: Tx, appliance_id: Int, flue_id: Int) -> Candidate {
  found = tx.one<Candidate>("""
    select appliance.is_retired, move.moved_at, appliance.carried_from
    from {access.appliances_to_certify(sweep)}
    left join {access.moves_to_certify(sweep)} on move.id = appliance.move_id
    where appliance.id = {appliance_id} and appliance.flue_id = {flue_id}
    """)
  error.check_field("appliance_id", found, "must be an appliance on the inspected flue")
}

fn conflict(refusal: Refusal) -> error.Error {
  match refusal {
    :not_passed => error.conflict("that inspection didn't pass", code: "not_passed")
    :flue_suspended => error.conflict("the flue is suspended", code: "flue_suspended")
    :superseded => error.conflict("the flue has been inspected since", code: "superseded")
    :too_old => error.conflict("the certificate would already have expired", code: "too_old")
    :retired => appliances.retired()
    :before_move => error.conflict("the appliance has been moved since", code: "before_move")
    :appliance_suspended =>
      error.conflict("the appliance is suspended", code: "appliance_suspended")
  }
}

// With no appliance, the certificate is for the flue itself.
data NewCertificate is Json { appliance_id: Int? = none }

// Returns the new certificate's id.
fn issue(sweep: Sweep, edit tx: Tx, id: Int, new: NewCertificate) -> Noted<NoNote, Int> {
  // Nothing is written until the sweep's own inspection has been found to meet the rule.
  claim before access.certificates_to_issue(_) {
    any find_inspection(_, _, asked) returned some(found) {
      asked == id
        and found.sweep_id == sweep.id
        and found.has_passed
        and found.is_latest
        and found.standing == :clear
        and any calendar.today() returned today {
          today.day_number() < found.day.day_number() + 365
        }
    }
  }

  // Nor until any appliance has been found on that flue, in use, moved there before the inspection,
  // and carrying no suspension.
  claim before access.certificates_to_issue(_) {
    if new.appliance_id is some(named) {
      any find_inspection(_, _, _) returned some(inspected) {
        any find_candidate(_, _, asked, on_flue) returned found {
          asked == named
            and on_flue == inspected.flue_id
            and not found.is_retired
            and found.carried_from is none
            and if found.moved_at is some(moved) { moved < inspected.inspected_at }
        }
      }
    }
  }

  Inspected { flue_id, sweep_id, inspected_at, day, has_passed, is_latest, standing } =
    error.found(find_inspection(sweep, edit tx, id))
  if sweep_id != sweep.id { fail error.forbidden("another sweep made that inspection") }
  candidate = new.appliance_id.map(named => find_candidate(sweep, edit tx, named, flue_id))

  valid_until = validity.last_valid_day(day)
  basis = Basis { has_passed, is_latest, valid_until, standing }
  if basis.refusal(calendar.today()) is some(refusal) { fail conflict(refusal) }
  if candidate?.refusal(inspected_at) is some(refusal) { fail conflict(refusal) }

  issued = tx.execute_one<Int>("""
    insert into {access.certificates_to_issue(sweep)}
      (inspection_id, flue_id, appliance_id, valid_until, move_id)
    values ({id}, {flue_id}, {new.appliance_id}, {valid_until}, (
      select move_id from {access.appliances_to_certify(sweep)} where id = {new.appliance_id}))
    on conflict do nothing returning id
    """)
    else fail error.conflict("it's already certified", code: "already_certified")
  Noted { note: (), reply: issued }
}

fn show_issued(sweep: Sweep, edit tx: Tx, id: Int) -> Created<CertificateView>? {
  Created(show_certificate(sweep.as_viewer(), edit tx, id))
}
