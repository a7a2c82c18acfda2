// The stoves and boilers that are connected to each flue.
import error
import json { Json }
import sql { Row }
import time { Date }
import server/db { Page, Tx }
import server/http { Call, Created }
import server/row
import server/row_ids { Id }
import server/verbs { Verbs }
import ./access { Admin, Appliances, ConnectedAppliance, Viewer }
import ./accounts
import ./calendar
import ./chimneys { Flue }
import ./clearance { Standing }
import ./fields { Name, Paging }
import ./validity { Status, Suspension }
import ./writes

pub fn add_routes(edit router: http.Router<Text>) {
  writes.add(edit router, "POST /flues/:id/appliances", add_appliance)
  writes.add(edit router, "POST /appliances/:id/retirement", retire, refresh: show_afresh)
  writes.add(edit router, "POST /appliances/:id/handover", hand_over, refresh: show_afresh)
  router.read("GET /appliances", list_appliances)
  router.query("GET /appliances/:id", show_appliance)
}

data NewAppliance is Json { label: Name, owner: Name, manager_id: Int }

data Appliance is Json, Row {
  id: Id<Appliances>,
  label: Text,
  owner: Text,
  manager_id: Int,
  flue_id: Int,
}

fn add_appliance(admin: Admin, edit tx: Tx, id: Int, new: NewAppliance) -> Created<Appliance> {
  _ = error.found(tx.find<Flue>(access.flues_to_administer(admin), id))
  accounts.check_role(admin, edit tx, "manager_id", new.manager_id, :manager)
  Created(row.required(tx.execute_one<Appliance>("""
    insert into {access.appliances_to_administer(admin)} (flue_id, manager_id, label, owner)
    values ({id}, {new.manager_id}, {new.label}, {new.owner})
    returning *
    """)))
}

data ChimneyView is Json { id: Int, label: Text, address: Text }
data FlueView is Json { id: Int, label: Text, standing: Standing, chimney: ChimneyView }

pub data ApplianceView {
  id: Id<Appliances>,
  label: Text,
  owner: Text,
  manager_id: Int,
  status: Status,
  suspension: Suspension?,
  valid_until: Date?,
  flue: FlueView,
}

pub ApplianceView is Json { writes_null = true }

// No flue is ever deleted, so a kept reply needn't be searched for one.
pub ApplianceView is row_ids.Searchable { skip flue }

spec fn is_for(viewer: Viewer, manager_id: Int) -> Bool {
  if viewer.only_manager_id is some(own) { manager_id == own }
}

// The reply names that appliance, its flue and what comes next, and says if it's retired. If not,
// it's suspended just when the flue is, or it carries a suspension.
spec fn shows(shown: ApplianceView, found: ConnectedAppliance) -> Bool {
  shown.id == found.id
    and shown.manager_id == found.manager_id
    and shown.flue.id == found.situation.flue_id
    and shown.flue.standing == found.situation.standing
    and (shown.status == :retired) == found.situation.is_retired
    and (shown.status == :suspended)
      == (not found.situation.is_retired
        and (found.situation.standing != :clear or found.situation.carried_from is not none))
    and shown.suspension == found.situation.suspension()
}

fn view(found: ConnectedAppliance, today: Date) -> ApplianceView {
  claim shows(result, found)

  situation = found.situation
  chimney = ChimneyView { id: found.chimney_id, label: found.chimney_label, address: found.address }
  ApplianceView {
    id: found.id,
    label: found.label,
    owner: found.owner,
    manager_id: found.manager_id,
    status: situation.status(found.valid_until, today),
    suspension: situation.suspension(),
    valid_until: found.valid_until,
    flue: FlueView {
      id: situation.flue_id,
      label: found.flue_label,
      standing: situation.standing,
      chimney,
    },
  }
}

data Filter is http.Query { flue_id: Int? = none, suspended: Bool? = none, retired: Bool = false }

fn list_appliances(viewer: Viewer, filter: Filter, paging: Paging) -> Page<ApplianceView> {
  // A manager is never sent anyone else's appliance.
  claim if succeeds {
    every shown in result.items { is_for(viewer, shown.manager_id) }
  }

  // Nothing that the database found is left out, and nor is the way to the next page.
  claim if succeeds {
    any db.page<ConnectedAppliance>(_, _, _) returned found {
      result.next == found.next
        and result.items.size == found.items.size
        and every at in 0..found.items.size { shows(result.items[at], found.items[at]) }
    }
  }

  var rows = access.connected_appliances(viewer)
  rows = rows.where(if filter.retired { "is_retired" } else { "not is_retired" })
  if filter.flue_id is some(flue_id) { rows = rows.where("flue_id = {flue_id}") }
  if filter.suspended is some(is_suspended) {
    rows = rows.where(
      if is_suspended {
        "not is_retired and (standing <> 'clear' or carried_from is not null)"
      } else {
        "is_retired or (standing = 'clear' and carried_from is null)"
      }
    )
  }

  page = db.page<ConnectedAppliance>(rows, "id", paging.page())
  for found in page.items { viewer.confirm_sees(found.manager_id) }
  today = calendar.today()
  Page { items: page.items.map(found => view(found, today)), next: page.next }
}

// Another manager's appliance gets 404, as if it didn't exist.
pub fn show_appliance(viewer: Viewer, edit tx: Tx, id: Int) -> ApplianceView {
  claim if succeeds { is_for(viewer, result.manager_id) }
  claim if succeeds {
    any Tx.find<ConnectedAppliance>(_, _, _) returned some(found) { shows(result, found) }
  }

  found = error.found(tx.find<ConnectedAppliance>(access.connected_appliances(viewer), id))
  viewer.confirm_sees(found.manager_id)
  view(found, calendar.today())
}

pub fn retired() -> error.Error { error.conflict("the appliance is retired", code: "retired") }

// Locks the appliance, or fails with 404 if there's none.
fn is_retired(admin: Admin, edit tx: Tx, id: Int) -> Bool {
  appliances = access.appliances_to_administer(admin)
  error.found(tx.one<Bool>("select is_retired from {appliances} where id = {id} for update"))
}

fn retire(admin: Admin, edit tx: Tx, id: Int, body: http.Body) -> ApplianceView {
  fields.check_empty(body)
  if is_retired(admin, edit tx, id) { fail retired() }
  appliances = access.appliances_to_administer(admin)
  tx.must_change("update {appliances} set is_retired = true where id = {id}")
  show_appliance(access.admin_as_viewer(admin), edit tx, id)
}

// With no `owner`, that stays as it is.
data Handover is Json { manager_id: Int, owner: Name? = none }

fn hand_over(admin: Admin, edit tx: Tx, id: Int, handover: Handover) -> ApplianceView {
  is_gone = is_retired(admin, edit tx, id)
  accounts.check_role(admin, edit tx, "manager_id", handover.manager_id, :manager)
  if is_gone { fail retired() }
  tx.must_change("""
    update {access.appliances_to_administer(admin)}
    set manager_id = {handover.manager_id}, owner = coalesce({handover.owner}, owner)
    where id = {id}
    """)
  show_appliance(access.admin_as_viewer(admin), edit tx, id)
}

// A retry is shown the appliance as it is now, since it may have been suspended in between.
fn show_afresh(retry: Call<Admin>, first: http.Response) -> http.Response {
  (viewer, id) = (access.admin_as_viewer(retry.by), writes.id_in_path(retry))
  current = db.snapshot(tx => show_appliance(viewer, edit tx, id))
  http.json(first.status, json.encode(current)).as_repeat()
}
