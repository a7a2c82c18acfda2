// Who is calling, and which rows they may reach. A statement can only take a table from one of
// these functions, and each asks for the kind of caller that may use it. viewed_rows.stet has
// the joins that show appliances and certificates.
part viewed_rows

import error
import json { Json }
import keys
import sql { Row }
import time { Date }
import server/auth
import server/db
import server/http { SignedIn, Staff }
import server/row_ids { Id }
import server/tables
import server/verbs { NoDatabase }
import ./validity { Situation }

// ## Callers

// The library knows a role by its position, and takes the last for its staff.
pub type Role = manager | repairer | sweep | admin
pub Role is Json
pub Role is Row

pub type Admin = Staff<Text>

pub check Sweep { pub readonly id: Int }

pub Sweep is verbs.Caller<Text> {
  checks = ["sweep"]
  fn admit(take by: SignedIn<Text>, _: (), edit _tx: NoDatabase) -> Sweep {
    claim succeeds == has_role(by, :sweep)
    claim if succeeds { by.id.to_int() == some(result.id) }

    if role_of(by) is not :sweep { fail error.forbidden() }
    Sweep { id: account_id_of(by) }
  }
}

pub check Repairer { pub readonly id: Int }

pub Repairer is verbs.Caller<Text> {
  checks = ["repairer"]
  fn admit(take by: SignedIn<Text>, _: (), edit _tx: NoDatabase) -> Repairer {
    claim succeeds == has_role(by, :repairer)
    claim if succeeds { by.id.to_int() == some(result.id) }

    if role_of(by) is not :repairer { fail error.forbidden() }
    Repairer { id: account_id_of(by) }
  }
}

// A sweep, a repairer or an administrator. They work on any flue, so they may read about all.
pub check Worker {}

pub Worker is verbs.Caller<Text> {
  checks = ["not a manager"]
  fn admit(take by: SignedIn<Text>, _: (), edit _tx: NoDatabase) -> Worker {
    claim succeeds == (has_role(by, :repairer) or has_role(by, :sweep) or has_role(by, :admin))

    if role_of(by) is :manager { fail error.forbidden() }
    Worker {}
  }
}

// Whoever may ask about appliances. A manager sees their own, and sweeps and administrators all.
pub check Viewer { pub readonly only_manager_id: Int? }

pub Viewer is verbs.Caller<Text> {
  checks = ["not a repairer"]
  fn admit(take by: SignedIn<Text>, _: (), edit _tx: NoDatabase) -> Viewer {
    claim succeeds == (has_role(by, :manager) or has_role(by, :sweep) or has_role(by, :admin))

    // A manager is always held to their own account.
    claim if succeeds and has_role(by, :manager) {
      result.only_manager_id is some(id) and by.id.to_int() == some(id)
    }

    claim if succeeds and not has_role(by, :manager) { result.only_manager_id is none }

    match role_of(by) {
      :manager => Viewer { only_manager_id: account_id_of(by) }
      :sweep | :admin => Viewer { only_manager_id: none }
      :repairer => fail error.forbidden()
    }
  }
}

// The statements below pick out a manager's rows, but a proof can't see what SQL returns. So each
// row is tested again before it's shown, and a slip in a statement gets a 500 instead of a leak.
pub fn Viewer.confirm_sees(self, manager_id: Int?) {
  claim succeeds == (@only_manager_id is none or @only_manager_id == manager_id)

  if @only_manager_id is some(own) and manager_id != some(own) {
    fail error.other("a statement returned another manager's row")
  }
}

pub fn Sweep.as_viewer(self) -> Viewer { Viewer { only_manager_id: none } }
pub fn admin_as_viewer(_: Admin) -> Viewer { Viewer { only_manager_id: none } }

spec fn has_role(caller: SignedIn<Text>, role: Role) -> Bool { caller.role == Int(role) }

fn account_id_of(caller: SignedIn<Text>) -> Int {
  caller.id.to_int() else panic("sign_in gives an account's id")
}

fn role_of(caller: SignedIn<Text>) -> Role {
  Role.all.get(caller.role) else panic("sign_in gives a role's position")
}

// The first migration adds this account.
const first_admin_id: Str = "1"

data TokenOwner is Row { id: Int, role: Role }

// The first administrator's token is a setting. Every other is stored, as its hash.
pub fn sign_in(request: http.SignInRequest, admin_token: keys.Key) -> auth.SignIn<Text> {
  proof = auth.verify_key("ADMIN_TOKEN", request.bearer(), admin_token) catch e {
    return auth.key_unavailable(e)
  }

  if proof is not none {
    return auth.by_proof_lookup(proof, _ => :found(copy first_admin_id, Int(Role.admin)))
  }

  auth.by_hash(request.bearer(), hash => {
    owner = Accounts.whole().find_by_token<TokenOwner>("token_hash", hash) else return :unknown
    :found("{owner.id}", Int(owner.role))
  })
}

// ## Accounts

pub type Accounts {}

Accounts is tables.Shared {
  name = "account"
  fixed = ["role"]
}

pub Accounts is row_ids.Table {
  Key = Int
  fn column() -> row_ids.Column { Accounts.whole().ids_in("id") }
}

pub fn accounts(_: Admin) -> sql.Writable<Accounts, sql.Everyone> { Accounts.rows() }

// ## Chimneys and flues

pub type Chimneys {}
Chimneys is tables.Shared { name = "chimney" }

pub Chimneys is row_ids.Table {
  Key = Int
  fn column() -> row_ids.Column { Chimneys.whole().ids_in("id") }
}

pub fn chimneys(_: Worker) -> sql.Rows<Chimneys> { Chimneys.rows().read_only() }
pub fn chimneys_to_administer(_: Admin) -> sql.Writable<Chimneys, sql.Everyone> { Chimneys.rows() }

pub type Flues {}

Flues is tables.Shared {
  name = "flue"
  fixed = ["chimney_id"]
}

pub Flues is row_ids.Table {
  Key = Int
  fn column() -> row_ids.Column { Flues.whole().ids_in("id") }
}

pub fn flues(_: Worker) -> sql.Rows<Flues> { Flues.rows().read_only() }
pub fn flues_to_administer(_: Admin) -> sql.Writable<Flues, sql.Everyone> { Flues.rows() }

// ## Appliances

pub type Appliances {}

Appliances is tables.Shared { name = "appliance" }

pub Appliances is row_ids.Table {
  Key = Int
  fn column() -> row_ids.Column { Appliances.whole().ids_in("id") }
}

pub fn appliances_to_administer(_: Admin) -> sql.Writable<Appliances, sql.Everyone> {
  Appliances.rows()
}

fn appliances(viewer: Viewer) -> sql.Rows<Appliances> {
  all = Appliances.rows().read_only()
  manager_id = viewer.only_manager_id else return all
  all.where("manager_id = {manager_id}")
}

// ## Moves

pub type Moves {}
Moves is tables.Shared { name = "move" }

pub Moves is row_ids.Table {
  Key = Int
  fn column() -> row_ids.Column { Moves.whole().ids_in("id") }
}

pub fn moves(viewer: Viewer) -> sql.Rows<Moves> {
  Moves.rows().read_only().where("appliance_id in (select appliance.id from {appliances(viewer)})")
}

pub fn moves_to_log(_: Repairer) -> sql.Writable<Moves, sql.Everyone> { Moves.rows() }
pub fn moves_to_follow(_: Repairer) -> sql.Rows<Moves> { Moves.rows().read_only() }
pub fn flues_to_connect(_: Repairer) -> sql.Rows<Flues> { Flues.rows().read_only() }

pub fn appliances_to_move(_: Repairer) -> sql.Writable<Appliances, sql.Everyone> {
  Appliances.rows()
}

// ## Qualifications

pub type Qualifications {}

Qualifications is tables.Shared {
  name = "qualification"
  fixed = ["sweep_id", "first_day", "last_day"]
}

pub fn qualifications(_: Worker) -> sql.Rows<Qualifications> { Qualifications.rows().read_only() }

pub fn qualifications_to_administer(_: Admin) -> sql.Writable<Qualifications, sql.Everyone> {
  Qualifications.rows()
}

// ## Inspections

pub type Inspections {}
Inspections is tables.Shared { name = "inspection" }

pub Inspections is row_ids.Table {
  Key = Int
  fn column() -> row_ids.Column { Inspections.whole().ids_in("id") }
}

pub fn inspections(_: Worker) -> sql.Rows<Inspections> { Inspections.rows().read_only() }

pub fn inspections_to_record(_: Sweep) -> sql.Writable<Inspections, sql.Everyone> {
  Inspections.rows()
}

// ## Repairs

pub type Repairs {}
Repairs is tables.Shared { name = "repair" }

pub Repairs is row_ids.Table {
  Key = Int
  fn column() -> row_ids.Column { Repairs.whole().ids_in("id") }
}

pub fn repairs(_: Worker) -> sql.Rows<Repairs> { Repairs.rows().read_only() }
pub fn repairs_to_log(_: Repairer) -> sql.Writable<Repairs, sql.Everyone> { Repairs.rows() }

// ## Certificates

pub type Certificates {}
Certificates is tables.Shared { name = "certificate" }

// A manager sees their appliances' certificates, and a flue's own while they have an appliance on
// it that isn't retired.
fn visible_certificates(viewer: Viewer) -> sql.Rows<Certificates> {
  all = Certificates.rows().read_only()
  own = viewer.only_manager_id else return all

  // If the subqueries named the manager, Postgres might read all of their appliances each time.
  all.where("""
    case when appliance_id is null then {own} in (
      select appliance.manager_id from {Appliances.rows()}
      where appliance.flue_id = certificate.flue_id and not appliance.is_retired)
    else {own} = (
      select appliance.manager_id from {Appliances.rows()}
      where appliance.id = certificate.appliance_id) end
    """)
}

pub fn certificates_to_issue(_: Sweep) -> sql.Writable<Certificates, sql.Everyone> {
  Certificates.rows()
}

pub fn inspections_to_certify(_: Sweep) -> sql.Rows<Inspections> { Inspections.rows().read_only() }
pub fn flues_to_certify(_: Sweep) -> sql.Rows<Flues> { Flues.rows().read_only() }
pub fn appliances_to_certify(_: Sweep) -> sql.Rows<Appliances> { Appliances.rows().read_only() }
pub fn moves_to_certify(_: Sweep) -> sql.Rows<Moves> { Moves.rows().read_only() }

// ## For working out a flue's standing, and what its appliances carry
// These take no caller, so package.stet lets only history.stet and its part use them.

pub fn all_flues() -> sql.Writable<Flues, sql.Everyone> { Flues.rows() }
pub fn all_inspections() -> sql.Rows<Inspections> { Inspections.rows().read_only() }
pub fn all_repairs() -> sql.Rows<Repairs> { Repairs.rows().read_only() }
pub fn all_qualifications() -> sql.Rows<Qualifications> { Qualifications.rows().read_only() }
pub fn all_moves() -> sql.Rows<Moves> { Moves.rows().read_only() }
pub fn all_appliances() -> sql.Writable<Appliances, sql.Everyone> { Appliances.rows() }
