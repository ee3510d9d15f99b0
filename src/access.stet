// Who is calling, and which rows they may reach. A statement takes each table from one of these
// functions, and the library adds the owner's condition, so a handler can't forget it.

import error
import json { Json }
import keys
import sql { Row }
import server/auth
import server/db { Tx }
import server/http { SignedIn, Staff }
import server/owned
import server/row_ids
import server/tables
import server/verbs

// ## Signing in

// The admin is the library's staff, and belongs to no lab.
pub const admin_rank = 1

data TokenOwner is Row { id: Int }

// The admin's token is a setting. Every other is stored, as its hash.
pub fn sign_in(request: http.SignInRequest, admin_token: keys.Key) -> auth.SignIn<Text> {
  proof = auth.verify_key("ADMIN_TOKEN", request.bearer(), admin_token) catch e {
    return auth.key_unavailable(e)
  }

  if proof is not none {
    return auth.by_proof_lookup(proof, _ => :found("admin", admin_rank))
  }

  auth.by_hash(request.bearer(), hash => {
    owner = Accounts.whole().find_by_token<TokenOwner>("token_hash", hash) else return :unknown
    :found("{owner.id}", 0)
  })
}

// ## Members

// A manager is an analyst who may also change the lab's setting, choose a run's integration and
// remove a run.
pub type Role = instrument | analyst | manager
pub Role is Json, Row

pub type Accounts {}
pub data Membership is Row { role: Role }

Accounts is tables.OfTenant {
  Tenant = LabKind
  name = "account"
  tenant_column = "lab_id"
}

Accounts is tables.Admits {
  Row = Membership
  member_column = "id"
}

pub fn all_accounts(admin: Staff<Text>) -> sql.Writable<Accounts, sql.Everyone> {
  Accounts.whole().for_staff(admin)
}

// A caller who has an account in a lab.
pub check Member { pub readonly lab: Lab, account: auth.Owner, role: Role }

pub Member is verbs.Caller<Text> {
  checks = ["member"]

  fn admit(take by: SignedIn<Text>, _given: (), edit tx: Tx) -> Member {
    // A caller is only ever let in as their own account.
    claim before tables.Admits.admit_in(_, who, _, _) { identical(who, by.owner()) }
    claim if succeeds {
      by.role != admin_rank
        and identical(result.account, by.owner())
        and tables.Admits.admit_in returned _
    }

    if by.role == admin_rank { fail error.forbidden("the admin belongs to no lab") }
    lab_id = error.found(tx.one<Int>("select lab_id from {Accounts.rows_naming(by.owner())}"))
    (lab, found) = Accounts.admit_in(edit tx, by.owner(), "{lab_id}", lock: false)
    Member { lab, account: by.owner(), role: found.role }
  }
}

pub fn Member.account_id(self) -> Int { @account.id.to_int() else panic("it's the account's key") }

// ## Labs

pub type LabKind {}
pub LabKind is auth.TenantKind { name = "lab" }

pub type Lab = owned.TenantOf<LabKind>

pub type Labs {}

Labs is tables.OfTenant {
  Tenant = LabKind
  name = "lab"
  tenant_column = "id"
}

pub fn all_labs(admin: Staff<Text>) -> sql.Writable<Labs, sql.Everyone> {
  Labs.whole().for_staff(admin)
}

pub Labs is row_ids.Table {
  Key = Int
  fn column() -> row_ids.Column { Labs.whole().ids_in("id") }
}

pub fn own_lab(member: Member) -> sql.Rows<Labs> { Labs.readable(member.lab) }

pub fn managed_lab(member: Member) -> sql.Writable<Labs> {
  claim succeeds == (member.role == :manager)

  if member.role != :manager { fail error.forbidden("only a manager may change the lab") }
  Labs.writable(member.lab)
}

// ## Runs

pub type Runs {}

Runs is tables.OfTenant {
  Tenant = LabKind
  name = "run"
  tenant_column = "lab_id"
  outlives = ["blank_id"]
}

pub Runs is row_ids.Table {
  Key = Int
  fn column() -> row_ids.Column { Runs.whole().ids_in("id") }
}

pub type Traces {}

Traces is tables.OfTenant {
  Tenant = LabKind
  name = "trace"
  tenant_column = "lab_id"
}

pub fn runs(member: Member) -> sql.Rows<Runs> { Runs.readable(member.lab) }

pub fn runs_to_upload(member: Member) -> sql.Writable<Runs> {
  claim succeeds == (member.role == :instrument)

  member.require_instrument()
  Runs.writable(member.lab)
}

pub fn runs_to_choose_for(member: Member) -> sql.Writable<Runs> {
  claim succeeds == (member.role == :manager)

  if member.role != :manager {
    fail error.forbidden("only a manager may choose an integration")
  }

  Runs.writable(member.lab)
}

pub fn traces(member: Member) -> sql.Rows<Traces> { Traces.readable(member.lab) }

pub fn traces_to_upload(member: Member) -> sql.Writable<Traces> {
  claim succeeds == (member.role == :instrument)

  member.require_instrument()
  Traces.writable(member.lab)
}

fn Member.require_instrument(self) {
  if @role != :instrument { fail error.forbidden("only an instrument may upload a run") }
}

// ## Integrations

pub type Integrations {}

Integrations is tables.OfTenant {
  Tenant = LabKind
  name = "integration"
  tenant_column = "lab_id"
  outlives = ["blank_id"]
}

pub fn integrations(member: Member) -> sql.Rows<Integrations> { Integrations.readable(member.lab) }

pub fn integrations_to_upload(member: Member) -> sql.Writable<Integrations> {
  claim succeeds == (member.role == :instrument)

  member.require_instrument()
  Integrations.writable(member.lab)
}

pub fn integrations_to_request(member: Member) -> sql.Writable<Integrations> {
  claim succeeds == (member.role is :analyst | :manager)

  if member.role == :instrument {
    fail error.forbidden("only an analyst may integrate a run again")
  }

  Integrations.writable(member.lab)
}

// ## Peaks

pub type Peaks {}

Peaks is tables.OfTenant {
  Tenant = LabKind
  name = "peak"
  tenant_column = "lab_id"
}

pub fn peaks(member: Member) -> sql.Rows<Peaks> { Peaks.readable(member.lab) }

// These ask for no role, so package.stet lets only worker.stet call them.
pub fn runs_for_job(lab: Lab) -> sql.Writable<Runs> { Runs.writable(lab) }
pub fn traces_for_job(lab: Lab) -> sql.Rows<Traces> { Traces.readable(lab) }
pub fn integrations_for_job(lab: Lab) -> sql.Writable<Integrations> { Integrations.writable(lab) }
pub fn peaks_for_job(lab: Lab) -> sql.Writable<Peaks> { Peaks.writable(lab) }

// ## Removing a run

// Every table that has a part of a run.
pub data RunTables {
  runs: sql.Writable<Runs>,
  traces: sql.Writable<Traces>,
  integrations: sql.Writable<Integrations>,
  peaks: sql.Writable<Peaks>,
}

pub fn tables_to_remove_from(member: Member) -> RunTables {
  claim succeeds == (member.role == :manager)

  if member.role != :manager { fail error.forbidden("only a manager may remove a run") }
  RunTables {
    runs: Runs.writable(member.lab),
    traces: Traces.writable(member.lab),
    integrations: Integrations.writable(member.lab),
    peaks: Peaks.writable(member.lab),
  }
}

// ## Saved filters

pub type SavedFilters {}

SavedFilters is tables.OfAuthor {
  Tenant = LabKind
  name = "saved_filter"
  tenant_column = "lab_id"
  author_column = "owner_id"
}

pub SavedFilters is row_ids.Table {
  Key = Int
  fn column() -> row_ids.Column { SavedFilters.whole().ids_in("id") }
}

pub fn own_filters(member: Member) -> sql.Writable<SavedFilters> {
  claim succeeds == (member.role is :analyst | :manager)
  claim before tables.OfAuthor.mine(_, owner, _) { identical(owner, member.account) }

  if member.role == :instrument { fail error.forbidden("an instrument has no filters") }
  SavedFilters.mine(member.lab, member.account)
}
