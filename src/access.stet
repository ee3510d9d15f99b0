// Who is calling, and which rows they may reach. A statement takes each table from one of these
// functions, and the library adds the owner's condition, so a handler can't forget it.

import keys
import sql
import server/auth
import server/http { Staff }
import server/tables

// ## Signing in

// The admin is the library's staff, and belongs to no lab.
pub const admin_rank = 1

pub fn sign_in(request: http.SignInRequest, admin_token: keys.Key) -> auth.SignIn<Text> {
  proof = auth.verify_key("ADMIN_TOKEN", request.bearer(), admin_token) catch e {
    return auth.key_unavailable(e)
  }

  auth.by_proof_lookup(proof, _ => :found("admin", admin_rank))
}

// ## Labs

pub type LabKind {}
pub LabKind is auth.TenantKind { name = "lab" }

pub type Labs {}

Labs is tables.OfTenant {
  Tenant = LabKind
  name = "lab"
  tenant_column = "id"
}

pub fn all_labs(admin: Staff<Text>) -> sql.Writable<Labs, sql.Everyone> {
  Labs.whole().for_staff(admin)
}
