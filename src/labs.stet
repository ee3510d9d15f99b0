// Labs, their accounts and their height-ratio setting.
import error
import json { Json }
import sql { Row }
import server/auth
import server/db { Tx }
import server/http { Created, Staff }
import server/row
import server/row_ids { Id }
import server/verbs { Verbs }
import ./access { Labs, Member, Role }
import ./skim { SkimRatio }

pub fn add_routes(edit router: http.Router<Text>) {
  router.change("POST /labs", add_lab)
  router.change("POST /labs/:id/accounts", add_account)

  // A token is never stored, so a retry can't be sent the same one. It gets a new one.
  router.change("POST /accounts/:id/token", replace_token, key: :ignored)
  router.query("GET /lab", show_lab)
  router.change("PUT /lab", change_setting)
}

pub type Name = Text where 1 <= it.char_count() <= 200

data NewLab is Json { name: Name, skim_ratio: SkimRatio = 0.1 }
data Added is Json, Row { id: Int }

fn add_lab(admin: Staff<Text>, edit tx: Tx, new: NewLab) -> Created<Added> {
  Created(row.required(tx.execute_one<Added>("""
    insert into {access.all_labs(admin)} (name, skim_ratio) values ({new.name}, {new.skim_ratio})
    returning id
    """)))
}

data NewAccount is Json { name: Name, role: Role }

fn add_account(admin: Staff<Text>, edit tx: Tx, id: Int, new: NewAccount) -> Created<Added> {
  lab = error.found(tx.find<Added>(access.all_labs(admin), id))
  Created(row.required(tx.execute_one<Added>("""
    insert into {access.all_accounts(admin)} (lab_id, name, role)
    values ({lab.id}, {new.name}, {new.role}) returning id
    """)))
}

// The account's last token stops working.
fn replace_token(admin: Staff<Text>, edit tx: Tx, id: Int) -> http.Response {
  token = auth.new_token()
  tx.must_change(
    "update {access.all_accounts(admin)} set token_hash = {token.hash} where id = {id}"
  )
  http.json_with_token(201, "token", token)
}

pub data LabView is Json, Row { id: Id<Labs>, name: Text, skim_ratio: SkimRatio }

pub fn show_lab(member: Member, edit tx: Tx) -> LabView {
  row.required(tx.one<LabView>("select * from {access.own_lab(member)}"))
}

data Setting is Json { skim_ratio: SkimRatio }

fn change_setting(member: Member, edit tx: Tx, setting: Setting) -> LabView {
  row.required(
    tx.execute_one<LabView>(
      "update {access.managed_lab(member)} set skim_ratio = {setting.skim_ratio} returning *"
    )
  )
}
