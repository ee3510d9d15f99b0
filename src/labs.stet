// Labs, and their height-ratio setting.
import json { Json }
import sql { Row }
import server/db { Tx }
import server/http { Created, Staff }
import server/row
import server/verbs { Verbs }
import ./access
import ./skim { SkimRatio }

pub fn add_routes(edit router: http.Router<Text>) { router.change("POST /labs", add_lab) }

pub type Name = Text where 1 <= it.char_count() <= 200

data NewLab is Json { name: Name, skim_ratio: SkimRatio = 0.1 }
data Added is Json, Row { id: Int }

fn add_lab(admin: Staff<Text>, edit tx: Tx, new: NewLab) -> Created<Added> {
  Created(row.required(tx.execute_one<Added>("""
    insert into {access.all_labs(admin)} (name, skim_ratio) values ({new.name}, {new.skim_ratio})
    returning id
    """)))
}
