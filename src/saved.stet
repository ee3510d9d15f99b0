// Analysts save named filters.
import error
import json { Json }
import sql { Row }
import server/db { Page, Tx }
import server/http { Created }
import server/row
import server/row_ids { Id }
import server/verbs { Verbs }
import ./access { Member, SavedFilters }
import ./labs { Name }
import ./query/parsing
import ./query/search
import ./runs { Paging }

pub fn add_routes(edit router: http.Router<Text>) {
  router.change("POST /filters", add_filter)
  router.query("GET /filters", list_filters)
  router.query("GET /filters/:id", show_filter)
  router.change("PUT /filters/:id", replace_filter)
  router.change("DELETE /filters/:id", delete_filter)
}

const max_filters_per_analyst = 1000

type Expression = Text where it.size <= 10_000

pub data SavedFilter is Json, Row { id: Id<SavedFilters>, name: Text, expression: Text }
data Draft is Json { name: Name, expression: Expression }

// Fails with 400 unless the draft can be run.
fn Draft.check(self, member: Member) { search.check(member, parsing.parse(@expression)) }

fn name_taken() -> error.Error {
  error.conflict("you already have a filter of that name", code: "name_taken")
}

fn add_filter(member: Member, edit tx: Tx, draft: Draft) -> Created<SavedFilter> {
  own = access.own_filters(member)
  draft.check(member)
  if row.required(tx.one<Int>("select count(*) from {own}")) >= max_filters_per_analyst {
    fail error.conflict("you may keep {max_filters_per_analyst} filters", code: "too_many_filters")
  }

  added = tx.execute_one<SavedFilter>("""
    insert into {own} (name, expression) values ({draft.name}, {draft.expression})
    on conflict (lab_id, owner_id, name) do nothing returning *
    """)
  Created(added else fail name_taken())
}

fn list_filters(member: Member, edit tx: Tx, paging: Paging) -> Page<SavedFilter> {
  tx.page<SavedFilter>(access.own_filters(member), "name", paging.page())
}

pub fn show_filter(member: Member, edit tx: Tx, id: Id<SavedFilters>) -> SavedFilter {
  error.found(tx.find<SavedFilter>(access.own_filters(member), id))
}

fn replace_filter(member: Member, edit tx: Tx, id: Id<SavedFilters>, draft: Draft) -> SavedFilter {
  own = access.own_filters(member)
  before = show_filter(member, edit tx, id)
  draft.check(member)
  if tx.one<Int>("select id from {own} where name = {draft.name} and id <> {id}") is not none {
    fail name_taken()
  }

  after = SavedFilter { ..before, name: draft.name, expression: draft.expression }
  tx.save(own, before, after)
  after
}

fn delete_filter(member: Member, edit tx: Tx, id: Id<SavedFilters>) {
  tx.must_change("delete from {access.own_filters(member)} where id = {id}")
}
