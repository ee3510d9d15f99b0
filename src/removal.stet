// A manager removes a run. That may take minutes, and a write that waited for it would keep one of
// the few connections that all labs share. So each write to a run first asks here, and never waits.
import error
import sql
import server/db { Tx }
import server/http
import server/row_ids { Id }
import server/slots
import server/verbs { Verbs }
import ./access { Member, Runs }

// The largest run has five million peaks.
const time_limit = 30m

pub fn add_routes(edit router: http.Router<Text>) {
  router.with(http.Options { time_limit }, group => group.write("DELETE /runs/:id", remove))
}

// The names of a run's two advisory locks. Its writes share the first, and its removal takes both.
// Unlike a row's lock, the first lets no more writes in once a removal is waiting for it.
const writing: Text = " writing a run"
const removing: Text = " removing a run"

pub type Hold = held | being_removed | gone

// Once a run is `held`, it isn't removed until `tx` has ended.
pub fn try_to_hold(edit tx: Tx, runs: sql.Rows<Runs>, id: Int) -> Hold {
  is_held = tx.one<Bool>("""
    select pg_try_advisory_xact_lock_shared(hashtextextended(current_schema() || {writing}, id))
    from {runs} where id = {id}
    """)
    else return :gone

  if is_held { :held } else { :being_removed }
}

// The same for a request, which gets a 404 or a 409 unless the run is held.
pub fn hold(member: Member, edit tx: Tx, id: Id<Runs>) {
  match try_to_hold(edit tx, access.runs(member), id.value) {
    :held => {}
    :being_removed => fail being_removed()
    :gone => fail error.not_found()
  }
}

fn being_removed() -> error.Error {
  error.conflict("that run is being removed", code: "being_removed")
}

// Each removal keeps a connection. They get half of the 16, and one lab's get half of those.
const max_at_once = 8

fn remove(member: Member, id: Id<Runs>) {
  tables = access.tables_to_remove_from(member)
  in_turn("removals in lab {member.lab.id}", max_at_once / 2, () => {
    in_turn("removals", max_at_once, () => db.read_committed(tx => delete_run(edit tx, tables, id)))
  })
}

fn in_turn(queue: Str, at_once: Int, work: fn() fails error.Error) {
  slots.run_when_free(queue, () => at_once, time_limit, work)
    else fail error.unavailable("other removals took too long")
}

// This relies on locks. A serializable transaction that takes seconds, as a large run's would, can
// lose to other labs' writes on every try.
fn delete_run(edit tx: Tx, tables: access.RunTables, id: Id<Runs>) {
  is_first = error.found(tx.one<Bool>("""
    select pg_try_advisory_xact_lock(hashtextextended(current_schema() || {removing}, id))
    from {tables.runs} where id = {id}
    """))
  if not is_first { fail being_removed() }

  // This only waits for the writes that have begun.
  _ = tx.one<Text>("""
    select pg_advisory_xact_lock(hashtextextended(current_schema() || {writing}, id))::text
    from {tables.runs} where id = {id}
    """)

  tx.execute("delete from {tables.peaks} where run_id = {id}")
  tx.execute("delete from {tables.integrations} where run_id = {id}")
  tx.execute("delete from {tables.traces} where run_id = {id}")
  tx.must_change("delete from {tables.runs} where id = {id}")
}
