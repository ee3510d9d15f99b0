// A slow removal holds up nothing else.
import json
import sql
import tasks
import server/db
import server/scenarios { becomes_true, move_clock, wait }
import server/test_db
import /src/main { has_jobs, stored_rows, with_database }
import ./helpers/examples { Upload, disputed_run, rider_run, try_a_drop }
import ./helpers/replies { areas_in }
import ./helpers/test_lab { TestLab, add_lab }

with main

// Removing a run that's named "slow" waits for the test, once it has deleted everything. One that's
// named "slow and doomed" then fails.
const slow_removals: Sql = """
  create function linger() returns trigger language plpgsql as $$ begin
    perform pg_advisory_xact_lock_shared(7);
    if old.name like '%doomed' then raise 'the disk failed'; end if;
    return old;
  end $$;
  create trigger linger after delete on run for each row when (old.name like 'slow%')
    execute function linger()
  """

// Such a run's integrations fail for their first second, so they're pending when it's removed.
const slow_integrations: Sql = """
  create function put_off() returns trigger language plpgsql as $$ begin
    if (select name like 'slow%' from run where id = new.run_id) then raise 'not yet'; end if;
    return new;
  end $$;
  create trigger put_off before update on integration for each row
    when (now() < new.requested_at + interval '1 second') execute function put_off()
  """

const slow_run = Upload { ..rider_run, name: "slow" }

fn with_slow_removals(scene: fn()) { with_database([slow_removals, slow_integrations], scene) }

// Sends each removal, and holds them all up until `meanwhile` has ended. Returns their statuses.
fn TestLab.remove_slowly(self, run_ids: [Int], meanwhile: fn()) -> List<Int> {
  var patient = test_db.of_scene()
  patient.idle_transaction_timeout = none
  (_, statuses) = tasks.all(
    () => with db.Pool = db.new_pool(), db.Db = patient {
      db.transaction_no_retry(tx => {
        _ = tx.one<Text>(db.unchecked("select pg_advisory_xact_lock(7)::text"))
        wait(200ms)
        meanwhile()
      })
    },
    () => tasks.map_index(run_ids.size, i => {
      wait(100ms)
      Int(@manager.with_timeout(30m).delete("/runs/{run_ids[i]}").status())
    }),
  )

  statuses
}

// The lab reads, and has a new run integrated, as promptly as ever.
fn TestLab.expect_usual_service(self) {
  expect @analyst.with_timeout(5s).get("/lab").end is :status(200)
  uploaded = @instrument.with_timeout(5s).post("/runs", json.encode(disputed_run))
  expect uploaded.end is :status(202)
  expect becomes_true(10s, () => {
    areas_in(@analyst.get("/runs/{uploaded.int_at("id")}/peaks")) == [9325, 225]
  })
}

test "retrying a slow removal doesn't shut out another lab" {
  with_slow_removals(() => {
    (lab, other) = (add_lab(), add_lab("other"))
    impatient = lab.manager.with_header("idempotency-key", "k").with_timeout(2s)
    statuses = lab.remove_slowly([lab.add_run(slow_run)], () => {
      for _ in 0..20 {
        _ = impatient.delete("/runs/1")
        other.expect_usual_service()
      }
    })

    expect statuses == [204] and impatient.delete("/runs/1").status() == 404
  })
}

test "however many requests name a run that's being removed, none holds up anything else" {
  set_time_limit(2m)
  (method, path, body) = each(
    ("DELETE", "/runs/1", ""),
    ("PUT", "/runs/1/current", `{"integration":1}`),
    ("POST", "/runs/1/integrations", try_a_drop),
  )

  with_slow_removals(() => {
    (lab, other) = (add_lab(), add_lab("other"))
    for name in ["slow", "kept", "quick"] { _ = lab.add_run(Upload { ..rider_run, name }) }
    _ = lab.integrate_again(1)
    _ = lab.save("true")
    statuses = lab.remove_slowly([1], () => {
      (refusals, _) = tasks.all(
        () => tasks.map_index(40, _ => lab.manager.call(method, path, body)),
        () => {
          wait(1s)
          for each_lab in [other, lab] { each_lab.expect_usual_service() }
        },
      )

      expect refusals.all(
        reply => reply.status() == 409 and reply.text_at("code") == "being_removed"
      )
      expect lab.ask_about(1).map(reply => Int(reply.status()))
        == List.filled(8, 200) + [409, 409, 409]
      expect other.ask_about(1).all(reply => reply.status() == 404)
      expect lab.choose(2, lab.integrate_again(2, `"blank":1`).int_at("number")).status() == 200
      lab.remove(3)
    })

    expect statuses == [204] and stored_rows(1) == 0
    expect lab.manager.call(method, path, body).status() == 404
  })
}

test "slow removals of many runs at once leave room for other requests" {
  set_time_limit(2m)
  with_slow_removals(() => {
    (lab, other) = (add_lab(), add_lab("other"))
    var run_ids = List<Int>()
    for _ in 0..20 { run_ids.push(lab.add_run(slow_run)) }
    statuses = lab.remove_slowly(run_ids, () => {
      other.expect_usual_service()
      _ = other.save("true")
      expect other.agreed_order("").size == 2
      other.remove(other.add_run(rider_run))
    })

    expect statuses == List.filled(20, 204)
  })
}

test "a lab's new run is integrated during the removal of one with four integrations pending" {
  with_slow_removals(() => {
    lab = add_lab()
    run_id = lab.add_run(slow_run)
    for _ in 0..4 { _ = lab.ask(run_id) }
    statuses = lab.remove_slowly([run_id], () => {
      wait(2s)
      lab.expect_usual_service()
    })

    expect statuses == [204] and stored_rows(run_id) == 0
    expect becomes_true(10s, () => not has_jobs())
  })
}

test "however many jobs wait for a removal, they hold up no others, and are done if it fails" {
  set_time_limit(2m)
  (pending, is_doomed) = (each(1, 12), each(false, true))
  with_slow_removals(() => {
    (lab, other) = (add_lab(), add_lab("other"))
    name = if is_doomed { "slow and doomed" } else { "slow" }
    _ = lab.add_run(Upload { ..disputed_run, name })
    for _ in 0..pending { _ = lab.ask(1) }
    statuses = lab.remove_slowly([1], () => {
      // That's long enough for a job to use up ten tries, if waiting counted as one.
      for _ in 0..24 {
        wait(2s)
        move_clock(1m)
      }

      for each_lab in [lab, other] { each_lab.expect_usual_service() }
    })

    expect statuses == [if is_doomed { 500 } else { 204 }]
    expect becomes_true(10s, () => not has_jobs())
    expect stored_rows(1) == if is_doomed { 2 + 3 * (1 + pending) } else { 0 }
  })
}
