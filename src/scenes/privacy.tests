// Nobody sees another lab's runs, or another analyst's filters.
import server/access_test { Customer }
import server/two_worlds
import /src/main { with_server }
import ./helpers/examples { Upload, rider_run, spec_filter, tailing_run }
import ./helpers/test_lab { TestLab, add_lab, filter_body }

with main

// ## Labs are kept apart

fn set_up_lab(name: Str) -> Customer {
  lab = add_lab(name)

  // Each lab's peaks have sizes of their own, so that they can't be taken for another's.
  // The traces go on long enough for any `from` that the test makes up.
  traces = [rider_run.samples.map(level => level * lab.id), tailing_run(13 * lab.id).samples]
  uploads =
    traces.map(trace => Upload { samples: trace + List.filled(200, 0), column: "{name} column" })
  run_ids = uploads.map(run => lab.add_run(Upload { ..run, name: "{name} run" }))
  _ = lab.integrate_again(run_ids[1], "\"blank\":{run_ids[0]},\"from\":0.25,\"to\":99.5")
  for run_id in run_ids {
    _ = lab.choose(run_id, lab.integrate_again(run_id).int_at("number"))
  }

  for client in [lab.manager, lab.analyst] {
    id = client.post("/filters", filter_body("{name} all", "true")).int_at("id")
    _ = client.post("/filters", filter_body("{name} tailers", spec_filter))
    _ = client.put("/filters/{id}", filter_body("{name} any", "area > 0"))
    for run_id in run_ids { _ = client.get("/filters/{id}/runs/{run_id}") }
    for form in ["peaks", "peaks.csv"] { _ = client.get("/filters/{id}/{form}?sort=run.column") }
    for list in ["/runs", "/filters", "/filters/{id}/peaks"] {
      _ = client.get("{list}?after={client.get("{list}?limit=1").text_at("next")}")
    }
  }

  noisy_id = lab.add_run(Upload { ..uploads[0], noise: 1 })
  _ = lab.manager.get("/filters/{lab.manager.get("/filters").int_at("items.0.id")}/runs/{noisy_id}")

  Customer {
    people: [lab.manager, lab.analyst, lab.instrument],
    refused: [
      (lab.analyst, "PUT /lab"),
      (lab.analyst, "POST /runs"),
      (lab.analyst, "PUT /runs/:id/current"),
      (lab.analyst, "DELETE /runs/:id"),
      (lab.instrument, "DELETE /runs/:id"),
      (lab.instrument, "PUT /lab"),
      (lab.instrument, "PUT /runs/:id/current"),
      (lab.instrument, "POST /runs/:id/integrations"),
      (lab.instrument, "GET POST PUT DELETE /filters/*"),
    ],
  }
}

// This finds each route by itself, and fails if one lab can see or change another's data.
test "each route keeps labs apart" {
  set_time_limit(5m)
  access_test.run(with_server, set_up_lab, [
    :untested("/labs/*"),  // Only the admin can call these.
    :untested("/accounts/*"),
    :shared_input("PUT /runs/:id/current", "integration"),  // Each run counts its own from 1.
    :shared_input("GET /runs/:id/integrations/:number/*", "number"),
    :shared_input("POST /runs/:id/integrations", "from"),  // These are seconds, and not ids.
    :shared_input("POST /runs/:id/integrations", "to"),
  ])
}

// ## Nothing leaks through a count, an order or a refusal

// Ids come from one counter for all labs, so the next one tells how many have been given out. So
// the tests of whether something exists leave out the route that adds another.

// Gives each of the lab's routes something to show.
fn TestLab.get_to_work(self) {
  _ = @add_run(rider_run)
  for client in [@manager, @analyst] { _ = client.post("/filters", filter_body("all", "true")) }
}

// So that another lab would know it by its texts.
fn Upload.labeled(self, name: Str) -> Upload { Upload { ..self, name, column: "{name} column" } }

test "a lab can't tell that another has a run" {
  set_time_limit(5m)
  two_worlds.run(
    with_server,
    worlds => {
      (lab, other) = (add_lab(), add_lab("other"))
      other.get_to_work()
      _ = worlds.secretly(owner: lab.analyst, outsiders: [other.manager, other.instrument], () => {
        lab.show(lab.add_run(tailing_run(13).labeled("secret")))
      })

      worlds.also_get(["/runs?limit=1", "/filters/1/peaks?sort=-area,run.name&limit=1"])
    },
    except: ["POST /runs"],
  )
}

test "a lab can't tell what's in another's run" {
  set_time_limit(5m)
  two_worlds.run(with_server, worlds => {
    (lab, other) = (add_lab(), add_lab("other"))
    _ = worlds.secretly_either(
      owner: lab.analyst,
      outsiders: [other.manager, other.instrument],
      () => lab.show(lab.add_run(tailing_run(13).labeled("first"))),
      () => lab.show(lab.add_run(rider_run.labeled("second"))),
    )

    other.get_to_work()
    worlds.also_get(["/runs?limit=1", "/filters/1/peaks?sort=-area,run.name&limit=1"])
  })
}

test "not even their manager can tell that an analyst has a filter" {
  set_time_limit(5m)
  two_worlds.run(
    with_server,
    worlds => {
      lab = add_lab()
      lab.get_to_work()
      _ = worlds.secretly(owner: lab.analyst, outsiders: [lab.manager], () => {
        lab.save(spec_filter, "secret")
      })

      _ = lab.manager.put("/filters/1", filter_body("secret", "true"))
      worlds.also_get(["/filters?limit=1"])
    },
    except: ["POST /filters"],
  )
}

test "not even their manager can tell what an analyst's filter says, or what it's called" {
  set_time_limit(5m)
  two_worlds.run(with_server, worlds => {
    lab = add_lab()
    _ = worlds.secretly_either(
      owner: lab.analyst,
      outsiders: [lab.manager],
      () => lab.save(spec_filter, "first"),
      () => lab.save("false", "second"),
    )

    lab.get_to_work()
    _ = lab.manager.post("/filters", filter_body("first", "true"))
  })
}
