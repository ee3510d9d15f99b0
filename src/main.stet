// Integrates chromatography traces, and answers analysts' saved filters on the peaks. Any number of
// copies can share the database. NOTES.md lists the rules that must always hold.

import cores
import error
import json
import keys
import settings
import sql
import system
import server/config
import server/db { Db }
import server/http
import server/owned
import server/tables
import ./access
import ./database
import ./download
import ./integrations
import ./labs
import ./matches
import ./query/parsing
import ./removal
import ./runs
import ./saved
import ./worker

// Every route and job, even one that's added later, gets its rows from the functions named here.
// A filter is only reached through its owner, and the admin only reaches labs and accounts.
claim never uses tables.OfAuthor.mine except [access.own_filters]
claim never uses tables.OfAuthor.readable
claim never uses tables.OfAuthor.by_anyone
claim never uses owned.Whole.for_staff except [access.all_labs, access.all_accounts]
claim never uses tables.Admits.admit_in except [access.Member.admit]

claim never uses sql.any_tenant_rows except [
  access.Member.admit,
  access.own_lab,
  access.managed_lab,
  access.runs,
  access.runs_to_upload,
  access.runs_to_choose_for,
  access.traces,
  access.traces_to_upload,
  access.integrations,
  access.integrations_to_upload,
  access.integrations_to_request,
  access.peaks,
  access.runs_for_job,
  access.traces_for_job,
  access.integrations_for_job,
  access.peaks_for_job,
  access.tables_to_remove_from,
  access.own_filters,
]

fn add_routes(edit router: http.Router<Text>) {
  labs.add_routes(edit router)
  runs.add_routes(edit router)
  removal.add_routes(edit router)
  integrations.add_routes(edit router)
  saved.add_routes(edit router)
  matches.add_routes(edit router)
  download.add_routes(edit router)
  router.background(worker.run)
  router.health("/healthz", () => true)
}

// The library's errors, with a refused name and its position as fields of their own.
fn error_response(request: http.Request, failure: error.Error) -> http.Response {
  (name, position) = parsing.unknown_column(failure) else return http.json_errors(request, failure)
  body = json.object()
    .put("error", failure.public_message())
    .put("code", failure.client_code())
    .put("name", name)
    .put("position", position)
  http.json(400, body.finish())
}

// HOSTS lists the names that the server answers to, and DATABASE_URL names the database.
fn main() {
  system.private_file_modes()  // so that this machine's other users can't read what it saves
  host = settings.host("HOST") else "127.0.0.1"
  port = settings.port("PORT") else 8080
  admin_token = Keys.get("ADMIN_TOKEN") else fail config.invalid("ADMIN_TOKEN", "it isn't set")
  if not keys.has_min_size(admin_token, 16) {
    fail config.invalid("ADMIN_TOKEN", "it's under 16 bytes, so it could be guessed")
  }

  http_config = http.Config { max_body: 65_536, staff_role: access.admin_rank }

  // Check the settings first, since a migration can't be undone.
  http_config.validate(host)

  // Transactions behave as if they ran one at a time, across all copies of the server. So what a
  // handler has checked is still true when it commits.
  var opened = db.open_from_settings(db.all_serializable())
  opened.migrate<database.Migrations>()

  // Up to four cores serve requests. They share what's created above, and the database's
  // connections.
  cores.each(config.core_count(port), _ => {
    with Db = opened {
      http.serve(
        host,
        port,
        http_config,
        request => access.sign_in(request, admin_token),
        error_response,
        add_routes,
      )
    }
  })
}
