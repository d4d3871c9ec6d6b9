// Which Bend Comes First: a daily puzzle about the order of bends on a press brake.

import cores
import error
import settings
import system
import tzdata
import zone { Zone }
import server/auth
import server/config
import server/http
import server/members
import server/rules
import server/saved_state
import ./accounts
import ./drawing_routes
import ./health
import ./instructor
import ./part_routes
import ./play_routes
import ./privacy
import ./publishing
import ./saved_parts
import ./schedule_routes
import ./state { database }

fn add_routes(edit router: http.Router<Text>) {
  accounts.add_routes(edit router)
  part_routes.add_routes(edit router)
  play_routes.add_routes(edit router)
  drawing_routes.add_routes(edit router)
  schedule_routes.add_routes(edit router)
  health.add_routes(edit router)
}

fn add_jobs(edit router: http.Router<Text>) {
  accounts.add_jobs(edit router)
  publishing.add_jobs(edit router)
  health.add_jobs(edit router)
}

pub fn add_routes_and_jobs(edit router: http.Router<Text>) {
  add_routes(edit router)
  add_jobs(edit router)
}

pub fn sign_in(access: instructor.Access, request: http.SignInRequest) -> auth.SignIn<Text> {
  access.sign_in(request) else members.identify_caller(request, database.members())
}

fn error_reply(request: http.Request, failure: error.Error) -> http.Response {
  health.notice(failure)
  http.coded_errors(request, failure)
}

// HOSTS lists the names that the server answers to, DATA is the folder for its data, SHOP_ZONE
// says when it's morning, and INSTRUCTOR_KEY lets the instructor in.
fn main() {
  claim before http.serve { saved_parts.check returned _ }

  system.private_file_modes()  // so that this machine's other users can't read what it saves
  host = settings.host("HOST") else "127.0.0.1"
  port = settings.port("PORT") else 8080
  shop_zone = settings.parsed("SHOP_ZONE", tzdata.load, "a time zone, such as Europe/Berlin")
    else Zone.new_utc()

  access = instructor.access_from_env()
  http_config = http.Config {
    max_body: 65_536,
    staff_role: instructor.role,
    logged_params: ["day"],
  }

  // Sending an attempt twice does no harm, and keeping replies for repeats would let a few players
  // fill the memory.
  store_options = saved_state.Options { idempotency_key_ttl: 0s }

  // Check the settings first, since opening the data may upgrade it, and that can't be undone.
  http_config.validate(host)
  with saved_state.Store = database.open(store_options), settings.Given = settings.give(shop_zone) {
    saved_parts.check(database.state())

    // If this fails, as on a full disk, what's stored can still be served. A job tries again.
    database.change(rules.no_caller(), publishing.prepare) catch e {
      Log.line("couldn't prepare puzzles: {e}")
    }

    // Up to four cores serve requests. They share what's provided above, and each has its own
    // copy of anything that's created inside this call.
    cores.each(config.core_count(port), _ => {
      http.serve(
        host,
        port,
        http_config,
        request => sign_in(access, request),
        error_reply,
        add_routes_and_jobs,
        store: database.upkeep(),
      )
    })
  }
}
