// Signing up, logging in and leaving.
import error
import unicode
import server/account
import server/http { Anyone, NoLimit, Request, Response, SignedIn }
import server/members
import server/verbs { Verbs }
import ./state { database, State }

pub fn add_routes(edit router: http.Router<Text>) {
  router.write("POST /logout", log_out)

  // These hash a password, so they get a longer time limit.
  router.with(members.slow, group => {
    group.write("POST /join", join)
    group.write("POST /login", log_in)
    group.write("DELETE /me", leave)
  })
}

// Deletes a player's entries, a moment after they leave.
pub fn add_jobs(edit router: http.Router<Text>) {
  members.on_removed(edit router, database, State.remove_member)
}

// `join` and `log_in` take `NoLimit`, since server/members limits their callers itself.
fn join(_: Anyone<NoLimit>, request: Request) -> Response {
  check_new_name(members.login_in(request, "name").name)
  members.sign_up_by_name(request, database)
}

fn log_in(_: Anyone<NoLimit>, request: Request) -> Response {
  members.log_in_by_name(request, database)
}

// Many of their letters look the same.
const alike_alphabets: List<unicode.Script> = [:latin, :greek, :cyrillic]

// Refuses the names that most easily pass for someone else's.
fn check_new_name(name: Str) {
  alphabets = name.chars.filter(unicode.is_letter).map(unicode.script)
  if alike_alphabets.count(it => alphabets.has(it)) > 1 {
    fail error.bad_request("a name can't mix Latin, Greek and Cyrillic letters", code: "bad_name")
  }

  if name.equals_no_case_ascii("instructor") {
    fail error.conflict("that's already taken", code: "taken")
  }
}

fn log_out(caller: SignedIn<Text>, request: Request) -> Response {
  members.log_out(request, caller, database)
}

// Ten minutes after logging in, a member has to send their password to do this.
fn leave(caller: SignedIn<Text>, request: Request) -> Response {
  password = account.password_if_sent(request)
  members.delete_account(request, caller, password, database, password_grace: 600s) catch e {
    if password is none and e.client_code() == "bad_password" {
      fail error.forbidden(
        "it's over ten minutes since you logged in, so send `password` too",
        code: "password_needed",
      )
    }

    fail e
  }
}
