// Signing in and out, seeing who is signed in, and changing a password.
import json { Json }
import server/account
import server/auth
import server/db { Tx }
import server/http { Anyone, NoLimit, Request, SignedIn }
import server/members
import server/members_sql
import server/verbs { Verbs }
import ./access { Role }
import ./accounts

pub fn add_routes(edit router: http.Router<Text>) {
  router.with(members.slow, group => {
    group.write("POST /login", log_in)
    group.write("POST /password", change_password)
  })

  router.write("POST /logout", log_out)
  router.query("GET /me", show_caller)
}

pub fn identify(request: http.SignInRequest) -> auth.SignIn<Text> {
  members_sql.identify_caller(request, accounts.all)
}

// The library slows down whoever guesses passwords, so this needs no limit of its own.
fn log_in(_: Anyone<NoLimit>, request: Request) -> http.Response {
  members.log_in_by_name(request, accounts.all)
}

fn log_out(caller: SignedIn<Text>, request: Request) -> http.Response {
  members.log_out(request, caller, accounts.all)
}

data PasswordChange is Json { old_password: account.Password, password: account.Password }

// This ends all of the caller's sessions, and replies with a new token.
fn change_password(
  caller: SignedIn<Text>,
  request: Request,
  form: PasswordChange,
) -> http.Response {
  members.new_password(
    request,
    caller,
    form.old_password,
    form.password,
    accounts.all,
    (_, member) => { member.to_response() },
  )
}

data Me is Json { id: Text, role: Role, time_zone: Text? }

// A driver's device needs their time zone to tell where their days begin.
fn show_caller(caller: SignedIn<Text>, edit tx: Tx) -> Me {
  Me {
    id: caller.id,
    role: Role.all[caller.role],
    time_zone: tx.one<Text>("select time_zone from {access.own_profile(caller)}"),
  }
}
