// Signing in and out, and the caller's own account.
import json { Json }
import server/account
import server/auth
import server/http { Anyone, NoLimit, Request, SignedIn }
import server/members
import server/members_sql
import server/verbs { Verbs }

pub const all = members_sql.Accounts { options: members.Options { token_transport: :bearer } }

pub fn add_routes(edit router: http.Router<Text>) {
  router.with(members.slow, group => {
    group.write("POST /login", log_in)
    group.write("POST /password", change_password)
  })

  router.write("POST /logout", log_out)
}

pub fn identify(request: http.SignInRequest) -> auth.SignIn<Text> {
  members_sql.identify_caller(request, all)
}

// The library slows down whoever guesses passwords, so this needs no limit of its own.
fn log_in(_: Anyone<NoLimit>, request: Request) -> http.Response {
  members.log_in_by_name(request, all)
}

fn log_out(caller: SignedIn<Text>, request: Request) -> http.Response {
  members.log_out(request, caller, all)
}

data PasswordChange is Json { old_password: account.Password, password: account.Password }

// This ends all of the caller's sessions, and replies with a new token.
fn change_password(
  caller: SignedIn<Text>,
  request: Request,
  form: PasswordChange,
) -> http.Response {
  members.new_password(request, caller, form.old_password, form.password, all, (_, member) => {
    member.to_response()
  })
}
