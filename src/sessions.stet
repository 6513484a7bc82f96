// The routes for signing in and out. Those that end other sessions leave that to sign_outs.stet.
import format { Flat }
import json { Json }
import server/account { Password }
import server/http { Anyone, NoLimit, Request, Response, SignedIn }
import server/members
import server/members_sql
import server/rules
import server/verbs { Verbs }
import ./access { Role, accounts }
import ./sign_outs { Ended }

pub fn add_routes(edit router: http.Router<Text>) {
  router.with(members.slow, group => {
    group.write("POST /login", log_in)
    group.write("POST /password", change_password)
  })

  router.write("POST /logout", log_out)
  router.read("GET /sessions", list_sessions)
  router.write("POST /sessions/end-others", end_other_sessions)
}

data Credentials is Json { name: Text, password: Password, end_others: Bool = false }

data Welcome is Json { id: Text, name: Text, role: Role }
data WelcomeAndEnded is Json { welcome: Flat<Welcome>, counts: Flat<Ended> }

fn Welcome.new(member: members.Member) -> Welcome {
  Welcome { id: member.id, name: member.name, role: Role.all[member.role] }
}

// The library slows down a guesser, and adds the session's token to the reply.
fn log_in(_: Anyone<NoLimit>, request: Request, given: Credentials) -> Response {
  login = members.Login(given.name, given.password)
  if given.end_others {
    sign_outs.by_signing_in(request, login, (member, ended) => {
      reply = WelcomeAndEnded { welcome: Flat(Welcome(member)), counts: Flat(ended) }
      http.json(200, json.encode(reply))
    })
  } else {
    members.log_in(request, login, accounts, (_, member) => {
      http.json(200, json.encode(Welcome(member)))
    })
  }
}

fn log_out(caller: SignedIn<Text>, request: Request) -> Response {
  members.log_out(request, caller, accounts)
}

data PasswordChange is Json { old_password: Password, password: Password }

fn change_password(caller: SignedIn<Text>, request: Request, given: PasswordChange) -> Response {
  sign_outs.by_new_password(caller, request, given.old_password, given.password)
}

data Sessions is Json { items: List<members.SessionInfo> }

fn list_sessions(caller: SignedIn<Text>, request: Request) -> Sessions {
  Sessions { items: members_sql.list_sessions(request, rules.caller(caller), accounts) }
}

fn end_other_sessions(caller: SignedIn<Text>, request: Request) -> Ended {
  sign_outs.from_session(caller, request)
}
