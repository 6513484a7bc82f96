// Signing in.
import json { Json }
import server/account { Password }
import server/http { Anyone, NoLimit, Request, Response }
import server/members
import server/verbs { Verbs }
import ./access { Role, accounts }

pub fn add_routes(edit router: http.Router<Text>) {
  router.with(members.slow, group => group.write("POST /login", log_in))
}

data Credentials is Json { name: Text, password: Password }
data Welcome is Json { id: Text, name: Text, role: Role }

// The library slows down a guesser, and adds the session's token to the reply.
fn log_in(_: Anyone<NoLimit>, request: Request, given: Credentials) -> Response {
  members.log_in(request, members.Login(given.name, given.password), accounts, (_, member) => {
    welcome = Welcome { id: member.id, name: member.name, role: Role.all[member.role] }
    http.json(200, json.encode(welcome))
  })
}
