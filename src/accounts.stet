// Signing up, logging in and giving roles.
import error
import json { Json }
import server/http { Anyone, NoLimit, Request, Response, SignedIn, Staff }
import server/members
import server/verbs { Verbs }
import ./access { Role }
import ./state { database }

pub fn add_routes(edit router: http.Router<Text>) {
  router.write("POST /logout", log_out)
  router.write("PUT /people/:name/role", set_role)

  // These hash a password, so they get a longer time limit.
  router.with(members.slow, group => {
    group.write("POST /join", join)
    group.write("POST /login", log_in)
  })
}

// server/members limits these two itself.
fn join(_: Anyone<NoLimit>, request: Request) -> Response {
  members.sign_up_by_name(request, database)
}

fn log_in(_: Anyone<NoLimit>, request: Request) -> Response {
  members.log_in_by_name(request, database)
}

fn log_out(caller: SignedIn<Text>, request: Request) -> Response {
  members.log_out(request, caller, database)
}

data NewRole is Json { role: Role }

fn set_role(admin: Staff<Text>, request: Request, name: Str, new: NewRole) -> Response {
  database.write(request, admin, (_, tx) => {
    access.check_role(tx.role, access.admin)
    member = error.found(tx.members.by_name(name))

    // The caller stays an admin, so one is always left. If two demote each other at once, the store
    // refuses the second write, since its caller's role has been lowered.
    if member.id == tx.user_id { fail error.new(403, code: "outranked") }
    members.set_role(edit tx, member.id, new.role.level, members.allowed_by_app(), database)
    http.empty(204)
  })
}
