// Signing up, logging in and out, changing a password, and appointing editors.
import error
import json { Json }
import server/account
import server/http { Anyone, NoLimit, Request, Response, SignedIn, Staff }
import server/members
import server/verbs { Verbs }
import ./state { admin_role, database, editor_role, FullName, Person }

pub fn add_routes(edit router: http.Router<Text>) {
  router.write("POST /logout", log_out)
  router.write("PUT /editors/:name", appoint_editor)
  router.write("DELETE /editors/:name", dismiss_editor)

  // These hash a password, so they get a longer time limit.
  router.with(members.slow, group => {
    group.write("POST /join", join)
    group.write("POST /login", log_in)
    group.write("PUT /me/password", change_password)
  })
}

// Adds the admin whom the settings name, the first time that they do.
pub fn add_admin() {
  members.add_admin_from_env_with(
    "ADMIN_NAME",
    "ADMIN_PASSWORD",
    database,
    admin_role,
    (draft, admin) => {
      draft.state.people.insert(admin.id, Person { name: admin.name, full_name: "" })
    },
  )
}

data NewMember is Json { name: Text, password: account.Password, full_name: FullName = "" }

// server/members limits the rate of these two itself.
fn join(_: Anyone<NoLimit>, request: Request, new: NewMember) -> Response {
  login = members.Login(new.name, new.password)
  members.sign_up_and_log_in(request, login, database, (draft, member) => {
    draft.state.people.insert(member.id, Person { name: member.name, full_name: new.full_name })
    member.to_member().to_response(201)
  })
}

fn log_in(_: Anyone<NoLimit>, request: Request) -> Response {
  members.log_in_by_name(request, database)
}

fn log_out(caller: SignedIn<Text>, request: Request) -> Response {
  members.log_out(request, caller, database)
}

data PasswordChange is Json { old_password: account.Password, new_password: account.Password }

// server/members ends all of the caller's sessions, and adds a new one's token to the reply.
fn change_password(caller: SignedIn<Text>, request: Request, change: PasswordChange) -> Response {
  members.new_password(
    request,
    caller,
    change.old_password,
    change.new_password,
    database,
    (_, member) => member.to_response(),
  )
}

fn appoint_editor(caller: Staff<Text>, request: Request, name: Str) -> Response {
  set_role(caller, request, name, editor_role)
}

fn dismiss_editor(caller: Staff<Text>, request: Request, name: Str) -> Response {
  set_role(caller, request, name, 0)
}

fn set_role(caller: Staff<Text>, request: Request, name: Str, role: Int) -> Response {
  if caller.role < admin_role { fail error.forbidden(code: "not_an_admin") }
  database.write(request, caller, (_, tx) => {
    member = error.found(tx.members.any_by_name(name))
    if member.role >= admin_role { fail error.conflict(code: "is_an_admin") }
    members.set_role(edit tx, member.id, role, members.as_staff(caller), database)
    http.empty(204)
  })
}
