// Members and their sessions. Nobody joins by themselves, since any member can change the diagram.
import error
import json { Json }
import server/account
import server/http { Anyone, Created, NoLimit, Reply, Request, Response, SignedIn, Staff }
import server/members
import server/saved_state
import server/verbs { Verbs }
import ./roles { Role }
import ./state { database }

pub fn add_routes(edit router: http.Router<Text>) {
  router.write("POST /logout", log_out)
  router.read("GET /members", list_members)
  router.write("PUT /members/:id", set_access)

  // These hash a password, so they get a longer time limit.
  router.with(members.slow, group => {
    group.write("POST /login", log_in)
    group.write("POST /members", add_member)
    group.write("PUT /password", change_password)
  })
}

pub fn name_of_caller(tx: saved_state.Tx) -> Text {
  tx.members.get(tx.user_id)?.name else panic("a member is never removed")
}

// server/members limits this route itself.
fn log_in(_: Anyone<NoLimit>, request: Request) -> Response {
  members.log_in_by_name(request, database)
}

fn log_out(caller: SignedIn<Text>, request: Request) -> Response {
  members.log_out(request, caller, database)
}

data PasswordChange is Json { old_password: account.Password, new_password: account.Password }

fn change_password(caller: SignedIn<Text>, request: Request, change: PasswordChange) -> Response {
  PasswordChange { old_password, new_password } = change
  members.new_password(request, caller, old_password, new_password, database, (_, member) => {
    http.json_of(200, view(member))
  })
}

data MemberView is Json { id: Text, name: Text, role: Role, disabled: Bool }
data MemberList is Json { members: List<MemberView> }

fn view(member: members.Member) -> MemberView {
  MemberView {
    id: member.id,
    name: member.name,
    role: Role.all[member.role],
    disabled: member.disabled,
  }
}

fn list_members(_: Staff<Text>) -> MemberList {
  MemberList { members: database.members().list().items.map(view) }
}

data NewMember is Json { name: Text, password: Text, role: Role }

fn add_member(admin: Staff<Text>, request: Request, new: NewMember) -> Response {
  password = members.hash_password(new.password, database)
  database.write(request, admin, (_, tx) => {
    id = members.add_account(edit tx, new.name, password, database).id
    members.set_role(edit tx, id, Int(new.role), members.as_staff(admin), database)
    Created(view(error.found(tx.members.get(id)))).respond()
  })
}

data Access is Json { role: Role, disabled: Bool }

// A member who leaves is disabled and not removed, so that their name stays with their markups.
fn set_access(admin: Staff<Text>, request: Request, id: Str, access: Access) -> Response {
  database.write(request, admin, (_, tx) => {
    if access.disabled {
      // This comes first, since it refuses a member who's unknown or is already an admin.
      members.disable(edit tx, id, members.as_staff(admin), database)
      if access.role is :admin {
        fail error.new(422, "an admin can't be disabled", code: "disabled_admin")
      }
    } else {
      members.enable(edit tx, id, members.as_staff(admin), database)
    }

    members.set_role(edit tx, id, Int(access.role), members.as_staff(admin), database)
    http.json_of(200, view(error.found(tx.members.get(id))))
  })
}
