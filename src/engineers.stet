// The engineers' accounts. Nobody can sign themselves up, since every engineer can read every dump.
import json { Json }
import server/account { Password }
import server/http { Anyone, NoLimit, Request, Response, SignedIn, Staff }
import server/members { Member }
import server/verbs { Verbs }
import ./paging { Paging }
import ./state { database }

pub const admin_role = 1

pub fn add_routes(edit router: http.Router<Text>) {
  router.write("POST /logout", log_out)
  router.read("GET /engineers", list)
  router.write("DELETE /engineers/:id", remove)

  // These hash a password, so they get a longer time limit.
  router.with(members.slow, group => {
    group.write("POST /login", log_in)
    group.write("POST /password", change_password)
    group.write("POST /engineers", add)
  })
}

// server/members limits the rate of logins itself.
fn log_in(_: Anyone<NoLimit>, request: Request) -> Response {
  members.log_in_by_name(request, database)
}

fn log_out(caller: SignedIn<Text>, request: Request) -> Response {
  members.log_out(request, caller, database)
}

data PasswordChange is Json { password: Password, new_password: Password }

fn change_password(caller: SignedIn<Text>, request: Request, change: PasswordChange) -> Response {
  members.new_password(
    request,
    caller,
    change.password,
    change.new_password,
    database,
    (_, member) => member.to_response(),
  )
}

data EngineerView is Json { id: Text, name: Text, role: Int }
data EngineerPage is Json { engineers: List<EngineerView>, next: Text? }

fn view(member: Member) -> EngineerView {
  EngineerView { id: member.id, name: member.name, role: member.role }
}

fn list(_: Staff<Text>, paging: Paging) -> EngineerPage {
  page = database.members().list(paging.from, paging.limit)
  EngineerPage { engineers: page.items.map(view), next: page.next }
}

data NewEngineer is Json { name: Text, password: Text }

fn add(admin: Staff<Text>, request: Request, new: NewEngineer) -> Response {
  hash = members.hash_password(new.password, database)
  database.write(request, admin, (_, tx) => {
    http.json_of(201, view(members.add_account(edit tx, new.name, hash, database).to_member()))
  })
}

fn remove(admin: Staff<Text>, request: Request, id: Str) -> Response {
  database.write(request, admin, (_, tx) => {
    members.remove_account(edit tx, id, members.as_staff(admin), database)
    http.empty(204)
  })
}
