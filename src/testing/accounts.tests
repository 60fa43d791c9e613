// How a scene gets its people, and what a chief does to them.
//
// `Server.FILE.NAME(…)` makes the call that the page would. A client's `send` sends it and returns
// the result, or fails as it would on the page. `post_call` returns the whole reply.
import calls { Edit, ExportCall, Seen }
import test_tabs { BrowserTab }
import server/scenarios {
  Checkpoint, Reply, TestClient, anonymous, as_user, becomes_true, checkpoint, last_as_reply,
}
import ../../share/joining { anyone_may_join }
import ../account
import ../crews
import ../names { Named }
import ../people { Person }
import ../reset
import ../roles { Role }
import ../rows { CrewName, UserName }

// ## Joining and signing in

// The settings in `play` add a chief, who is `signed_in("chief")`.
pub fn signed_in(name: Str) -> TestClient {
  signing_in = Server.account.sign_in("{name}@example.com", "a-password")
  as_user(name).with_login(anonymous().post_call(signing_in))
}

pub fn joined(name: Str) -> TestClient {
  if not anyone_may_join { return invited(name).0 }
  since = checkpoint()
  _ = post_join(name, none)
  as_user(name).with_login(post_join(name, mailed_code(name, since)))
}

pub fn post_join(name: Str, code: Text?) -> Reply {
  anonymous().post_call(Server.account.join(name, "{name}@example.com", "a-password", code))
}

// Returns the code in the newest mail to them, which starts with that or with a link that ends in
// it.
pub fn mailed_code(name: Str, since: Checkpoint) -> Text {
  to_them: Text = "MAIL {name.lower_ascii()}@example.com"
  expect becomes_true(20s, () => not since.outgoing_calls(to_them).is_empty())
  line = copy last_as_reply(since.outgoing_calls(to_them)).body.lines()[0]
  Text(line.cut('#').1 else line)
}

pub fn sign_in_by_form(tab: BrowserTab, name: Str, password: Str) {
  tab.type("Email", "{name}@example.com")
  tab.type("Password", password)
  tab.click("Sign in")
}

// ## Invitations

// Returns someone whom the chief has invited, and their account's id.
pub fn invited(name: Str, role: Role = :surveyor) -> (TestClient, Text) {
  chief = signed_in("chief")
  accept(send_invitation(chief, name, role))
  (signed_in(name), id_of(chief, name))
}

// Returns the code in the link that they're mailed.
pub fn send_invitation(sender: TestClient, name: Str, role: Role, crew_id: Text? = none) -> Text {
  since = checkpoint()
  sender.send(Server.people.invite(name, "{name}@example.com", role, crew_id))
  mailed_code(name, since)
}

pub fn accept(code: Str) {
  anonymous().send(Server.reset.set_password(code, "a-password"))
}

// ## People, as a chief sees them

// `account` is the start of their email address, which stays when their name changes.
pub fn listed_person(chief: TestClient, account: Str) -> Person {
  chief.send(Server.people.list()).first_where(it => it.email == "{account}@example.com")
    else panic("not listed")
}

pub fn id_of(chief: TestClient, account: Str) -> Text { listed_person(chief, account).id }

pub fn as_seen(chief: TestClient, account: Str) -> Seen<Named> {
  person = listed_person(chief, account)
  Seen.of(Named { id: person.id, name: person.name })
}

pub type Removal = disable | demote

pub fn Removal.call(self, person: Seen<Named>) -> ExportCall<()> {
  match self {
    :disable => Server.people.set_disabled(person.value.id, true)
    :demote => Server.people.set_role(person, :surveyor)
  }
}

pub fn Removal.undoing(self, person: Seen<Named>) -> ExportCall<()> {
  match self {
    :disable => Server.people.set_disabled(person.value.id, false)
    :demote => Server.people.set_role(person, :chief)
  }
}

// ## Names

// The call that an up-to-date page would make.
pub fn renaming(chief: TestClient, account: Str, name: UserName) -> ExportCall<UserName> {
  person = listed_person(chief, account)
  Server.people.rename(person.id, Edit.of(person.name, name))
}

pub fn rename_self(client: TestClient, name: UserName) {
  _ = client.send(Server.account.rename(Edit.of(client.send(Server.account.me()).name, name)))
}

pub fn is_taken(error: calls.CallError) -> Bool {
  error.message.contains("needs a name of their own")
}

pub const ask_a_chief = "Only a chief surveyor can change your name. Ask one if it's wrong."

// ## Crews

// Returns the id of the crew with this name, which is formed if there isn't one.
pub fn crew_named(chief: TestClient, name: CrewName) -> Text {
  chief.send(Server.crews.list()).first_where(crew => crew.name == name)?.id
    else chief.send(Server.crews.add(name))
}

// Has someone join, and puts them in a crew.
pub fn surveyor(chief: TestClient, name: Str, crew: CrewName) -> TestClient {
  newcomer = joined(name)
  chief.send(Server.crews.assign(as_seen(chief, name), crew_named(chief, crew)))
  newcomer
}
