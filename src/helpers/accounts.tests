// Getting a client for someone, and managing their account. Each address is NAME@example.com.
import test_tabs { BrowserTab }
import server/scenarios { Reply, TestClient, anonymous, as_user, checkpoint }
import ../account
import ../people
import ../reset
import ./mailbox { mailed_code }

// `Server.FILE.NAME(…)` makes the call that the page would. A client's `send` sends it and returns
// the result, or fails as it would on the page. `post_call` returns the whole reply.
pub fn joined(name: Str) -> TestClient {
  since = checkpoint()
  _ = post_join(name, none)
  as_user(name).with_login(post_join(name, mailed_code(name, since)))
}

pub fn post_join(name: Str, code: Text?) -> Reply {
  anonymous().post_call(Server.account.join(name, "{name}@example.com", "a-password", code))
}

// The settings in `play` add the release engineer, who is `signed_in("engineer")`.
pub fn signed_in(name: Str) -> TestClient {
  signing_in = Server.account.sign_in("{name}@example.com", "a-password")
  as_user(name).with_login(anonymous().post_call(signing_in))
}

pub fn sign_in_by_form(tab: BrowserTab, name: Str, password: Str) {
  tab.type("Email", "{name}@example.com")
  tab.type("Password", password)
  tab.click("Sign in")
}

// Returns someone whom the engineer has invited, and their account's id.
pub fn invited(name: Str, team_id: Text? = none) -> (TestClient, Text) {
  engineer = signed_in("engineer")
  (answered(name, invitation(engineer, name, team_id)), id_of(engineer, name))
}

// Invites someone, and returns the code in their link.
pub fn invitation(engineer: TestClient, name: Str, team_id: Text?) -> Text {
  since = checkpoint()
  engineer.send(Server.people.invite(name, "{name}@example.com", team_id))
  mailed_code(name, since)
}

pub fn answered(name: Str, code: Str) -> TestClient {
  anonymous().send(Server.reset.set_password(code, "a-password"))
  signed_in(name)
}

pub fn second_engineer(name: Str) -> (TestClient, Text) {
  (person, id) = invited(name)
  signed_in("engineer").send(Server.people.set_role(id, :engineer))
  (person, id)
}

pub fn id_of(engineer: TestClient, name: Str) -> Text {
  everyone = engineer.send(Server.people.list())
  copy (everyone.first_where(it => it.email == "{name}@example.com") else panic("not listed")).id
}

pub fn disable(engineer: TestClient, name: Str) {
  engineer.send(Server.people.set_disabled(id_of(engineer, name), true))
}
