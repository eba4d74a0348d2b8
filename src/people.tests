import test_tabs { open_tab }
import server/scenarios { TestClient, anonymous, checkpoint }
import ./account { mailed_code, signed_in }
import ./main { play }
import ./people
import ./reminders { mail_to }
import ./reset
import ./seats { shop, team_id }

// Returns someone whom the engineer has invited, and their account's id.
pub fn invited(name: Str, team_id: Text? = none) -> (TestClient, Text) {
  engineer = signed_in("engineer")
  (answered(name, invitation(engineer, name, team_id)), id_of(engineer, name))
}

// Invites someone, and returns the code in their link.
pub fn invitation(engineer: TestClient, name: Str, team_id: Text?) -> Text {
  since = checkpoint()
  engineer.send(Server.people.invite(name, "{name}@example.com", team_id))
  mailed_code(name, since)
}

pub fn answered(name: Str, code: Str) -> TestClient {
  anonymous().send(Server.reset.set_password(code, "a-password"))
  signed_in(name)
}

pub fn second_engineer(name: Str) -> (TestClient, Text) {
  (person, id) = invited(name)
  signed_in("engineer").send(Server.people.set_role(id, :engineer))
  (person, id)
}

pub fn id_of(engineer: TestClient, name: Str) -> Text {
  everyone = engineer.send(Server.people.list())
  copy (everyone.first_where(it => it.email == "{name}@example.com") else panic("not listed")).id
}

test "the engineer invites another, demotes them, and disables them" with scenarios, test_tabs {
  play(() => {
    (office, since) = (signed_in("engineer").open_tab("/"), checkpoint())
    office.click("People")
    office.type("Their name", "ann")
    office.type("Their email", "ann@example.com")
    office.click("Invite")
    anonymous().send(Server.reset.set_password(mailed_code("ann", since), "a-password"))

    ann = signed_in("ann")
    office.click("Manage ann@example.com")
    office.click("Make release engineer")
    expect ann.send(Server.people.list()).size == 2
    office.click("Manage ann@example.com")
    office.click("Make ordinary member")
    expect ann.send(Server.people.list()) fails e and e.kind is :forbidden
    office.click("Manage ann@example.com")
    office.click("Disable account")
    expect ann.send(Server.people.list()) fails e and e.kind is :signed_out
  })
}

const app_name = "Last Release Before Freeze"

test "an invitation says what it's for, and a mail to reset a password doesn't speak of one"
    with scenarios {
  play(() => {
    (engineer, since) = (shop().engineer, checkpoint())
    code = invitation(engineer, "dee", team_id(engineer, "Search"))
    mail = mail_to("dee", since)
    expect mail.header("subject") == "You're invited to {app_name}"
    expect mail.body.lines().filter(line => not line.is_empty()) == [
      "https://app.example/reset#{code}",
      "The release engineer has invited you to {app_name}, an auction in which teams bid on the changes for the year's final release.",
      "To choose a password, open that link within a week of being invited. If this wasn't meant for you, ignore it.",
    ]
    expect answered("dee", code).send(Server.account.me()).team?.name == "Search"

    anonymous().send(Server.reset.send_link("ann@example.com"))
    _ = mailed_code("ann", since)
    reset_mail = mail_to("ann", since)
    expect reset_mail.header("subject") == "Reset your password"
    expect not reset_mail.body.lower_ascii().contains("invit")
  })
}

test "an engineer can disable another, even the first, but not themselves" with scenarios {
  play(() => {
    ((ann, ann_id), first) = (second_engineer("ann"), signed_in("engineer"))
    ann.send(Server.people.set_disabled(id_of(ann, "engineer"), true))
    expect first.send(Server.people.list()) fails e and e.kind is :signed_out
    expect ann.send(Server.people.set_disabled(ann_id, true)) fails e and e.kind is :forbidden
  })
}
