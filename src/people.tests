import test_tabs
import server/scenarios { anonymous, checkpoint, wait }
import ./account
import ./main { play }
import ./people
import ./reset
import ./teams
import ./helpers/accounts {
  answered, id_of, invitation, invited, joined, second_engineer, signed_in,
}
import ./helpers/casts { shop }
import ./helpers/mailbox { mail_to, mailed_code }
import ./helpers/membership { team_id }

test "the engineer invites another, demotes them, and disables them" with scenarios, test_tabs {
  play(() => {
    (office, since) = (signed_in("engineer").open_tab("/"), checkpoint())
    office.click("People")
    office.type("Their name", "ann")
    office.type("Their email", "ann@example.com")
    office.click("Invite")
    anonymous().send(Server.reset.set_password(mailed_code("ann", since), "a-password"))

    ann = signed_in("ann")
    office.click("Manage ann@example.com")
    office.click("Make release engineer")
    expect ann.send(Server.people.list()).size == 2
    office.click("Manage ann@example.com")
    office.click("Make ordinary member")
    expect ann.send(Server.people.list()) fails e and e.kind is :forbidden
    office.click("Manage ann@example.com")
    office.click("Disable account")
    expect ann.send(Server.people.list()) fails e and e.kind is :signed_out
  })
}

const app_name = "Last Release Before Freeze"

test "an invitation says what it's for, and a mail to reset a password doesn't speak of one"
    with scenarios {
  play(() => {
    (engineer, since) = (shop().engineer, checkpoint())
    code = invitation(engineer, "dee", team_id(engineer, "Search"))
    mail = mail_to("dee", since)
    expect mail.header("subject") == "You're invited to {app_name}"
    expect mail.body.lines().filter(line => not line.is_empty()) == [
      "https://app.example/reset#{code}",
      "The release engineer has invited you to {app_name}, an auction in which teams bid on the changes for the year's final release.",
      "To choose a password, open that link within a week of being invited. If this wasn't meant for you, ignore it.",
    ]
    expect answered("dee", code).send(Server.account.me()).team?.name == "Search"

    anonymous().send(Server.reset.send_link("ann@example.com"))
    _ = mailed_code("ann", since)
    reset_mail = mail_to("ann", since)
    expect reset_mail.header("subject") == "Reset your password"
    expect not reset_mail.body.lower_ascii().contains("invit")
  })
}

// Each way to be mailed a link, and whether it finds the person still without a password.
table Occasion           | is_invitation: Bool {
  invited_to_a_team      | true
  invited_to_no_team     | true
  invited_again          | true
  lost_the_invitation    | true
  forgot_after_answering | false
  forgot_after_joining   | false
}

test "a mailed link says what the auction is just when it's an invitation, however it came about"
    with scenarios {
  occasion = Occasion.all[each(0..Occasion.all.size)]
  play(() => {
    engineer = signed_in("engineer")
    match occasion {
      :invited_to_a_team | :invited_to_no_team => {}
      :invited_again | :lost_the_invitation => _ = invitation(engineer, "dee", none)
      :forgot_after_answering => _ = invited("dee")
      :forgot_after_joining => _ = joined("dee")
    }

    wait(11m)  // One address gets at most one link in ten minutes.
    since = checkpoint()
    engineer.send(match occasion {
      :invited_to_a_team =>
        Server.people.invite("dee", "dee@example.com", engineer.send(Server.teams.add("Red")))
      :invited_to_no_team | :invited_again => Server.people.invite("dee", "dee@example.com", none)
      else => Server.reset.send_link("dee@example.com")
    })

    code = mailed_code("dee", since)
    mail = mail_to("dee", since)
    (subject, text) = (mail.header("subject"), mail.body)
    if occasion.is_invitation {
      expect subject.contains(app_name)
      for words in [
        app_name,
        "release engineer has invited you",
        "teams bid",
        "final release",
        "a week",
      ] {
        expect text.contains(words)
      }
    } else {
      expect text.contains("an hour") and not "{subject} {text}".lower_ascii().contains("invit")
    }

    expect answered("dee", code).send(Server.account.me()).name == "dee"
  })
}

test "disabling an invited person ends their link, and a second invitation keeps their team"
    with scenarios {
  play(() => {
    engineer = shop().engineer
    code = invitation(engineer, "dee", team_id(engineer, "Search"))
    for is_disabled in [true, false] {
      engineer.send(Server.people.set_disabled(id_of(engineer, "dee"), is_disabled))
    }

    expect answered("dee", code) fails e and e.message == "This link has been used or has expired."
    dee = answered("dee", invitation(engineer, "dee", none))
    expect dee.send(Server.account.me()).team?.name == "Search"
  })
}

test "an engineer can disable another, even the first, but not themselves" with scenarios {
  play(() => {
    ((ann, ann_id), first) = (second_engineer("ann"), signed_in("engineer"))
    ann.send(Server.people.set_disabled(id_of(ann, "engineer"), true))
    expect first.send(Server.people.list()) fails e and e.kind is :signed_out
    expect ann.send(Server.people.set_disabled(ann_id, true)) fails e and e.kind is :forbidden
  })
}
