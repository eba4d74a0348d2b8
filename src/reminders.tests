import calls { Seen }
import tasks
import test_tabs
import time
import server/scenarios {
  Checkpoint, TestClient, anonymous, checkpoint, kill, set_peer, start, wait,
}
import ./auction
import ./bids
import ./main { play }
import ./people
import ./helpers/accounts { disable, second_engineer, signed_in }
import ./helpers/auctions { bid_on_first_sample, close_early, current, open_for, pledges_of }
import ./helpers/casts { Shop, full_shop }
import ./helpers/mailbox { mail_to, mailed }
import ./helpers/membership { each_line_up, seat_all, team_id }

with scenarios

// Everyone in `full_shop` who is on a team and can sign in.
const everyone: List<Text> = ["al", "ann", "bo", "di", "sam"]

// `full_shop`, with bidding open from March 1 at 9:00 AM until March 3 at 5:00 PM.
fn bidding_shop() -> Shop {
  cast = full_shop()
  cast.engineer.send(Server.auction.open(Seen.of(current(cast.engineer)), march(3, "17:00")))
  cast
}

fn march(day: Int, clock: Str) -> Moment {
  time.parse("2027-03-{day.zero_pad(2)}T{clock}:00Z") else panic("that's a time")
}

fn wait_until(moment: Moment) { wait(moment - Clock.now()) }

fn remind(engineer: TestClient) {
  engineer.send(Server.reminders.send(current(engineer).number))
}

test "each member of a team with no bids gets a mail of their own" with test_tabs {
  play(() => {
    (Shop { engineer, ann, .. }, since) = (bidding_shop(), checkpoint())
    remind(engineer)
    expect mailed(since) == everyone
    for name in everyone {
      expect mail_to(name, since).header("to") == "{name}@example.com"
    }

    to_ann = mail_to("ann", since)
    expect to_ann.header("subject") == "Reminder to bid: The year's final release"
    expect to_ann.header("auto-submitted") == "auto-generated"
    expect to_ann.body.lines() == [
      `Your team, Checkout, has no bids sealed in the auction "The year's final release".`,
      "",
      "Bidding closes on March 3, 2027 at 5:00 PM UTC. Bids only count once they're sealed.",
      "",
      "https://app.example/",
    ]
    expect mail_to("bo", since).body.starts_with("Your team, Mobile, ")
    expect ann.open_tab("/").screen().contains("on Mar 3, 2027, 5:00 PM UTC.")
  })
}

test "only sealed credits spare a team, and a reminder changes nothing" with test_tabs {
  play(() => {
    Shop { engineer, ann, bo, .. } = bidding_shop()
    (di, sam) = (signed_in("di"), signed_in("sam"))
    bid_on_first_sample(ann, 10)
    bo.open_tab("/").type("Credits on Ledger schema migration", "20")
    bid_on_first_sample(di, 5)
    bid_on_first_sample(di, 0)
    sam.send(Server.bids.set_finished(1, true))

    (before, since) = (current(engineer), checkpoint())
    remind(engineer)
    expect mailed(since) == ["bo", "di", "sam"]
    expect pledges_of(ann) == [10] + List.filled(11, 0)
    expect current(engineer) == before and before.finished == [team_id(sam, "Search")]
  })
}

test "a member who can't sign in isn't told that their team has no bids, for every line-up" {
  set_time_limit(2m)
  line_up = each_line_up()
  play(() => {
    engineer = full_shop().engineer
    seated = seat_all(engineer, "Search", line_up)
    open_for(engineer, 1h)
    since = checkpoint()
    remind(engineer)
    active = seated.filter(it => it.account is :active).map(it => it.name)
    expect mailed(since) == (everyone + active).sorted()
  })
}

test "a reminder gives the deadline as it was extended" {
  play(() => {
    (engineer, since) = (bidding_shop().engineer, checkpoint())
    engineer.send(Server.auction.extend(1, march(4, "12:00")))
    remind(engineer)
    expect mailed(since) == everyone
    expect mail_to("ann", since).body.contains("closes on March 4, 2027 at 12:00 PM UTC.")
  })
}

test "only an engineer sends a reminder, and only while that round is taking bids" {
  play(() => {
    (Shop { engineer, ann, .. }, since) = (full_shop(), checkpoint())
    expect remind(engineer) fails e and e.message == "Bidding hasn't opened yet."
    open_for(engineer, 1h)
    expect remind(ann) fails e and e.kind is :forbidden
    expect anonymous().send(Server.reminders.send(1)) fails e and e.kind is :signed_out
    engineer.send(Server.auction.call_off(1))
    open_for(engineer, 1h)
    expect engineer.send(Server.reminders.send(1)) fails e
      and e.message == "That round of bidding was called off."
    wait(1h)
    expect remind(engineer) fails e and e.message == "Bidding has closed."
    expect mailed(since) == []
  })
}

test "a site that can't send mail refuses a reminder, which doesn't use up the hour" {
  play(() => {
    (engineer, since) = (bidding_shop().engineer, checkpoint())
    kill()
    start(["SMTP="])
    expect remind(engineer) fails e and e.message == "This site can't send email yet."
    expect engineer.send(Server.people.invite("Eve", "eve@example.com", none)) fails e
      and e.message == "This site can't send email yet."
    kill()
    start(["SMTP={scenarios.mail_relay_address("smtp")}"])
    expect mailed(since) == []
    remind(engineer)
    expect mailed(since) == everyone
  })
}

test "another reminder is refused for a whole hour, with the time that's left" {
  play(() => {
    (engineer, since) = (bidding_shop().engineer, checkpoint())
    wait_until(march(1, "10:00") + 29.5s)  // A call takes a few milliseconds to arrive.
    remind(engineer)
    for (clock, left) in [
      ("10:01", "60 minutes"), ("10:59", "2 minutes"), ("11:00", "30 seconds"),
    ] {
      wait_until(march(1, clock))
      expect remind(engineer) fails e
        and e.message.ends_with("Another can't be sent for {left}, until 11:00 AM UTC.")
    }

    expect mailed(since) == everyone
  })
}

test "two engineers press at once an hour after the last, and each member gets one more mail" {
  play(() => {
    engineers = [bidding_shop().engineer, second_engineer("eve").0]
    wait_until(march(1, "10:00"))
    remind(engineers[0])
    wait(1h)
    since = checkpoint()
    simulate(only: [], () => {
      replies = tasks.map_index(2, who => engineers[who].post_call(Server.reminders.send(1)))
      expect replies.map(reply => reply.status()).sorted() == [200, 400]
      expect mailed(since) == everyone
    })
  })
}

// ## When the relay is down

// The engineer has sent a reminder, and none of its mail has got through.
fn shop_in_outage() -> Shop {
  cast = bidding_shop()
  set_peer("smtp", :down)
  remind(cast.engineer)
  cast
}

fn mailed_on_recovery(since: Checkpoint) -> List<Text> {
  set_peer("smtp", :ok)
  wait(2m)
  mailed(since)
}

test "a reminder arrives once the relay is back, even after a restart" {
  play(() => {
    (_, since) = (shop_in_outage(), checkpoint())
    wait(5m)
    if each(false, true) {
      kill()
      start([])
    }

    expect mailed(since) == [] and mailed_on_recovery(since) == everyone
  })
}

test "a reminder is tried for as long as the round lasts" {
  set_time_limit(2m)
  play(() => {
    (engineer, since) = (shop_in_outage().engineer, checkpoint())
    engineer.send(Server.auction.extend(1, march(9, "17:00")))
    wait(5 * 24h)
    expect mailed_on_recovery(since) == everyone
    expect mail_to("bo", since).body.contains("closes on March 9, 2027 at 5:00 PM UTC.")
  })
}

type Ending = close_now | deadline | call_off | call_off_and_reopen

fn end_round(engineer: TestClient, ending: Ending) {
  match ending {
    :close_now => close_early(engineer)
    :deadline => scenarios.move_clock(march(3, "17:00") - Clock.now())
    :call_off | :call_off_and_reopen => engineer.send(Server.auction.call_off(1))
  }

  if ending is :call_off_and_reopen { open_for(engineer, 1h) }
}

test "a reminder that's still waiting is dropped, however the round ends" {
  play(() => {
    (engineer, since) = (shop_in_outage().engineer, checkpoint())
    wait(5m)
    end_round(engineer, Ending.all[each(0..Ending.all.size)])
    expect mailed_on_recovery(since) == []
  })
}

test "a waiting mail is dropped if the team has since bid, or the member has been disabled" {
  play(() => {
    (Shop { engineer, bo, .. }, since) = (shop_in_outage(), checkpoint())
    bid_on_first_sample(bo, 1)
    disable(engineer, "al")
    expect mailed_on_recovery(since) == ["ann", "di", "sam"]
  })
}

test "two reminders in one outage arrive as one mail" {
  play(() => {
    (engineer, since) = (shop_in_outage().engineer, checkpoint())
    wait(1h)
    remind(engineer)
    expect mailed_on_recovery(since) == everyone
  })
}

test "whatever fails, a reminder reaches just the teams with no bids, and a repeat can be told" {
  set_time_limit(2m)
  play(() => {
    (Shop { engineer, ann, .. }, since) = (bidding_shop(), checkpoint())
    bid_on_first_sample(ann, 10)
    simulate(() => {
      _ = engineer.post_call(Server.reminders.send(1))
      wait(1s)
    })

    _ = engineer.post_call(Server.reminders.send(1))  // It's refused if the first was saved.
    wait(20m)
    for name in everyone {
      ids = since.outgoing_calls("MAIL {name}@example.com").map(call => call.header("message-id"))
      expect Set.of(ids).size == (if name is "ann" | "al" { 0 } else { 1 })
    }
  })
}

// The usual fake is only slow once it has the whole mail, so this test plays the relay itself.
test "a mail is never completed if the round ends while a slow relay is being reached" {
  play(() => {
    (Shop { engineer, ann, .. }, closes) = (bidding_shop(), each(false, true))
    for member in [ann, signed_in("di"), signed_in("sam")] { bid_on_first_sample(member, 1) }
    scenarios.listen_at("relay", 2525)
    start(["SMTP=127.0.0.1:2525"])
    remind(engineer)
    expect relay_says("220 Hello").starts_with("EHLO")
    if closes { close_early(engineer) }
    expect relay_says("250 OK").starts_with("MAIL FROM")
    expect relay_says("250 OK").starts_with("RCPT TO:<bo@example.com>")
    expect relay_says("250 OK").starts_with("DATA")
    expect relay_says("354 Go on").ends_with("\r\n.\r\n") == not closes
  })
}

// Sends a line as the relay, and returns the server's answer.
fn relay_says(line: Str) -> Text {
  scenarios.write("relay", "{line}\r\n", 2s).map(reply => reply.body).join("")
}

// ## Through the page

const on_its_way = "The reminder is on its way to any team with no bids sealed. You aren't told which, or how many, since bids are secret until closing."

fn shows_a_reminder(tab: test_tabs.BrowserTab) -> Bool { tab.screen().contains("last reminder") }

test "both engineers see the last reminder after a restart, and are told when the next may go"
    with test_tabs {
  play(() => {
    (Shop { engineer, ann, .. }, eve) = (bidding_shop(), second_engineer("eve").0)
    wait_until(march(1, "10:00"))
    (offices, since) = ([engineer.open_tab("/"), eve.open_tab("/")], checkpoint())
    expect not shows_a_reminder(offices[0])
    offices[0].click("Send a reminder")
    expect offices[0].is_visible(on_its_way) and mailed(since) == everyone
    sent = "The last reminder was sent on Mar 1, 2027, 10:00 AM UTC."
    for office in offices { expect office.is_visible(sent) }

    kill()
    start([])
    wait_until(march(1, "10:59") + 30s)
    for office in offices {
      office.reload()
      expect office.is_visible(sent)
      office.click("Send a reminder")
      expect office.screen().contains("until 11:00 AM UTC.") and not office.is_visible(on_its_way)
    }

    team = ann.open_tab("/")
    expect not team.is_visible("Send a reminder") and not shows_a_reminder(team)
    expect mailed(since) == everyone
  })
}

test "a new round has no last reminder, and the old round's bids spare nobody" with test_tabs {
  play(() => {
    Shop { engineer, ann, .. } = bidding_shop()
    bid_on_first_sample(ann, 10)
    office = engineer.open_tab("/")
    office.click("Send a reminder")
    wait(10m)
    expect shows_a_reminder(office)
    engineer.send(Server.auction.call_off(1))
    open_for(engineer, 1h)
    wait(5s)
    expect not shows_a_reminder(office)

    since = checkpoint()
    office.click("Send a reminder")
    expect mailed(since) == everyone
    expect office.is_visible("The last reminder was sent on Mar 1, 2027, 9:10 AM UTC.")
  })
}

test "one press sends one reminder and says so, whatever the network does" with test_tabs {
  play(() => {
    (office, since) = (bidding_shop().engineer.open_tab("/"), checkpoint())
    office.set_network(each(:lost_request(1), :lost_reply(1), :repeat(5s)))
    office.click("Send a reminder")
    expect scenarios.becomes_true(45s, () => office.is_visible(on_its_way))
    expect mailed(since) == everyone
  })
}
