import calls { Seen }
import tasks
import test_tabs
import time
import server/scenarios {
  Checkpoint, TestClient, anonymous, checkpoint, kill, last_as_reply, start, wait,
}
import ./account { joined, signed_in }
import ./auction { open_for }
import ./bids { pledges_of }
import ./candidates { current }
import ./closing
import ./main { play }
import ./people { invited, second_engineer }
import ./samples
import ./seats { bid_on_first_sample, each_line_up, seat_all, team_id }

with scenarios

// Ann and Al are on Checkout, Bo is on Mobile, Di on Platform and Sam on Search. Cy has no team.
data Firm { engineer: TestClient, ann: TestClient, bo: TestClient, di: TestClient, sam: TestClient }

const everyone: List<Text> = ["al", "ann", "bo", "di", "sam"]

// The samples are loaded, and bidding hasn't opened.
fn firm() -> Firm {
  engineer = signed_in("engineer")
  engineer.send(Server.samples.load())
  _ = (invited("al", team_id(engineer, "Checkout")), joined("cy"))
  Firm {
    engineer,
    ann: invited("ann", team_id(engineer, "Checkout")).0,
    bo: invited("bo", team_id(engineer, "Mobile")).0,
    di: invited("di", team_id(engineer, "Platform")).0,
    sam: invited("sam", team_id(engineer, "Search")).0,
  }
}

// The same, with bidding open from March 1 at 9:00 AM until March 3 at 5:00 PM.
fn bidding_firm() -> Firm {
  cast = firm()
  cast.engineer.send(Server.auction.open(Seen.of(current(cast.engineer)), march(3, "17:00")))
  cast
}

fn march(day: Int, clock: Str) -> Moment {
  time.parse("2027-03-{day.zero_pad(2)}T{clock}:00Z") else panic("that's a time")
}

fn wait_until(moment: Moment) { wait(moment - Clock.now()) }

fn remind(engineer: TestClient) {
  engineer.send(Server.reminders.send(current(engineer).number))
}

// Lets the queue run, and returns a name for each mail that has arrived.
fn mailed(since: Checkpoint) -> List<Text> {
  wait(10s)
  since.outgoing_calls("MAIL").map(call => call.text.cut('@').0.replace("MAIL ", "")).sorted()
}

fn mail_to(name: Str, since: Checkpoint) -> scenarios.Reply {
  last_as_reply(since.outgoing_calls("MAIL {name}@example.com"))
}

test "each member of a team with no bids gets a mail of their own" with test_tabs {
  play(() => {
    (Firm { engineer, ann, .. }, since) = (bidding_firm(), checkpoint())
    remind(engineer)
    expect mailed(since) == everyone
    for name in everyone {
      expect mail_to(name, since).header("to") == "{name}@example.com"
    }

    to_ann = mail_to("ann", since)
    expect to_ann.header("subject") == "Reminder to bid: The year's final release"
    expect to_ann.header("auto-submitted") == "auto-generated"
    expect to_ann.body.lines() == [
      `Your team, Checkout, has no bids sealed in the auction "The year's final release".`,
      "",
      "Bidding closes on March 3, 2027 at 5:00 PM UTC. Bids only count once they're sealed.",
      "",
      "https://app.example/",
    ]
    expect mail_to("bo", since).body.starts_with("Your team, Mobile, ")
    expect ann.open_tab("/").screen().contains("on Mar 3, 2027, 5:00 PM UTC.")
  })
}

test "only sealed credits spare a team, and a reminder changes nothing" with test_tabs {
  play(() => {
    Firm { engineer, ann, bo, di, sam } = bidding_firm()
    bid_on_first_sample(ann, 10)
    bo.open_tab("/").type("Credits on Ledger schema migration", "20")
    bid_on_first_sample(di, 5)
    bid_on_first_sample(di, 0)
    sam.send(Server.bids.set_finished(1, true))

    (before, since) = (current(engineer), checkpoint())
    remind(engineer)
    expect mailed(since) == ["bo", "di", "sam"]
    expect pledges_of(ann) == [10] + List.filled(11, 0)
    expect current(engineer) == before and before.finished == [team_id(sam, "Search")]
  })
}

test "a member who can't sign in isn't told that their team has no bids, for every line-up" {
  set_time_limit(2m)
  line_up = each_line_up()
  play(() => {
    engineer = firm().engineer
    seated = seat_all(engineer, "Search", line_up)
    open_for(engineer, 1h)
    since = checkpoint()
    remind(engineer)
    active = seated.filter(it => it.standing is :active).map(it => it.name)
    expect mailed(since) == (everyone + active).sorted()
  })
}

test "a reminder gives the deadline as it was extended" {
  play(() => {
    (engineer, since) = (bidding_firm().engineer, checkpoint())
    engineer.send(Server.auction.extend(1, march(4, "12:00")))
    remind(engineer)
    expect mailed(since) == everyone
    expect mail_to("ann", since).body.contains("closes on March 4, 2027 at 12:00 PM UTC.")
  })
}

test "only an engineer sends a reminder, and only while that round is taking bids" {
  play(() => {
    (Firm { engineer, ann, .. }, since) = (firm(), checkpoint())
    expect remind(engineer) fails e and e.message == "Bidding hasn't opened yet."
    open_for(engineer, 1h)
    expect remind(ann) fails e and e.kind is :forbidden
    expect anonymous().send(Server.reminders.send(1)) fails e and e.kind is :signed_out
    engineer.send(Server.auction.call_off(1))
    open_for(engineer, 1h)
    expect engineer.send(Server.reminders.send(1)) fails e
      and e.message == "That round of bidding was called off."
    wait(1h)
    expect remind(engineer) fails e and e.message == "Bidding has closed."
    expect mailed(since) == []
  })
}

test "a site that can't send mail refuses a reminder, which doesn't use up the hour" {
  play(() => {
    (engineer, since) = (bidding_firm().engineer, checkpoint())
    kill()
    start(["SMTP="])
    expect remind(engineer) fails e and e.message == "This site can't send email yet."
    expect engineer.send(Server.people.invite("Eve", "eve@example.com", none)) fails e
      and e.message == "This site can't send email yet."
    kill()
    start(["SMTP={scenarios.mail_relay_address("smtp")}"])
    expect mailed(since) == []
    remind(engineer)
    expect mailed(since) == everyone
  })
}

test "another reminder is refused for a whole hour, with the time that's left" {
  play(() => {
    (engineer, since) = (bidding_firm().engineer, checkpoint())
    wait_until(march(1, "10:00") + 29.5s)  // A call takes a few milliseconds to arrive.
    remind(engineer)
    for (clock, left) in [
      ("10:01", "60 minutes"), ("10:59", "2 minutes"), ("11:00", "30 seconds"),
    ] {
      wait_until(march(1, clock))
      expect remind(engineer) fails e
        and e.message.ends_with("Another can't be sent for {left}, until 11:00 AM UTC.")
    }

    expect mailed(since) == everyone
  })
}

test "two engineers press at once an hour after the last, and each member gets one more mail" {
  play(() => {
    engineers = [bidding_firm().engineer, second_engineer("eve").0]
    wait_until(march(1, "10:00"))
    remind(engineers[0])
    wait(1h)
    since = checkpoint()
    simulate(only: [], () => {
      replies = tasks.map_index(2, who => engineers[who].post_call(Server.reminders.send(1)))
      expect replies.map(reply => reply.status()).sorted() == [200, 400]
      expect mailed(since) == everyone
    })
  })
}
