import server/access_test { Customer }
import server/scenarios { anonymous }
import server/two_worlds
import ./account { joined, signed_in }
import ./auction { bidding }
import ./bids { bid, bidding_call }
import ./main { play }
import ./people { invited }
import ./teams
import ./seats

// This fails if a user can see or change what's another's, or use what's only for the engineer. It
// finds each export by itself.
test "each route keeps users apart" with scenarios {
  set_time_limit(5m)
  access_test.run(play, set_up_users, [
    :shared("/_calls/account/join"),
    :shared("/_calls/reset/*"),
    :shared("/_calls/teams/list"),
    :shared("/_calls/auction/current"),
    :shared("/_calls/results/*"),
  ])
}

// This plays a scene twice, changing only a secret, and fails if any route then sends an outsider
// something different.
test "only the engineer and their team can tell what a member's address is" with scenarios {
  set_time_limit(5m)
  two_worlds.run(play, worlds => {
    engineer = signed_in("engineer")
    red = engineer.send(Server.teams.add("Red"))
    (bo, _) = invited("bo", engineer.send(Server.teams.add("Blue")))
    _ = worlds.secretly_either(
      owner: engineer,
      outsiders: [bo, anonymous()],
      () => engineer.post_call(Server.people.invite("Ann", "ann@example.com", red)),
      () => engineer.post_call(Server.people.invite("Ann", "amy@example.com", red)),
    )
  })
}

test "nobody else can tell whether a team has bid, or what" with scenarios {
  set_time_limit(5m)
  two_worlds.run(play, except: ["POST /_calls/closing/close_now"], worlds => {
    (cast, stranger) = (bidding(), joined("mal"))
    outsiders = [cast.bo, cast.engineer, stranger, anonymous()]
    bid(cast.bo, [0, 0, 30, 0, 0])
    _ = worlds.secretly(owner: cast.ann, outsiders: outsiders, () => {
      cast.ann.post_call(bidding_call(cast.ann, [10, 60, 0, 5, 0]))
    })

    bid(cast.bo, [0, 0, 100, 0, 0])
  })
}

// This is called for each of two users, on one server.
fn set_up_users(name: Str) -> Customer {
  (signed_out, engineer) = (joined("old-{name}"), signed_in("engineer"))
  team_id = engineer.send(Server.teams.add("Team {name}"))
  (user, _) = invited(name, team_id)
  _ = joined("new-{name}")
  user.send(Server.seats.add_colleague("new-{name}@example.com"))
  expect signed_out.post("/_calls/sign_out", "").status() == 204
  (leaver, leaver_id) = invited("left-{name}", team_id)
  Customer {
    people: [user],
    staff: [copy engineer],
    staff_only: [
      "/_calls/people/*", "/_calls/candidates/*", "/_calls/closing/*", "/_calls/samples/*",
      "/_calls/auction/change_settings", "/_calls/auction/open", "/_calls/auction/extend",
      "/_calls/auction/call_off", "/_calls/teams/add", "/_calls/teams/rename",
      "/_calls/teams/remove", "/_calls/seats/assign",
    ],
    refused: [(signed_out, "/_calls/account/me")],
    leavers: [(leaver, engineer.new_call(Server.people.set_disabled(leaver_id, true)))],
  }
}
