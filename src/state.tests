// These tests break each rule in `State.rules` on purpose. The mutations never do, so nothing else
// would notice if a rule were weakened or removed.

// Returns whether the rules let `user_id` make this edit.
fn is_allowed(user_id: Str, make_edit: fn(edit State)) -> Bool {
  var before = State {}
  before.seats.put("ann", "red")
  before.seats.put("bo", "blue")
  role = if user_id == "engineer" { Role.engineer } else { Role.member }
  var after = copy before, tx = saved_state.fake_tx(user_id, Moment.epoch(), role.rank())
  make_edit(edit after)
  saved_state.run_rules(before, after, edit tx)
  tx.broken_rule is none
}

test "only the engineer sets someone else's name" {
  expect is_allowed(each("ann", "engineer"), db => db.names.put("ann", "Ann"))
  expect not is_allowed("bo", db => db.names.put("ann", "Ann"))
}

test "only the engineer changes the teams" {
  green = Team { id: "green", name: "Green", color: 2 }
  expect is_allowed("engineer", db => db.teams.put("green", green))
  expect not is_allowed("ann", db => db.teams.put("green", green))
}

test "a member can only add a newcomer to their own team" {
  expect is_allowed(each("ann", "engineer"), db => db.seats.put("cy", "red"))
  expect not is_allowed(each("bo", "cy"), db => db.seats.put("cy", "red"))
  expect not is_allowed("ann", db => db.seats.put("bo", "red"))
  expect not is_allowed(each("ann", "cy"), db => db.seats.remove("bo"))
}

test "only the engineer sets the terms, and nothing needs itself" {
  expect is_allowed("engineer", db => db.auctions.put(1, Auction {}))
  expect not is_allowed("ann", db => db.auctions.put(1, Auction {}))

  circular = terms.Candidate { id: "a", title: "A", hours: 1, needs: [0] }
  expect not is_allowed("engineer", db => {
    db.auctions.put(1, Auction { terms: Terms { candidates: [circular] } })
  })
}
