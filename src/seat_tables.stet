// Reading and changing the State's seats and offers. Every way in which an offer ends is here.
part of state

// ## Seats

pub fn State.members_of(self, team_id: Str) -> List<Text> {
  @seats.all_with_key(it => it.team, team_id).keys()
}

// Whether the team is empty, or has only unanswered invitations. Nobody on it can have bid.
pub fn State.is_unanswered(self, accounts: Members, team_id: Str) -> Bool {
  // The rules and the mutations both call this, so only this claim would notice a mistake in it.
  claim result == every user_id: Text {
    if @seats.row(user_id) == team_id { accounts.get(user_id)?.invited == true }
  }

  @members_of(team_id).all(user_id => accounts.get(user_id)?.invited == true)
}

// Takes away a person's seat, if they have one, and every offer that's to them or from them. The
// engineer could otherwise leave an offer behind on a team, and take it up once the team had bid.
pub fn State.vacate_seat(edit self, user_id: Str) {
  for key in @offers.all().under(user_id).keys() { @offers.remove(key) }
  @end_offers_by(user_id)
  @seats.remove(user_id)
}

// Takes away all of a team's seats, and the offers that it has made.
pub fn State.vacate_team(edit self, team_id: Str) {
  for user_id in @members_of(team_id) { @seats.remove(user_id) }
  for key in @offer_keys_of(team_id) { @offers.remove(key) }
}

// ## Offers

// An open offer of a seat on a team, which one of its members has made to someone who is waiting.
pub data Offer { person_id: Text, team_id: Text, asker_id: Text }

// An earlier release kept a disabled person's offers, and those count as ended.
pub fn State.open_offer(self, accounts: Members, person_id: Str, team_id: Str) -> Offer? {
  asker_id = try @offers.get((person_id, team_id))
  if accounts.get(asker_id)?.disabled == true { return none }
  Offer { person_id, team_id, asker_id }
}

pub fn State.offers_to(self, accounts: Members, person_id: Str) -> List<Offer> {
  @offers.all().under(person_id).keys().filter_map(key => @open_offer(accounts, key.0, key.1))
}

pub fn State.offers_from(self, accounts: Members, team_id: Str) -> List<Offer> {
  @offer_keys_of(team_id).filter_map(key => @open_offer(accounts, key.0, key.1))
}

// If the team already has an open offer to that person, the first one stands.
pub fn State.add_offer(edit self, accounts: Members, offer: Offer) {
  if @open_offer(accounts, offer.person_id, offer.team_id) is none {
    @offers.put((offer.person_id, offer.team_id), offer.asker_id)
  }
}

pub fn State.end_offer(edit self, offer: Offer) { @offers.remove((offer.person_id, offer.team_id)) }

pub fn State.end_offers_by(edit self, asker_id: Str) {
  claim every key: (Text, Text) {
    is_theirs = (old @offers).row(key) == asker_id and @seats.row(asker_id) == key.1
    @offers.row(key) == if is_theirs { none } else { (old @offers).row(key) }
  }

  team_id = @seats.get(asker_id) else return
  keys = @offer_keys_of(team_id)
  for done, key in keys {
    invariant every other: (Text, Text) {
      has_ended = (old @offers).row(other) == asker_id and keys[..done].has(other)
      @offers.row(other) == if has_ended { none } else { (old @offers).row(other) }
    }

    if @offers.get(key) == asker_id { @offers.remove(key) }
  }
}

// These include any that have ended.
fn State.offer_keys_of(self, team_id: Str) -> List<(Text, Text)> {
  @offers.all_with_key(it => it.team, team_id).keys()
}

// For a claim, the asker that's saved under a person's id and a team's, even if the offer has
// ended.
pub spec fn State.saved_asker(self, key: (Text, Text)) -> Text? { @offers.row(key) }
