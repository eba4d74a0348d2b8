// Reading the current auction, taking it through its stages, and bidding in it.
import calls { Edit, ExportCall, Seen }
import server/scenarios { TestClient }
import ../auction { Overview }
import ../bids { Bid, Bids }
import ../candidates { Details }
import ../closing
import ../terms { Credits, Hours, Title }

pub fn current(client: TestClient) -> Overview {
  client.send(Server.auction.current()) else panic("they aren't on a team")
}

pub fn change(title: Title, hours: Hours, needs: List<Text> = []) -> Details {
  Details { title, summary: "", hours, team_id: none, needs }
}

pub fn open_for(engineer: TestClient, time: Duration) {
  engineer.send(Server.auction.open(Seen.of(current(engineer)), Clock.now() + time))
}

// The call that closes this auction now, whichever teams are done.
pub fn closing_call(number: Int = 1) -> ExportCall<()> { Server.closing.close_now(number, []) }

pub fn close_early(engineer: TestClient, number: Int = 1) {
  engineer.send(closing_call(number: number))
}

pub type Stage = before_bidding | bidding | called_off | closed

pub fn advance_to(engineer: TestClient, stage: Stage) {
  if stage is not :before_bidding { open_for(engineer, 1h) }
  if stage is :called_off { engineer.send(Server.auction.call_off(1)) }
  if stage is :closed { close_early(engineer) }
}

// ## Bids

fn own_bids(member: TestClient) -> Bids {
  (member.send(Server.bids.mine()) else panic("they aren't on a team")).bids
}

pub fn pledges_of(member: TestClient) -> List<Int> {
  own_bids(member).all.map(it => Int(it.credits else 0))
}

// The call that the member's page would make now, with a pledge for each candidate.
pub fn bidding_call(member: TestClient, pledges: [Credits]) -> ExportCall<Bids> {
  seen = own_bids(member)
  all = List.filled_by(pledges.size, at => Bid { id: seen.all[at].id, credits: pledges[at] })
  Server.bids.save(current(member).number, Edit.of(seen, Bids { all }))
}

pub fn bid(member: TestClient, pledges: [Credits]) {
  _ = member.send(bidding_call(member, pledges))
}

pub fn bid_on_first_sample(member: TestClient, credits: Credits) {
  bid(member, List.filled_by(12, at => if at == 0 { credits } else { 0 }))
}
