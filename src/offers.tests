import server/scenarios
import ./auction { open_for }
import ./main { play }
import ./seats { Shop, bid_on_first_sample, shop }
import ./account
import ./bids

with scenarios

test "someone whom a team adds is still waiting, and sees none of its bids" {
  play(() => {
    Shop { engineer, ann, cy, .. } = shop()
    open_for(engineer, 1h)
    bid_on_first_sample(ann, 30)
    ann.send(Server.seats.add_colleague("cy@example.com"))
    expect cy.send(Server.account.me()).team is none and cy.send(Server.bids.mine()) is none
  })
}
