// Proves that what someone is shown doesn't depend on another team's sealed bids. Nothing calls
// this code.
import calls { CallError }
import error
import server/backend { User }
import server/private_rows { Private }
import ./account { Me }
import ./auction { Overview }
import ./bids { OwnBids }
import ./report { Report }
import ./results { Past }
import ./roles { Role }
import ./state { Sheet, State }

// Every query that takes the State. Add a case for each new one.
pub type Query = me | current_auction | own_bids | past_results | one_result(number: Int)

type Reply =
  | me(Me)
  | current_auction(Overview?)
  | own_bids(OwnBids?)
  | past_results(List<Past>)
  | one_result(Report)
  | refused(CallError)
  | failed(error.Error)

fn answer(db: State, user: User, query: Query) -> Reply {
  match query {
    :me => :me(account.me(user, db))
    :current_auction => :current_auction(auction.current(user, db))
    :own_bids => :own_bids(bids.mine(user, db))
    :past_results => :past_results(results.list(user, db))
    :one_result(number) => :one_result(results.one(user, db, number))
  }
}

// A refusal could give a secret away too.
fn reply_to(db: State, user: User, query: Query) -> Reply {
  answer(db, user, query) catch failure {
    match failure {
      CallError(refusal) => :refused(refusal)
      error.Error(problem) => :failed(problem)
    }
  }
}

// Placing or changing a team's bids makes no difference to any reply to an engineer, or to someone
// who isn't on that team.
pub fn bids_change_no_reply(
  edit db: State,
  user: User,
  query: Query,
  key: (Int, Text),
  other_bids: Private<Sheet>,
) -> ProofOnly<Bool> fails nothing {
  claim result

  // This doesn't ask access.stet, or a mistake there would change the rule along with the code.
  is_on_team = user.role < Role.engineer.rank() and db.seats.get(user.id) == key.1
  if is_on_team { return proof_only(true) }

  before = reply_to(db, user, query)
  db.sheets.put(key, other_bids)
  after = reply_to(db, user, query)
  proof_only(identical(before, after))
}
