// Proves that no reply depends on bids that are sealed from the caller. Nothing calls this code.
//
// Each proof makes one call in two worlds. They may differ in any number of sheets, of any round,
// and a sheet may be missing from one of them.
import calls { CallError, Edit }
import error
import server/backend { Staff, Tx, User }
import server/members { Members }
import ./account { Me }
import ./auction { Overview }
import ./bids { Bids, OwnBids }
import ./closing
import ./offers { Received, Sent }
import ./people { Person }
import ./recounting { Preview, Proposal }
import ./reminders
import ./results { Past, Published }
import ./roles { Role }
import ./state { State }
import ./teams { Roster }

// The worlds are the same apart from their sheets, and agree on the only one that this user may
// see. This doesn't ask access.stet, or a mistake there would change the rule along with the code.
spec fn look_alike(db: State, other: State, user: User) -> Bool {
  db.differs_only_in_sheets(other)
    and if user.role < Role.engineer.rank() and db.seats.row(user.id) is some(team_id) {
      identical(db.sealed(team_id), other.sealed(team_id))
    }
}

// A refusal could give a secret away too.
type Reply<T> = replied(T) | refused(CallError) | failed(error.Error)

// ## Queries

// Every query that reads the State. Add a case for each new one.
pub type Query =
  | me
  | current_auction
  | own_bids
  | last_reminder(Staff, number: Int)
  | past_results
  | one_result(number: Int)
  | one_count(number: Int, which: Int)
  | count_to_amend(Staff, number: Int)
  | preview(Staff, number: Int, began_from: Int, Proposal)
  | teams(Members)
  | own_team(Members)
  | people(Staff, Members)
  | offers_received(Members)
  | offers_sent(Members)

type Answer =
  | me(Me)
  | current_auction(Overview?)
  | own_bids(OwnBids?)
  | last_reminder(Moment?)
  | past_results(List<Past>)
  | one_result(Published)
  | preview(Preview)
  | teams(List<Roster>)
  | own_team(Roster?)
  | people(List<Person>)
  | offers_received(List<Received>)
  | offers_sent(List<Sent>)

fn answer(db: State, user: User, query: Query) -> Answer {
  match query {
    :me => :me(account.me(user, db))
    :current_auction => :current_auction(auction.current(user, db))
    :own_bids => :own_bids(bids.mine(user, db))
    :last_reminder(staff, number) => :last_reminder(reminders.last(staff, db, number))
    :past_results => :past_results(results.list(user, db))
    :one_result(number) => :one_result(results.one(user, db, number))
    :one_count(number, which) => :one_result(results.one_count(user, db, number, which))
    :count_to_amend(staff, number) => :one_result(recounting.latest(staff, db, number))
    :preview(staff, number, began_from, proposal) =>
      :preview(recounting.preview(staff, db, number, began_from, proposal))
    :teams(accounts) => :teams(teams.rosters(user, db, accounts))
    :own_team(accounts) => :own_team(teams.own_roster(user, db, accounts))
    :people(staff, accounts) => :people(people.everyone(staff, db, accounts))
    :offers_received(accounts) => :offers_received(offers.received_by(user, db, accounts))
    :offers_sent(accounts) => :offers_sent(offers.sent_by(user, db, accounts))
  }
}

fn reply_to_query(db: State, user: User, query: Query) -> Reply<Answer> {
  Reply.replied(answer(db, user, query)) catch failure {
    match failure {
      CallError(refusal) => :refused(refusal)
      error.Error(problem) => :failed(problem)
    }
  }
}

pub fn bids_change_no_answer(db: State, other: State, user: User, query: Query) -> ProofOnly<Bool>
    fails nothing {
  claim result

  first = reply_to_query(db, user, query)
  second = reply_to_query(other, user, query)
  proof_only(if look_alike(db, other, user) { identical(first, second) })
}

// ## Mutations

// The claims in main.stet show that no other mutation can reach a sheet.
pub type Mutation =
  | save_bids(number: Int, change: Edit<Bids>)
  | close_now(Staff, number: Int, done: List<Text>)

fn run(edit db: State, edit tx: Tx, user: User, mutation: Mutation) -> Bids? {
  match mutation {
    :save_bids(number, change) => bids.save(user, edit db, edit tx, number, change)
    :close_now(staff, number, done) => {
      closing.close_now(staff, edit db, edit tx, number, done)
      none
    }
  }
}

fn reply_to_mutation(edit db: State, edit tx: Tx, user: User, mutation: Mutation) -> Reply<Bids?> {
  Reply.replied(run(edit db, edit tx, user, mutation)) catch failure {
    match failure {
      CallError(refusal) => :refused(refusal)
      error.Error(problem) => :failed(problem)
    }
  }
}

pub fn bids_change_no_mutation(
  edit db: State,
  edit other: State,
  edit tx: Tx,
  edit other_tx: Tx,
  user: User,
  mutation: Mutation,
) -> ProofOnly<Bool> fails nothing {
  claim result

  spec were_alike = look_alike(db, other, user) and identical(tx, other_tx)
  first = reply_to_mutation(edit db, edit tx, user, mutation)
  second = reply_to_mutation(edit other, edit other_tx, user, mutation)

  // Nor does a later reply depend on them, unless this closed the auction and so published them.
  spec was_published = mutation is :close_now(_, _, _) and first is :replied(_)
  proof_only(
    if were_alike {
      identical(first, second)
        and identical(tx, other_tx)
        and (was_published or look_alike(db, other, user))
    }
  )
}
