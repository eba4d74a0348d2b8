// Plays generated rounds on the real server, beside a plain model that's written from NOTES.md.
import calls { CallError }
import server/scenarios { TestClient, checkpoint, kill, start, wait }
import ./auction
import ./closing
import ./main { play }
import ./reminders
import ./report { Report }
import ./results
import ./seats
import ./terms { Credits }
import ./helpers/accounts { id_of }
import ./helpers/auctions { bid, close_early, current, open_for, pledges_of }
import ./helpers/casts { Cast, list_candidates, prepared }
import ./helpers/mailbox { mailed }

type Who = ann | bo

// Pledges go in steps of 20, so that ties and overspending are both common.
type Steps = Int where 0 <= it <= 2
type Action = bid(Who, [Steps; 5]) | extend | remind | let_an_hour_pass | swap_teams | crash
type Ending = deadline | close_now | call_off
data Round { actions: List<Action> where it.size <= 6, ending: Ending }
type Rounds = List<Round> where 1 <= it.size <= 3

// Red's pledges come first, and then Blue's.
type Pledges = List<List<Int>>

data Model {
  is_swapped: Bool = false,  // Ann is on Blue, and Bo is on Red.
  hours_left: Int = 0,
  has_reminded: Bool = false,  // in this round, and within the hour
  pledges: Pledges = [],
  results: List<(Int, Pledges)> = [],  // by auction number
}

fn Model.team_of(self, who: Who) -> Int {
  if (who is :ann) != @is_swapped { 0 } else { 1 }
}

// Every set of `prepared`'s candidates that could ship, by number, in the order of the tie rule.
const shippable: List<List<Int>> = [[], [4], [1], [1, 4], [3], [3, 4], [1, 2], [1, 2, 4], [1, 3]]

fn model_winners(pledges: Pledges) -> List<Int> {
  ranked = shippable.sorted_by(set => -set.sum(number => pledges.sum(team => team[number - 1])))
  copy ranked[0]
}

test "any run of rounds agrees with a plain model" (rounds: Rounds) with scenarios {
  set_time_limit(2m)
  play(() => {
    cast = prepared()
    var model = Model {}
    for index, round in rounds {
      open_for(cast.engineer, 1h)
      model.hours_left = 1
      model.has_reminded = false
      model.pledges = List.filled(2, List.filled(5, 0))
      for action in round.actions {
        act(cast, edit model, index + 1, action)
        expect pledges_of(cast.ann) == model.pledges[model.team_of(:ann)]
        expect pledges_of(cast.bo) == model.pledges[model.team_of(:bo)]
        expect (current(cast.engineer).phase is :bidding(_)) == (model.hours_left > 0)
      }

      end_round(cast.engineer, edit model, index + 1, round.ending)
      expect cast.bo.send(Server.results.list()).map(it => it.number).reversed()
        == model.results.map(it => it.0)
      for (number, pledges) in model.results {
        check_report(cast.ann.send(Server.results.one(number)).report, pledges)
      }
    }
  })
}

fn act(cast: Cast, edit model: Model, number: Int, action: Action) {
  (engineer, is_open) = (cast.engineer, model.hours_left > 0)
  match action {
    :bid(who, steps) => {
      pledges: List<Credits> = steps.map(step => Credits(step * 20))
      is_valid = is_open and pledges.sum() <= 100
      expect is_accepted(() => bid(if who is :ann { cast.ann } else { cast.bo }, pledges))
        == is_valid
      if is_valid {
        model.pledges[model.team_of(who)] = pledges.map(it => Int(it))
      }
    }
    :extend => {
      later = Clock.now() + 1h * (model.hours_left + 1)
      expect is_accepted(() => engineer.send(Server.auction.extend(number, later))) == is_open
      if is_open { model.hours_left += 1 }
    }
    :remind => {
      (since, is_due) = (checkpoint(), is_open and not model.has_reminded)
      expect is_accepted(() => engineer.send(Server.reminders.send(number))) == is_due
      if is_due { model.has_reminded = true }
      idle = Who.all.filter(who => is_due and model.pledges[model.team_of(who)].sum() == 0)
      expect mailed(since) == idle.map(who => Text(who.name))
    }
    :let_an_hour_pass => {
      wait(61m)
      model.has_reminded = false
      model.hours_left = max(model.hours_left - 1, 0)
    }
    :swap_teams => {
      teams = copy current(engineer).teams
      for (name, joins) in [("ann", model.team_of(:bo)), ("bo", model.team_of(:ann))] {
        move = Server.seats.assign(id_of(engineer, name), teams[joins].id)
        expect is_accepted(() => engineer.send(move)) == not is_open
      }

      if not is_open { model.is_swapped = not model.is_swapped }
    }
    :crash => {
      kill()
      start([])
    }
  }
}

// This leaves a draft of the next round, with the same candidates.
fn end_round(engineer: TestClient, edit model: Model, number: Int, ending: Ending) {
  match ending {
    :deadline => wait(61m * model.hours_left)
    :close_now => close_early(engineer, number: number)
    :call_off => {
      is_open = model.hours_left > 0
      expect is_accepted(() => engineer.send(Server.auction.call_off(number))) == is_open
      if is_open { return }
    }
  }

  model.results.push((number, model.pledges))
  engineer.send(Server.closing.start_next(number))
  list_candidates(engineer)
}

fn check_report(report: Report, pledges: Pledges) {
  winners = model_winners(pledges)
  expect report.standings.filter(it => it.verdict is :aboard).map(it => it.change.number) == winners
  expect report.bills.map(bill => Text(bill.team.name)) == ["Red", "Blue"]
  for team, bill in report.bills {
    paid = winners.sum(number => pledges[team][number - 1])
    expect (bill.pledged, bill.paid, bill.kept) == (pledges[team].sum(), paid, 100 - paid)
  }
}

// A 500 is neither an acceptance nor a refusal.
fn is_accepted(call: fn() fails CallError) -> Bool {
  call() catch refusal {
    expect refusal.kind is :invalid | :forbidden
    return false
  }

  true
}
