# Notes

## Open questions
The brief is silent on these. Each has the answer that the app gives today.

- **Are bids published after closing?** Yes, every team's, so that anyone can check the count.
- **What does a winner cost?** Each team pays what it pledged on it, and not a second price.
- **Do unspent credits carry over?** No. Every auction gives every team the same, afresh.
- **Does a change that nobody backed fill spare hours?** No, unless a winner needs it.
- **Are 20 candidates enough?** The count tries every set, so an auction takes no more than that.

## Rules that must always hold
Who may see and do what:

- A **visitor** sees only the sign-in form. Someone who has joined, but isn't on a team, sees nothing of the auction or the teams.
- A **team member** sees the candidates, the teams and the results. They see and change their own team's bids, and can add a colleague to their own team.
- The **release engineer** lists the candidates, sets the hours and the credits, makes the teams, and opens and closes the bidding. She is never on a team, and never bids.

The auction:

1. Until closing, a team's bids are hidden from everyone else, the engineer included. So is whether it has bid at all.
2. Only a team's own members change its bids, and only while bidding is open.
3. Every team gets the same credits, and never pledges more than that.
4. Once bidding opens, the candidates, their order, the hours and the credits don't change.
5. While bidding is open, the teams don't change and nobody leaves one. Only a team's own members can add someone to it, unless it has none.
6. Nothing wins unless all its prerequisites win too.
7. The winners fit the engineer's hours, and no other set that fits has more credits behind it.
8. The tie rule is published before bidding. Of sets with equal credits, the one with fewer hours wins. If those are equal too, the one that has the lowest-numbered change that the other lacks wins.
9. A team pays what it pledged on the winners, and nothing else.
10. Each loser is told the fewest extra credits on it that would have got it aboard, or that none would have.
11. A result never changes.
