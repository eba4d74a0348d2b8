# Notes

## Open questions
None.

## Rules that must always hold

### People and teams
1. A visitor sees only the sign-in form. Someone with no team sees only the rules, the made-up example and their own offers. A team's member also sees the candidates, the teams and the results.
2. Only a release engineer makes the teams, seats other people and manages their accounts. She is never on a team, and never bids.
3. While bidding is open, the teams don't change and nobody leaves one, though an unanswered invitation can be withdrawn at any time. The engineer can't put anyone on a team that could already have bid, so only on one that's empty or has only unanswered invitations.
4. A team that can bid stays able to until the round ends. So during bidding, its last member who can sign in can't be disabled. Enabling is always allowed.

### Offers
5. Only a team's members make its offers, and only to someone who has no team. No team learns of another's offer.
6. Unless the engineer seats them, a person only joins a team by accepting its offer, and never one from someone who is disabled. An offer shows them none of the team's bids.

### The auction
7. Only an engineer sets the terms, opens the bidding, extends it, calls it off or closes it early. Once it opens, the candidates, their order, the hours and the credits don't change, and the deadline only moves later.
8. An auction only starts once the last has closed or been called off.
9. A change is never saved without a prerequisite that its form shows, and never needs itself.

### Bids
10. Until closing, a team's bids are hidden from everyone else, the engineer included. So is whether it has bid at all.
11. Only a team's own members change its bids or say that it's done, and only while bidding is open.
12. Every team gets the same credits, and never pledges more than that.

### Reminders
13. Only an engineer sends a reminder, only while bidding is open, and at most once an hour in each round. It changes no bid and no deadline.
14. Only a team's own members learn whether it was reminded. The engineer is told that the reminder is on its way, but never to whom, to how many, or whether any mail was needed or arrived.

### Results
15. A result is the count of every team's bids, as it sealed them for that round. Neither it nor those bids ever change.
16. Nothing wins unless all its prerequisites win too. The winners fit the engineer's hours, and no other set that fits has more credits behind it.
17. The tie rule is published before bidding. Of sets with equal credits, the one with fewer hours wins. If those are equal too, the one that has the lowest-numbered change that the other lacks wins.
18. In each count and preview, a team pays what it pledged on the winners, and nothing else. Every team's bill is shown once, in one table however it's sorted, and the bills add up to the winners' credits.
19. Each loser is told the fewest extra credits on it that would have got it aboard in that count, or why none would have.

### Recounts
20. Only an engineer previews or publishes a recount, and only from closing until the next auction starts. A preview saves nothing, and nobody else sees it.
21. A recount is of the same bids, candidates and prerequisites. Rules 16 and 17 hold by its own hours, among the sets that have every verified change and no pulled one.
22. A change is only marked verified if it's aboard in the latest count and its prerequisites are marked verified too. The verified changes fit the hours, and none is also pulled.
23. A recount is published just as it was previewed, with a reason, and then never changes. It differs from the latest count in a mark or a figure, and is refused if another was published since she began.

## Other rules that a user would notice

### People and teams
- A person is on at most one team. A team's addresses are shown only to it and to the engineer, apart from an asker's in an offer.
- Under Teams and above a bid sheet's amounts, each member is marked "Invited" if they haven't answered, and "Disabled" if they are. The sheet's list follows changes without a reload.
- During bidding, "Put on" first asks the engineer, even if her screen hasn't yet heard that bidding has opened. The question gives the person's name and address and the team, and says that they can't be taken off it while bidding is open.
- An invitation names the app and the auction's purpose, and its link lasts a week. Inviting someone again with no team keeps the one that they have. A mail to reset a password doesn't speak of an invitation.
- A new team gets the least used of eight colors. A change has the color of the team that wrote it, which has no bearing on the count.

### Offers
- An offer can be made and answered at every stage. The waiting person sees the team's name and the asker's name and address, and the team sees its own open offers. Several teams may ask one person, even one who is disabled, and if a team asks twice, its first offer stands.
- An offer ends when it's declined, when any member takes it back, or when its team is removed. It also ends when its person joins any team, becomes an engineer or has their invitation withdrawn, and when its asker is moved, taken off the team or disabled, even under an earlier release.
- An offer that has ended can't be answered or taken back, and enabling its asker doesn't bring it back. The team can ask again.

### The auction
- Hours and credits are whole numbers, up to 9,999 and 100,000.
- A change's number is its place in the list, and moves up if an earlier one is removed. It can't be removed while another needs it. One that can't fit may be listed, and bidders are warned.
- A candidate's title is refused if another in that auction has it, ignoring case and the spaces at its ends, as a team's name is. A pair that an earlier release saved can stay, and can be edited, opened and bid on.
- A candidate is refused while Prerequisites holds text that hasn't been picked, other than spaces, and all her entries stay.
- The samples only go into an empty list. They bring four teams if there are none, and otherwise go to any teams that have those names.
- An auction opens only with a candidate, two teams and a deadline that's still to come. If another engineer has changed the terms on her screen, her first press is stopped.
- The deadline can't be moved once it has passed. She can close early whether or not every team is done, but is stopped if one that she was told is done has taken that back.
- The next auction starts with no candidates, the same teams, the same credits afresh, and the hours that the last one opened with.

### Bids
- Everyone sees which teams say "We're done", and those teams can still change their bids.
- Bids that haven't been sealed aren't kept on the device, and don't count. The sheet only says "Sealed" while the server has every amount that it shows.
- The time left is given in days and hours, or under a day in hours and minutes, after rounding to the nearest minute. The deadline is given to the minute, in the reader's time zone, which is named.

### Reminders
- A reminder goes to each member who can sign in, of each team that has sealed no credits in this round. That includes a team that says it's done, or has sealed an empty sheet.
- Each mail is to one person. It says that their team has no bids sealed, and gives the auction's title, the team's name, the deadline in UTC and a link to the auction.
- If the relay doesn't take a mail, it's tried again until the round ends. Each try goes by how things stand then, so it gives the latest deadline, and is dropped if the team has since bid. A later reminder replaces any mail that's still waiting.
- The engineers' screen shows when this round's last reminder was sent. Another within the hour is refused with the time when it may be sent, even if the last one mailed nobody.

### Results
- A change that nobody backed doesn't fill spare hours, unless a winner needs it.
- A loser is told the first of these that applies: it was pulled; it needs pulled changes, which are all named; it can't fit; how many credits it was short. If any change is verified, one that can't fit is given its hours with its unverified prerequisites, and the hours that the verified changes leave.
- The auction's screen and /results/N show the latest count. The original is at /results/N/original, and each recount at /results/N/recounts/K. Each links to the others, and an earlier one says that it has been replaced.

### Recounts
- The form begins as the latest count stands, and any mark or figure can be changed or undone. If another recount is published meanwhile, she's told, and her entries stay until she chooses to start from that one.
- A preview is refused for all that publishing would be, except that it needs no reason and may change nothing. A refusal names the change that's at fault. A reason has up to 300 characters, and isn't blank.
- A recount says who published it, when and why, which marks and figures differ from the count before, and which changes came aboard or left. It keeps the teams' names as they were at closing, and the engineer's as it was when she published.
