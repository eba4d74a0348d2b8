# Notes

## Open questions
None.

## Rules that must always hold
Who may see and do what:

- A **visitor** sees only the sign-in form. Someone who has joined, but isn't on a team, sees only the rules, the made-up example and their own offers.
- A **team member** sees the candidates, the teams and the results. They see and change their own team's bids, and can offer a waiting colleague a place on it.
- The **release engineer** lists the candidates, sets the hours and the credits, makes the teams, opens and closes the bidding, sends reminders, and publishes recounts. She is never on a team, and never bids.

The auction:

1. Until closing, a team's bids are hidden from everyone else, the engineer included. So is whether it has bid at all.
2. Only a team's own members change its bids, and only while bidding is open.
3. Every team gets the same credits, and never pledges more than that.
4. Once bidding opens, the candidates, their order, the hours and the credits don't change. A recount has hours of its own, and leaves the auction's alone.
5. While bidding is open, the teams don't change and nobody leaves one, though an unanswered invitation can be withdrawn at any time. The engineer can't put anyone on a team that could already have bid, so only on one that's empty or has only unanswered invitations.
6. Nothing wins unless all its prerequisites win too.
7. The winners fit the engineer's hours, and no other set that fits has more credits behind it. In a recount, that's of the sets that have every verified change and no pulled one, by that recount's hours.
8. The tie rule is published before bidding. Of sets with equal credits, the one with fewer hours wins. If those are equal too, the one that has the lowest-numbered change that the other lacks wins.
9. In each count, a team pays what it pledged on that count's winners, and nothing else.
10. Each loser is told the fewest extra credits on it that would have got it aboard in that count, or why none would have.
11. A result is the count of every team's bids, as it sealed them for that round. A recount is of the same bids, candidates and prerequisites. The bids, the original result and each published recount never change.
12. A team that can bid stays able to until the round ends. So during bidding, its last member who can sign in can't be disabled. Enabling is always allowed.
13. Nobody joins a team at another member's asking without agreeing, and an offer shows them none of its bids. The engineer's seating needs no acceptance.
14. No team learns of another's offer.
15. Only an engineer previews or publishes a recount, and only from closing until the next auction starts. A preview saves nothing, and nobody else sees it.
16. A change is only marked verified if it's aboard in the latest count and its prerequisites are marked verified too. The verified changes fit the hours, and none is also pulled.
17. A recount is published just as it was previewed, with a reason. It differs from the latest count in a mark or a figure, and is refused if another was published since she began.
18. A round has at most one reminder an hour. Only an engineer sends it, and only while bidding is open.
19. A reminder changes no bid and no deadline.
20. Only a team's own members learn whether it was reminded. By rule 1, the engineer is told that the reminder is on its way, but never to whom, to how many, or whether any mail was needed or arrived.
21. A change is never saved without a prerequisite that its form shows.
22. Nobody joins a team through an offer from someone who is disabled.
23. Every count and preview shows each team's bill once, all in one table however it's sorted, and the bills shown add up to the winners' credits.

## Other rules that a user would notice
- An auction opens only with a candidate, two teams and a deadline that's still to come. The opening warns of each team where nobody can sign in, but she may go on.
- If another engineer changes the terms while she has them on her screen, her first press to open the bidding is stopped.
- The engineer can move the deadline later, but not earlier and not once it has passed. She can close early, whether or not every team is done. If a team that she was told is done has taken that back, she's stopped and has to ask again.
- To mend the terms she calls the round off. They're copied to a new one, and the old bids are never opened.
- "We're done" is a team's own word, and everyone sees it. The team can still change its bids.
- Closing publishes every team's bids, so that anyone on a team can check the count.
- Every auction gives every team the same credits afresh, and nothing carries over.
- A change that nobody backed doesn't fill spare hours, unless a winner needs it.
- An auction takes up to 20 candidates.
- Hours and credits are whole numbers, up to 9,999 and 100,000.
- A change's number is its place in the list, and moves up if an earlier one is removed.
- Adding or renaming a candidate to another's title in the same auction is refused at the title's field. Titles are compared as teams' names are, ignoring case and the spaces at their ends. A pair that was saved before this rule can stay, and can be edited, opened and bid on.
- While Prerequisites holds text that hasn't been picked, other than spaces, adding or editing a candidate is refused at that field, and all her entries stay.
- A change can't be removed while another needs it. One that can't fit may be listed, and bidders are warned.
- The team that wrote a change gives it its color, and has no bearing on the count. There are eight colors, so further teams share them.
- A person is on at most one team. A team's addresses are shown only to it and to the engineer, apart from an asker's in an offer.
- During bidding, "Put on" first asks the engineer, even if her screen hasn't yet heard that bidding has opened. The question gives the person's name and address and the team, and says that they can't be taken off it while bidding is open. At other times she isn't asked.
- A waiting person sees each offer, with the team's name and the asker's name and address, and accepts or declines it. That works at every stage. Several teams may ask one person, and if a team asks twice, its first offer stands.
- A team sees its own open offers, and any member can take one back. Answering or taking back an offer that has ended is refused.
- Joining a team in any way, becoming an engineer or having their invitation withdrawn ends all of a person's offers. Removing a team ends those that it made.
- An offer ends when the engineer moves its asker, takes them off the team or disables them. Enabling them brings none back, and the team can ask again. One that an earlier release kept for a disabled asker counts as ended.
- An invitation's subject and text name Last Release Before Freeze, and its text says that the release engineer has invited them, what the auction is for, and that the link lasts a week. A mail to reset a password doesn't speak of an invitation. Someone who asks for one before answering their invitation has no password yet, and gets the invitation again.
- Under Teams, everyone sees "Invited" beside a person who hasn't answered, and "Disabled" beside one who is disabled.
- The samples only go into an empty list. They bring four teams if there are none.
- The next auction starts with no candidates, the same teams and credits, and the hours that the last one opened with. Past results stay, for anyone who is on a team.
- During bidding, the page gives the time left in days and hours, or under a day in hours and minutes, after rounding to the nearest minute. The deadline is given to the minute, in the reader's time zone, which is named.
- Above its amounts, the bid sheet lists the name and address of everyone on the team, with the same marks as under Teams, and says that they can read these bids. The list follows changes without a reload.
- Bids that haven't been sealed aren't kept on the device, and don't count. The sheet only says "Sealed" while the server has every amount that it shows.

Reminders:

- A reminder mails each member of each team that has sealed no credits in this round, even if it has said that it's done. A sheet that was sealed with nothing on it counts as no bids.
- A member who is disabled, or hasn't answered their invitation, gets no reminder. So a team where nobody can sign in gets none.
- Each mail is to one person. It says that their team has no bids sealed, and gives the auction's title, the team's name, the deadline in UTC and a link to the auction.
- If the relay doesn't take a mail, it's tried again until the round ends, however long that is. Each try goes by how things stand then, so it gives the latest deadline, and is dropped if the team has since bid. A later reminder replaces any mail that's still waiting.
- The engineers' screen shows when this round's last reminder was sent. Another within the hour is refused with the time when it may be sent, even if the last one mailed nobody. A new round starts with none.
- On a site that can't send mail, a reminder is refused as an invitation is.

Recounts:

- The form begins as the latest count stands, and any mark or figure can be changed or undone. A refusal names the change that's at fault.
- A preview is refused for all that publishing would be, except that it needs no reason and may change nothing.
- If another recount is published while her form is open, she's told, and her entries stay until she chooses to start from that one.
- A reason has up to 300 characters, and isn't blank.
- A loser is told the first of these that applies: it was pulled; it needs pulled changes, which are all named; it can't fit; how many credits it was short. If any change is verified, one that can't fit is given its hours with its unverified prerequisites, and the hours that the verified changes leave.
- The auction's screen and /results/N show the latest count. The original is at /results/N/original, and each recount at /results/N/recounts/K. Each links to the others, and an earlier one says that it has been replaced.
- A recount says who published it, when and why, which marks and figures differ from the count before, and which changes came aboard or left. It keeps the teams' names as they were at closing, and the engineer's as it was when she published.
