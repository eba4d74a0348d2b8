# Last Release Before Freeze

A sealed auction for the year's final release. The release engineer lists the changes, with their verification hours and prerequisites, and gives each team equal credits. Teams bid in secret on any change, and she can mail a reminder to those that haven't, without learning which they are. At closing, the set with the most credits behind it that fits her hours wins. The result is one annotated bar of hours, with threads between dependent changes, and a sentence for each loser on how much more backing would have got it aboard. If a winner is then pulled or the hours change, she can recount from the same bids until the next auction starts.

    ADMIN_EMAIL=you@example.com ADMIN_PASSWORD=choose-a-password stet run --watch

Open http://127.0.0.1:8081 and sign in with those, which makes you the release engineer. Load the 12 sample candidates, invite people to teams under People, and open the bidding. `stet run` prints the invitations and reminders that it would mail. To see a result at once, open Rules and then the example. You need Node 22.15 or later.

NOTES.md has the rules and the open questions. In the code, start at src/rules.stet, src/access.stet, src/count.stet and src/recount.stet. The page is in site/.

## What's proved
`stet prove` shows the rules below for every input. They share these limits:

- They're about the server, and calls that don't panic. The page is only tested.
- They trust Stet's store, its sign-in, and its check for an edit that's out of date.
- "Accepted" means that the step's own checks let it through. The checks under "What's checked as it runs", or the server's time limit, could still stop it being saved. That they let a valid step through is only tested.
- They're about accounts, and not people. A second account of the engineer's counts as an ordinary member (see "Who can still see the bids").

**Bidding**
- A bid is accepted just when a team's member sends it before the deadline, it lists the candidates, the team can afford it, and no teammate has saved another meanwhile.
- It's sealed as it was sent, under the sender's team, and nothing else changes. During bidding, the team is shown just what it sealed.
- A team never pledges more than its credits. Only its own members change its bids or say that it's done, and only before the deadline.
- Once bidding opens, the candidates, the hours and the credits never change.
- Opening, extending, calling off and closing early are accepted whenever NOTES.md allows them. A deadline is saved as the engineer sent it. An early closing is refused if it names a team as done that isn't.
- The renumbering after a candidate is removed leaves the others their prerequisites.

**Secrecy**
- Only three calls can reach a sealed bid, or tell whether there is one: a team's read of its own, its save, and closing. That src/state.stet offers no other way in, and that nothing in src/bids.stet or src/closing.stet reuses one of the three, is only tested.
- Until closing, no reply to those three or to any query depends on another team's bids, even if it's a refusal. No reply to them ever depends on the bids of a round that was called off. How long a reply or a mail takes isn't covered.
- The checks at each save and the reminders' queue also look at bids. That they give nothing away is only tested.
- The bid sheet's list of readers has everyone on the team and nobody else, each with their address.
- Someone who isn't on a team gets nothing about the auction, the teams, the bids or the results, unless they're an engineer.
- For the lists of teams, people and offers, these proofs leave out the one line that fetches the data.

**The result**
- A result lists every team once, with the bids that it sealed in that round, or zeros if it sealed none. The winners are counted from those. A result never changes.
- The winners fit the hours and have all their prerequisites. No other such set has more credits, and a tie goes by the published rule.
- A loser's figure is exact. With the other bids unchanged, that many more credits would put it aboard, and any fewer wouldn't. The other winners would then differ by just the changes that its sentence names. It's only said to have lost a tie if the two sets have equal credits.
- A loser that's given no such figure loses with any backing. If it was pulled, it's told that. Otherwise it's told of every pulled change that it needs, however indirectly.
- Each change is reported with its fate, mark, hours and total, and its backers, the largest first.
- A team pays what it pledged on the winners, and the rest is unspent. The bills add up to the winners' credits.

**Recounts**
- Only an engineer publishes one, from closing until the next auction starts. It counts the bids that were saved at closing, and never changes.
- Its winners include every verified change and no pulled one. Within that, the rules above for winners, losers and bills hold, by the recount's own hours.
- A preview is given just when the current auction has closed, she began from its latest count, and her marks can stand. They can if no change is both pulled and verified, and the verified ones are aboard in that count, have verified prerequisites and fit. Such marks always leave a set that can win.
- Publishing is accepted on the same terms, if a mark or figure differs. It saves her reason, and the count that a preview of those entries gives.
- The auction's screen and its page under Results get the latest count, and each earlier one can be read by its number.

**Teams**
- During bidding, the teams don't change, and nobody leaves one unless their account has gone, as when an invitation is withdrawn. The engineer can then only add to a team that's empty or has only unanswered invitations.
- Unless the engineer seats them, a person only joins by their own choice, and only a team that has made them an offer. Accepting one ends their other offers. That an open offer can be accepted is only tested.
- Only a team's members make its offers, each in their own name, and no other team can end one.
- Nobody joins by an offer from someone who is disabled. Disabling someone ends the offers that they made for their team and no others, and enabling them brings none back. That they have none for another team is checked at every save.
- Nobody is on a team that doesn't exist.
- During bidding, a team's last member who can sign in can't be disabled. That rule refuses nobody else. That nothing else locks a team out is only tested.

**Reminders**
- Only an engineer sends one, while bidding is open, and an hour or more after that round's last. Every such reminder is accepted, once the mail settings have been checked.
- A reminder changes no bid and no deadline, and nothing else queues its mail.
- At each try, the server decides afresh whether a mail is owed. One is owed just when the round is still taking bids, no later reminder has replaced it, and the person can sign in and is on a team with no credits sealed. The address, team, title and deadline that it finds are the right ones.
- The mailing itself is only tested: that every member is considered, that only those who are owed a mail get one, and its words. The hourly limit is on her reminders, and not on the mail, which can arrive twice after a crash or a lost reply from the relay.

## What's only tested
`stet test --scripts` covers the rest, mostly with the real page against the real server.

- Everything on the page, including the bar, the words of each sentence and of the tie rule, that every team's bill is shown, that a change is saved with the prerequisites that its form shows, that a bid is sent as it was typed and only then called sealed, that a recount is published with the entries that were previewed, and that an opening or an early closing is checked against what the engineer was shown.
- That an auction closes at its deadline, even after a restart, and that whole runs of rounds agree with a plain model.
- A change's hours with its prerequisites, which is the figure that's given for one that can't fit, and that they're more than there's room for.
- What a recount says about itself: who published it, when and why, and how it differs from the count before. Runs of recounts are compared with a plain model, and two engineers race to publish.
- That a reminder's mail is tried again through an outage or a crash, that it's refused with no mail settings, the time that a refusal gives, and that the queue's tries leave no trace in anyone's replies. By hand, a reminder to 2,000 teams was answered in 10 ms and mailed in 2 seconds.
- Editing the candidates and the teams, who sealed a bid and when, the list of past results, and which team wrote a change.
- The opening's warning, the marks "Invited" and "Disabled", and that the engineer's seating and withdrawing are accepted when they should be. Each is tried with every line-up of up to two people.
- That she's asked before "Put on" just when she couldn't take the person off again.
- What an offer shows to each side, each way that it ends, that one which an earlier release kept for a disabled asker is hidden and can be made again, and that no team can tell whether another has made one.
- The words of an invitation, and of a mail to reset a password.
- That only the engineer manages accounts, that she's never on a team, and that a team's addresses are kept from the others.
- That no request makes the server panic. Four searches send generated requests to a draft, an opening, a round of bidding and a closed auction. Between them they get every mutation of the auction to save, and each notes those that it leaves to the others.
- That the largest auction closes, early or at its deadline, and can be previewed and recounted. Each count of it took 2 seconds here, or 8 under `stet run`, and other saves wait while one is closed or published. In a trial by hand, a server that needed over 10 seconds refused to close it early, but still closed it at the deadline. A recount may take 30.

## What's checked as it runs
- At every save, that no change needs itself or is given another's title, that only the engineer sets someone else's name, and that every offer is from a member of its team to someone who has none.
- At every save during bidding, that the engineer seats nobody on a team that has sealed a bid. The proof only goes by who has answered their invitation.
- At every withdrawal, that the invitation's account has gone.
- At a start on data that another release saved, that no change needs itself, and that every seat and every bid of an open round belongs to a team. The server won't start otherwise. Results that an earlier release saved aren't checked against their bids.

## Who can still see the bids
Bids are sealed from the app's users, and not from whoever can read the server's disk or its mail. Its log also shows who has sent a bid, and a reminder in the relay's log or a bounce shows who hasn't. So someone other than the engineer should run it, and read the sender's mailbox. If the relay is slow, she can also tell how many reminders it has to send by timing a mail to herself.

The engineer also makes the teams, and the app can't know who owns an address, so she could put an account of her own on one. The bid sheet lists everyone who can read it now, and each team should check that list before it bids. Anyone who is marked "Invited" or "Disabled" there, or has an open offer under Teams, may be able to read and change the bids later.

## Stet's parts
The tables are extra/data_table, and the dialogs, menus, toasts and the picker for prerequisites are Stet's widgets. The bid sheet and the recount's form aren't data tables, since each is one form that's sent whole, with its rows in a fixed order. Prerequisites aren't in extra/tree_view, since a change can have several and be needed by several. Nothing uses extra/sortable, since candidates keep the order that they were listed in. The time left to bid isn't widgets/relative_time, which gives only one unit.

## Putting it online
Stet's pages are experimental. Run `stet accept` after changing a saved type. A release from before offers, recounts or reminders can't open data that has them, so back up before you upgrade from one.

For a hosting service, run `stet release --verify --target x86_64-linux-gnu` and then `stet deploy docker`, which adds a Dockerfile and out/backup. Ship everything in out/, and give it these settings. `stet doc DEPLOY BACKUPS` has the rest.
- HOST=0.0.0.0 serves other machines, and PORT is 8080 by default. HOSTS lists the names that people call it by, separated by commas, such as notes.example.com or a router's nas.lan or nas.fritz.box. The server refuses any other, apart from an address or a local name such as localhost.
- STET_BEHIND_PROXY=https says that a proxy in front of it handles TLS. With no proxy, as on a local network, set it to `none`. Passwords and cookies then travel unencrypted.
- DATA is the folder that it saves in, which has to be on a disk that lasts. After the first start, set DATA_THERE=1, so that it won't start empty if that disk is missing. Back it up with `out/backup --from FOLDER --to NEW_FOLDER`, and never with cp.
- ADMIN_EMAIL and ADMIN_PASSWORD add a release engineer. Use an address that's hers, since its mail can reset the password. If no engineer can sign in, a new address adds another. Engineers can demote or disable each other.
- SMTP is the mail relay's HOST:PORT, and SMTP_LOGIN is user:password@HOST if it needs a login. MAIL_FROM is the sender's address, and SITE_URL is where a mail's links lead. Nobody can join, be invited or be reminded without these. Choose a MAIL_FROM that the engineers and the teams can't read, since a reply to a reminder shows that a team hasn't bid.
