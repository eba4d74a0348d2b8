# Last Release Before Freeze

A sealed auction for the year's final release. The release engineer lists the changes, with their verification hours and prerequisites, and gives each team equal credits. Teams bid in secret on any change, and she can mail a reminder to those that haven't, without learning which they are. At closing, the set with the most credits behind it that fits her hours wins. The result is one annotated bar of hours, with threads between dependent changes, and a sentence for each loser on how much more backing would have got it aboard. If a winner is then pulled or the hours change, she can recount from the same bids until the next auction starts.

    ADMIN_EMAIL=you@example.com ADMIN_PASSWORD=choose-a-password stet run --watch

Open http://127.0.0.1:8081 and sign in with those, which makes you the release engineer. Load the 12 sample candidates, invite people to teams under People, and open the bidding. `stet run` prints the invitations and reminders that it would mail. To see a result at once, open Rules and then the example. You need Node 22.15 or later.

NOTES.md has the rules and the open questions. In the code, start at src/rules.stet, src/access.stet, src/count.stet and src/recount.stet. The page is in site/.

## What's proved
`stet prove` shows these for every input, of calls that don't panic. It takes Stet's store, its sign-in and its check for an edit that's out of date on trust. The proofs stop at the server's replies.

- **A bid.** One is accepted if it's from a team's member before the deadline, lists the candidates, is within the team's credits, and wasn't overtaken by a teammate's. No other is. It's sealed as it was sent, under the sender's team, and nothing else changes. During bidding, that's what the team is shown.
- **Closing.** Whichever mutation or job closes an auction, the result lists the teams, each with the pledges that it sealed for that round, or zeros if it sealed none. The winners are the count of those. Today's closing leaves no bid out and counts none twice.
- **The count.** The winners fit the hours and have all their prerequisites. In a recount they also have every verified change and no pulled one, and go by that recount's hours. No other such set has more credits, and a tie goes by the published rule.
- **Each loser's sentence.** In the original and in each recount, that many more credits on it would put it aboard, and any fewer wouldn't. The other winners would then change by just the changes that it names. It's only said to have lost a tie if that set has as many credits as the winners. One that's given no figure in credits loses with any backing. It's told first if it was pulled, and next of just the pulled changes that it needs, however indirectly.
- **A recount.** A preview is given just when the current auction has closed, she began from its latest count, and her marks can stand: none is both pulled and verified, and the verified changes are aboard in that count, have verified prerequisites and fit. Such marks always leave a set that can win. Publishing is accepted on the same terms if a mark or figure differs, and saves the count that a preview of those entries reports, with her reason. That the page sends the entries that it previewed is only tested.
- **The rest of the report.** The auction's screen and Results are sent the latest count, and each count can be read by its number. Each change has that count's fate, mark and hours, its total and its backers, the largest first. A team pays what it pledged on the winners and the rest is unspent, and the bills add up to the winners' credits.
- **Every mutation and job keeps these rules.** A team never pledges more than the credits that each is given. Only its own members change its bids or say that it's done, and only before the deadline. Once bidding opens, the terms don't change. Until it ends, the teams don't change, nobody leaves one unless their account has gone, as a withdrawn invitation's has, and the engineer can only add someone to one that's empty or has only unanswered invitations. Every seat is on a team that exists. A result never changes, and nor does a published recount. Only the engineer adds one, to the current auction once it has closed, and it's the count of the bids that were saved at closing.
- **Joining a team.** Unless the engineer seats them, a person only joins by their own call, and only a team that has made them an offer. Only a team's members make its offers, each in their own name, and no other team can end one. Accepting one ends all the others. That an open offer can be accepted is only tested.
- **Disabling.** Only one export disables anyone, and only after a check. That refuses just when bidding is open and they're the last on their team who has answered their invitation and isn't disabled. That nothing else locks a team out is only tested.
- **Who can read a team's bids.** The list that's sent for the bid sheet has everyone on the team and nobody else, each with their address.
- **The engineer's steps.** Opening, extending, calling off and closing early are accepted whenever NOTES.md allows them, as long as the draft that she opens is the one that she saw. An early closing is refused if it names a team as done that isn't. A deadline is saved as she sent it. The renumbering after a candidate is removed leaves the others their prerequisites.
- **A reminder.** Whichever mutation or job saves one, it's an engineer's, in a round that's taking bids, and an hour or more after that round's last. Once the mail settings have been checked, every such reminder is accepted. It changes no bid and no deadline, and nothing else queues its mail. At each try, a queued mail is found to be owed just if it's of the round's last reminder, the round is still taking bids, and the person can sign in and is on a team with no credits sealed. It's then given their own address and team, and the auction's title and deadline. That one is queued for every member, and is then worded and sent as it was found, is only tested.
- **Sealed bids.** Only three exports can reach a sealed bid, or tell whether there is one: a team's own read, its save, and closing. Sending a reminder isn't one of them, since only the mail's queue looks at who has bid. No reply of theirs, or of any query that reads the data, depends on another team's bids or on a round that was called off, until closing publishes them. That includes refusals. It doesn't cover how long a reply takes. For the lists of teams, people and offers, it leaves out the one line that fetches the data. For the other exports, it relies on src/state.stet and its parts offering no other way to the bids, and on none in src/bids.stet or src/closing.stet calling one of those three. A test compares their replies with a bid and without.
- **Newcomers.** Someone who isn't on a team gets nothing from the queries for the auction, the teams, the bids and the results, unless they're an engineer.

## What's only tested
`stet test --scripts` covers the rest, mostly with the real page against the real server.

- Everything on the page, including the bar, the words of each sentence and of the tie rule, that a bid is sent as it was typed and only then called sealed, and that an opening or an early closing is checked against what the engineer was shown.
- That an auction closes at its deadline, even after a restart, and that whole runs of rounds agree with a plain model.
- A change's hours with its prerequisites, which is the figure that's given for one that can't fit, and that they're more than there's room for.
- What a recount says about itself: who published it, when and why, and how it differs from the count before. Runs of recounts are compared with a plain model, and two engineers race to publish.
- That a reminder's mail is tried again through an outage or a crash, that it's refused with no mail settings, the time that a refusal gives, and that the queue's tries leave no trace in anyone's replies. By hand, a reminder to 2,000 teams was answered in 10 ms and mailed in 2 seconds.
- Editing the candidates and the teams, who sealed a bid and when, the list of past results, and which team wrote a change.
- The opening's warning, the marks "Invited" and "Disabled", and that the engineer's seating and withdrawing are accepted when they should be. Each is tried with every line-up of up to two people.
- What an offer shows to each side, each way that it ends, and that no team can tell whether another has made one.
- That only the engineer manages accounts, that she's never on a team, and that a team's addresses are kept from the others.
- That no request makes the server panic. Four searches send generated requests to a draft, an opening, a round of bidding and a closed auction. Between them they get every mutation of the auction to save, and each notes those that it leaves to the others.
- That the largest auction closes, early or at its deadline, and can be previewed and recounted. Each count of it took 2 seconds here, or 8 under `stet run`, and other saves wait while one is closed or published. In a trial by hand, a server that needed over 10 seconds refused to close it early, but still closed it at the deadline. A recount may take 30.

## What's checked as it runs
- At every save, that no change needs itself or is given another's title, that only the engineer sets someone else's name, and that every offer is from a member of its team to someone who has none.
- At every save during bidding, that the engineer seats nobody on a team that has sealed a bid. The proof only goes by who has answered their invitation.
- At every withdrawal, that the invitation's account has gone.
- At a start on data that another release saved, that no change needs itself, and that every seat and every bid of an open round belongs to a team. The server won't start otherwise. Results that an earlier release saved aren't checked against their bids.

Bids are sealed from the app's users, and not from whoever can read the server's disk or its mail. Its log also shows who has sent a bid, and a reminder in the relay's log or a bounce shows who hasn't. So someone other than the engineer should run it, and read the sender's mailbox. The engineer also makes the teams, and the app can't know who owns an address, so she could put an account of her own on one. The bid sheet lists everyone who can read it, and each team should check that list before it bids.

## Stet's parts
The tables are extra/data_table, and the dialogs, menus, toasts and the picker for prerequisites are Stet's widgets. The bid sheet and the recount's form aren't data tables, since each is one form that's sent whole, with its rows in a fixed order. Prerequisites aren't in extra/tree_view, since a change can have several and be needed by several. Nothing uses extra/sortable, since candidates keep the order that they were listed in. The time left to bid isn't widgets/relative_time, which gives only one unit.

## Putting it online
Stet's pages are experimental. Run `stet accept` after changing a saved type. A release from before offers, recounts or reminders can't open data that has them, so back up before you upgrade from one.

For a hosting service, run `stet release --verify --target x86_64-linux-gnu` and then `stet deploy docker`, which adds a Dockerfile and out/backup. Ship everything in out/, and give it these settings. `stet doc DEPLOY BACKUPS` has the rest.
- HOST=0.0.0.0 serves other machines, and PORT is 8080 by default. HOSTS lists the names that people call it by, separated by commas, such as notes.example.com or a router's nas.lan or nas.fritz.box. The server refuses any other, apart from an address or a local name such as localhost.
- STET_BEHIND_PROXY=https says that a proxy in front of it handles TLS. With no proxy, as on a local network, set it to `none`. Passwords and cookies then travel unencrypted.
- DATA is the folder that it saves in, which has to be on a disk that lasts. After the first start, set DATA_THERE=1, so that it won't start empty if that disk is missing. Back it up with `out/backup --from FOLDER --to NEW_FOLDER`, and never with cp.
- ADMIN_EMAIL and ADMIN_PASSWORD add a release engineer. Use an address that's hers, since its mail can reset the password. If no engineer can sign in, a new address adds another. Engineers can demote or disable each other.
- SMTP is the mail relay's HOST:PORT, and SMTP_LOGIN is user:password@HOST if it needs a login. MAIL_FROM is the sender's address, and SITE_URL is where a mail's links lead. Nobody can join, be invited or be reminded without these. Choose a MAIL_FROM that the engineers and the teams can't read, since a reply to a reminder shows that a team hasn't bid.
