# Last Release Before Freeze

More changes want to be in the year's final release than the release engineer has hours to verify. This web app settles that with a sealed auction, in place of a meeting. Every team gets the same credits, and bids in secret on any change, including those that its own depend on. The set of changes with the most credits behind it that fits her hours wins. The result is drawn as one bar of hours, and tells each loser how much more backing would have got it aboard.

## Running an auction
You need Stet, and Node 22.15 or later. Start the app with this command:

    ADMIN_EMAIL=you@example.com ADMIN_PASSWORD=choose-a-password stet run

Open http://127.0.0.1:8080 and sign in with those, which makes you the release engineer. On your own machine, each mail is printed in the terminal and isn't sent.

1. **List the candidates.** Under Auction, add up to 20 changes, each with its hours and its prerequisites, or load the samples. Then set your hours and each team's credits.
2. **Make the teams.** Add them under Teams, and invite their members under People. Someone can also create an account, and then be put on a team by you, or accept an offer from one of its members.
3. **Open the bidding,** with a deadline. That fixes the candidates, the hours, the credits and the teams. To mend them, call the round off: they're copied to a new round, and the old bids are never opened.
4. **Let the teams bid.** Each divides its credits among the changes and seals its bids, which it can change until closing. You see only which teams say that they're done. You can move the deadline later, or mail a reminder to the teams that haven't bid, without learning which they are.
5. **Close the bidding,** or wait for the deadline to close it. Every team then sees the result and all the bids, and pays only what it pledged on the winners. The Rules page gives the tie rule.
6. **Recount if you need to.** Mark changes as pulled or verified, or correct the hours. Preview the same bids counted again, and publish that with your reason. You can do so until you start the next auction, and every count stays under Results.

### An example
On a new site, press "Load 12 sample candidates". That gives you 40 hours, and four teams with 100 credits each. Under People, invite ann@example.com to Checkout and bo@example.com to Mobile. Go back to Auction, and open the bidding with tomorrow as its deadline. It warns that nobody can sign in for some teams, but you can go on.

In a private window, open each invitation's link from the terminal, choose a password, sign in, and seal these bids:

| Bidder | Change | Hours | Needs | Credits |
|-|-|-|-|-|
| Ann | 3 One-click checkout | 9 | 1 and 2 | 60 |
| Ann | 4 Gift cards | 8 | 1 | 40 |
| Bo | 10 Offline basket | 14 | 1 | 70 |
| Bo | 12 Dark mode | 7 | | 30 |

As the engineer, press "Close now" and then "Close and count". **The winners are Offline basket, Gift cards, Dark mode and Ledger schema migration,** which take 39 hours and have 140 credits behind them. Nobody bid on the migration, but it's change 1, which two of the others need. Checkout pays 40, and Mobile pays 100. One-click checkout is told: "10 more credits would have got it aboard, along with Payments library upgrade, in place of Gift cards and Dark mode."

### Limits
- If the server is down across the deadline, the auction closes when it returns.
- The engineer isn't told when the mail relay is down, or when a team has nobody to remind. A reminder can arrive twice, after a crash or a lost reply from the relay.
- Disabling an invited person ends their link, so she has to invite them again.
- Someone who asks for a new password before answering their invitation gets the invitation again.
- Leaving a recount's preview loses its entries.
- "Invite someone" asks no question during bidding, and can only be undone until it's answered.
- The slowest count of 20 candidates takes about 2 seconds, or 8 under `stet run`, and other saves wait for it. A server that needs over 10 seconds refuses to close early, but still closes at the deadline. A recount may take 30.

## Who can still see the bids
Bids are sealed from the app's users, and not from whoever can read the server's disk or its mail. Its log also shows who has sent a bid, and a reminder in the relay's log or a bounce shows who hasn't. So someone other than the engineer should run it, and read the sender's mailbox. If the relay is slow, she can also tell how many reminders it has to send by timing a mail to herself.

The engineer also makes the teams, and the app can't know who owns an address, so she could put an account of her own on one. The bid sheet lists everyone who can read it now, and each team should check that list before it bids. Anyone who is marked "Invited" or "Disabled" there, or has an open offer under Teams, may be able to read and change the bids later.

## What's proved
`stet prove` shows these rules for every input. They're about the server's calls that don't panic, and about accounts and not people. They trust Stet's store, its sign-in, and its check for an edit that's out of date. That an accepted step also passes the checks at each save, in time, is only tested.

- **Bids.** A bid is accepted just when a team's member sends it in time, it lists the candidates, the team can afford it, and no teammate has saved another meanwhile. It's sealed as it was sent, and nobody outside the team can change it. Once bidding opens, the candidates, the hours and the credits never change.
- **Secrecy.** Until closing, no reply to a query, a bid or a closing depends on another team's bids, and no other call can reach them. No such reply ever depends on the bids of a round that was called off. Someone with no team gets nothing about the auction, unless they're an engineer. These proofs leave out how long a reply takes, and the one line that fetches each list of teams, people or offers.
- **The result.** It counts every team's bids as they were sealed, and never changes. The winners fit the hours and have all their prerequisites. No other such set has more credits, and a tie goes by the published rule. Each team pays what it pledged on the winners.
- **The losers.** The credits that a loser is said to be short would have put it aboard, and any fewer wouldn't. A loser that's given no figure loses with any backing.
- **Recounts.** Only an engineer publishes one, from closing until the next auction starts. It's the count that a preview of her entries gives, from the same bids, and never changes. Its winners include every verified change and no pulled one. Within that, the rules for a result hold, by its own hours.
- **Teams.** During bidding, nobody leaves a team unless their account has gone, and its last member who can sign in can't be disabled. The engineer can then only add to a team where nobody has answered an invitation. Anyone whom she doesn't seat joins by their own choice, and by the offer of a member who isn't disabled. The bid sheet is given everyone on the team and nobody else.
- **Reminders.** Only an engineer sends one, during bidding, and an hour or more after that round's last. It changes no bid and no deadline. Someone is only found to be owed a mail while the round is taking bids, they can sign in, and their team has no credits sealed.

## What's only tested
`stet test --scripts` covers the rest, mostly with the real page against the real server.

- Everything on the page is only tested, including the bar, the sentences, and that a bid or a recount is sent as it was entered. So is a change's total of hours with its prerequisites.
- So is all mail: who gets it, what it says, and that a reminder is tried again through an outage.
- Tests show that an auction closes at its deadline, that the largest one can be counted, and that runs of rounds and of recounts agree with plain models.
- They cover editing the candidates and the teams, managing accounts, what each side sees of an offer, the ways in which one ends, and that addresses are kept from other teams.
- The checks at each save and the reminders' queue look at bids. That they give nothing away is only tested, and so is that src/state.stet with its parts, src/bids.stet and src/closing.stet offer no other way to them.
- Generated requests, at each stage of an auction, look for a call that panics or breaks a rule.

A few rules aren't proved, but are checked at every save. No change needs itself or is given another's title, and only the engineer sets someone else's name. Every offer is from a member of its team to someone who has none, and during bidding the engineer seats nobody beside a sealed bid. The server also won't start on data in which a change needs itself, or a seat or an open round's bid has no team. It doesn't check an earlier release's results against their bids.

## Putting it online
Stet's pages are experimental. Run `stet accept` after changing a saved type. A release from before offers, recounts or reminders can't open data that has them, so back up before you upgrade from one.

For a hosting service, run `stet release --verify --target x86_64-linux-gnu` and then `stet deploy docker`, which adds a Dockerfile and out/backup. Ship everything in out/, and give it these settings. `stet doc DEPLOY BACKUPS` has the rest.
- HOST=0.0.0.0 serves other machines, and PORT is 8080 by default. HOSTS lists the names that people call it by, separated by commas, such as notes.example.com or a router's nas.lan or nas.fritz.box. The server refuses any other, apart from an address or a local name such as localhost.
- STET_BEHIND_PROXY=https says that a proxy in front of it handles TLS. With no proxy, as on a local network, set it to `none`. Passwords and cookies then travel unencrypted.
- DATA is the folder that it saves in, which has to be on a disk that lasts. After the first start, set DATA_THERE=1, so that it won't start empty if that disk is missing. Back it up with `out/backup --from FOLDER --to NEW_FOLDER`, and never with cp.
- ADMIN_EMAIL and ADMIN_PASSWORD add a release engineer. Use an address that's hers, since its mail can reset the password. If no engineer can sign in, a new address adds another. Engineers can demote or disable each other.
- SMTP is the mail relay's HOST:PORT, and SMTP_LOGIN is user:password@HOST if it needs a login. MAIL_FROM is the sender's address, and SITE_URL is where a mail's links lead. Nobody can join, be invited or be reminded without these. Choose a MAIL_FROM that the engineers and the teams can't read, since a reply to a reminder shows that a team hasn't bid.

## The code
The server is in src/, and the page is in site/. NOTES.md has the rules, and AGENTS.md says how to work here. Start reading at src/rules.stet, src/access.stet, src/tally.stet and src/count.stet.

The tables, dialogs, menus, toasts and the picker for prerequisites are Stet's own parts. The bid sheet and the recount's form aren't data tables, since each is one form with its rows in a fixed order. Prerequisites aren't a tree view, since several changes can need one. Nothing uses extra/sortable, since candidates keep their order. The time left to bid isn't widgets/relative_time, which gives only one unit.
