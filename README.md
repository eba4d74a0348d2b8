# Last Release Before Freeze

A sealed auction for the year's final release. The release engineer lists the changes, with their verification hours and prerequisites, and gives each team equal credits. Teams bid in secret on any change. At closing, the set with the most credits behind it that fits her hours wins. The result is one annotated bar of hours, with threads between dependent changes, and a sentence for each loser on how much more backing would have got it aboard.

    ADMIN_EMAIL=you@example.com ADMIN_PASSWORD=choose-a-password stet run --watch

Open http://127.0.0.1:8081 and sign in with those, which makes you the release engineer. Load the 12 sample candidates, invite people to teams under People, and open the bidding. `stet run` prints the invitations that it would mail. To see a result at once, open Rules and then the example. You need Node 22.15 or later.

NOTES.md has the rules and the open questions. In the code, start at src/rules.stet, src/access.stet and src/count.stet. The page is in site/.

## What's proved
`stet prove` shows these for every input. It takes Stet's store and its sign-in on trust.

- **The count.** For the bids that it's given, the winners fit the hours and have all their prerequisites. No other such set has more credits, and a tie goes by the published rule.
- **Each loser's number.** A recount with that many more credits on it would put it aboard, and any fewer wouldn't. One that's said not to fit loses with any backing.
- **The price.** A team's price is the sum of its pledges on the winners.
- **Every mutation and job keeps these rules.** A team never pledges more than the credits that each is given. Only its own members change its bids, and only before the deadline. Once bidding opens, the terms don't change. Until it ends, the teams don't change, nobody leaves one, and the engineer can only add someone to an empty one. A result never changes.
- **Sealed bids.** Changing a team's sealed bids makes no difference to what the engineer or an outsider gets from the queries for the auction, their own bids, their account and the results. Only a team's own read, the closing and the rules can look inside them.

## What's only tested
`stet test --scripts` covers the rest, mostly with the real page against the real server.

- That a bid is saved as it was typed, that closing hands every team's sealed bids to the count, and that it happens at the deadline, even after a restart.
- That no other call gives away a bid, or whether a team has made one. How long a reply takes isn't tested.
- That a newcomer sees nothing of the auction, and that only the engineer manages accounts.
- Everything on the page, including the bar, the bills, and the changes that a sentence names.
- That the largest auction closes. Its count took 2 seconds here, and other saves wait meanwhile.

That no change needs itself is checked at every save.

Bids are sealed from the app's users, and not from whoever can read the server's disk or its mail. So someone other than the engineer should run it. She also chooses who starts on each team, so every team is shown the addresses of its members.

## Stet's parts
The tables are extra/data_table, and the dialogs, menus, toasts and the picker for prerequisites are Stet's widgets. The bid sheet isn't a data table, since it's one form that's saved whole, with its rows in a fixed order. Prerequisites aren't in extra/tree_view, since a change can have several and be needed by several. Nothing uses extra/sortable, since candidates keep the order that they were listed in.

## Putting it online
Stet's pages are experimental. Run `stet accept` after changing a saved type.

For a hosting service, run `stet release --verify --target x86_64-linux-gnu` and then `stet deploy docker`, which adds a Dockerfile and out/backup. Ship everything in out/, and give it these settings. `stet doc DEPLOY BACKUPS` has the rest.
- HOST=0.0.0.0 serves other machines, and PORT is 8080 by default. HOSTS lists the names that people call it by, separated by commas, such as notes.example.com or a router's nas.lan or nas.fritz.box. The server refuses any other, apart from an address or a local name such as localhost.
- STET_BEHIND_PROXY=https says that a proxy in front of it handles TLS. With no proxy, as on a local network, set it to `none`. Passwords and cookies then travel unencrypted.
- DATA is the folder that it saves in, which has to be on a disk that lasts. After the first start, set DATA_THERE=1, so that it won't start empty if that disk is missing. Back it up with `out/backup --from FOLDER --to NEW_FOLDER`, and never with cp.
- ADMIN_EMAIL and ADMIN_PASSWORD add a release engineer. Use an address that's hers, since its mail can reset the password. If no engineer can sign in, a new address adds another. Engineers can demote or disable each other.
- SMTP is the mail relay's HOST:PORT, and SMTP_LOGIN is user:password@HOST if it needs a login. MAIL_FROM is the sender's address, and SITE_URL is where a mail's links lead. Nobody can join or be invited without these.
