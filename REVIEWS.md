# Reviews

## 2027-01-09, at 38640fe
**No bug found.** The gaps below are for the owner to decide.

Tried on the built server, with a local relay and Chromium:
- 150 random auctions with many ties, and 351 recounts, with the server killed in five of the rounds. The winners, shortfalls and bills all matched a separate brute-force count. So did which marks were refused. Twenty candidates with near the most hours and credits closed at their deadline, and fitted a phone.
- Reminders with odd titles and addresses, 16 presses at once, a relay that refused or hung on some addresses, and a five-minute outage with a restart and a bid in it. The deadline in ten locales, and where the clocks change.
- A visitor, a newcomer and a member calling the engineer's exports, two engineers demoting each other, Back after signing out, and whether the engineer's live updates stir when a team bids. They don't.
- Odd amounts, two teammates on one sheet, typing during a save, offline or as a session ends, and editing a candidate while another is removed.

### For the owner to decide
Each of these was seen. The worst come first.

1. **An unanswered invitation can take over a team during bidding.** README.md says that the engineer could put her own account on a team, but not how far that goes. Mobile had Bo, and an invitation to a second address of hers. Bo sealed 30. She then answered the invitation, read his bid, disabled him, and replaced the bid. Bo's sheet would have shown only an "Invited" line. Also, she put her own account on Search, which had only Dee's invitation, withdrew that, and spent Search's credits. Dee never had a sheet to check. Should a team have to agree to an invitation that's answered after it has bid?
2. **Someone who is disabled can come back through their own offer.** NOTES.md lets an offer outlast its asker's being disabled. Al, on Checkout, made one to his own second account, and was then disabled. Ann sealed 500 on a sheet that listed only herself and a disabled Al, since it leaves out open offers. His second account then accepted, read the bid and changed it. Should disabling someone end their offers?
3. **A slow relay tells the engineer who has bid.** README.md leaves timing out, but rules 1 and 20 don't. With a relay that took one mail a second, she sent a reminder, and at once invited an address of her own. Checkout had two members and Mobile one. Her invitation came after 4 seconds if neither had bid, 3 if Mobile had, 2 if Checkout had, and 1 if both had. The server's log also names each caller of bids/save, as README.md says. Is that acceptable?
4. **She's told that a reminder was sent when none could be.** With the relay down, her screen still said "The last reminder was sent on…", with no warning. That's rule 20, but the ticket asks to tell her how it went, and she may stop chasing people. Should she be told when the relay can't be reached?
5. **The teams that most need a reminder get none.** Search had only an unanswered invitation, and Platform only a disabled member. Neither was mailed, and she wasn't told, though she can already see that nobody on them can sign in. This is the open question in NOTES.md.
6. **Previewing a recount makes its entries easy to lose.** She pulled Gift cards, set 30 hours, pressed Preview, opened Rules and went Back. The form was unmarked and at 40 hours, with no warning. A reload does the same. If she hasn't pressed Preview, Back keeps both entries.
7. **A refusal can name a time when no reminder can be sent.** With bidding closing at 9:44, a second press at 9:14 was told "Another can't be sent for 60 minutes, until 10:14 AM UTC."
8. **A reminder can arrive twice.** When the relay took each mail and hung up before confirming it, everyone got two, with the same Message-ID.

## 2027-01-09, at 0c8ecca
**One bug found.** This review looked where the last one didn't.

Tried on the built server, with a local relay and Chromium:
- Long lists: 26 and 304 teams, 65 people and 120 recounts.
- An upgrade in the middle of bidding, on data that 13ec227 saved, which kept the result and the sealed bids. Each data file cut short, which was logged whenever a save was lost. A second server on the same data, which waited.
- The engineer's forms: the picker for prerequisites, a loop of them, odd hours, removing from a sorted list, two engineers in one form, a team that leaves the invitation's choices, and deadlines in the years 9999 and 20270.
- Open screens as a round is called off or closed, as their reader is taken off a team, and as another tab signs out. Going back and forth in a recount, and made-up addresses of results.
- Accounts: joining with an invited address, inviting twice, a changed password, and restarts with a member's address as ADMIN_EMAIL.

### Bug
1. **With more than 25 teams, "What each team pays" leaves the rest out, and doesn't say so.**
   - **Input:** Load the samples, and add "Team 5" to "Team 26". Checkout seals 10 on Refund rounding fix, and Team 26 seals 60 on Dark mode. Close the bidding, and open the result as a member of Team 26.
   - **Right answer:** All 26 teams have a bill, and Team 26's says that it pledged 60, pays 60 and has 40 unspent. README.md says that a result lists every team once, and that the bills add up to the winners' credits. Nothing limits the number of teams.
   - **What it did:** The table ended at Team 25, with no count of rows and no way to a next page. Its Pays column added up to 10, under a summary that said the winners were backed by 70. /results/1 had 25 rows too, and so did a result with 304 teams. Sorting by Pays, largest first, brought Team 26 in and dropped Team 25. The server's reply did have Team 26's bill.

### For the owner to decide
Each of these was seen. The worst come first.

1. **A prerequisite that's typed and not picked is dropped without warning.** She added "Dark mode for tablets", typed "Dark mode" in full under Prerequisites, pressed Tab and then Save. The field still showed those words, but the change was saved with no prerequisite. Unless she notices that in the list, it can win alone, and once bidding opens she can only mend it by calling the round off. Should Save stop while that field has text?
2. **One wrong click under People can cost the round.** During bidding, she chose "Put on Platform", which was empty, on the wrong person's row. It asked for no confirmation. She then couldn't take him off, disable him or invite the right person, so Platform's credits were his unless she called the round off. That follows from rules 5 and 12. Should she be asked first?
3. **An outage across the deadline can't be made up.** The server was down from before the deadline until after it. On its return it closed the auction and opened every bid, so she had no chance to extend for teams that couldn't seal theirs. The result's closing time was the restart's, and not the deadline. Is that wanted?
4. **An invitation doesn't say what it's for.** Its subject is "You're invited", and it has only a link, how long that lasts, and "If you didn't expect this email, ignore it." It doesn't name the app, the auction, the team or the engineer. Someone who ignores it gets no reminder either.
5. **Disabling an invited person ends their link, and enabling them doesn't bring it back.** The link then said that it had been used or had expired. The engineer isn't told to invite them again.
