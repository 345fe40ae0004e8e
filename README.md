# Save Your Say

Yes-or-no ballots for a club. Every member has one vote on each question, and a few bonus votes a year to add where it matters most to them. Ballots are sealed: no name is ever shown with one. But the totals are published, and can give a vote away when few people vote or all agree. A member may also abstain, or move bonus votes from one of their open ballots to another in one step. A question with a "vote by" day closes itself at its deadline, after a reminder to those who haven't voted, and a secretary closes any other. If it has fewer ballots than the club's quorum asked for, it lapses. Otherwise everyone sees the result with and without bonuses, and the decisions that bonuses turned around get a list of their own. Every member can read a history of invitations, withdrawals, removals, returns and changes of the quorum, and who made each. NOTES.md has the rules in full.

## Starting it

    ADMIN_EMAIL=you@example.com ADMIN_PASSWORD='a long password' stet run --watch

Open http://127.0.0.1:8081 and sign in with those. You're the secretary, and the first screen says how to set up the club and invite its members. On your own machine, mail is printed instead of sent, so look there for each invitation's link. This and `stet test` need Node 22.15 or later.

## What's proved

These hold for every change that the server can make, including any that's added later (src/rules.stet). No change may skip their proof.

- Nobody commits more bonus votes than a year's supply, across all of that year's questions, or any from a year that ended before their saved date of invitation. That date never changes while they're on the list of members.
- No question is reworded after its year has ended.
- No entry in the history is ever changed or lost. A new one comes last, and says which secretary made it and when. Each question records which entries came before it was posted, and which before it ended.
- Whenever someone adds another person to the list of members, or takes one off it, the history gets an invitation or a withdrawal under that person's name. Whenever the quorum changes, it gets an entry with both figures.
- Nobody changes another person's name, so an invitation never renames one that's pending.
- Each of a result's five figures, the ballots and the bonus votes on each side and the abstentions, adds up that question's ballots and no others.
- How many ballots a question needs never changes. It's never counted with fewer, and never lapses with enough. A question that lapses keeps its number of ballots, and no totals.
- A "vote by" day sets a deadline of 12:00 UTC the next day, except on a question from before there were deadlines. A deadline is never set in the past, moved earlier or cleared.
- No binding day is set more than 360 days after today's date in UTC.
- A question with a deadline isn't counted, and doesn't lapse, before then. From then on it can only close, dated at its deadline, with the ballots that it held.
- Each deadline that's set at least 48 hours ahead has one reminder scheduled, for 48 hours before it, in place of any earlier one. Any other has none. Sending it, and to whom, is only tested.
- A question that's canceled or lapses keeps no ballots, so nothing that was put on it counts against anyone's supply.
- Apart from a cancellation or a lapse, only you can cast, change or withdraw your ballot, and only while its question is open and before any deadline.
- Only a secretary changes the settings or a question, apart from its closing at its deadline. A question that has a ballot keeps its wording, one that's over never changes, and none is deleted.
- Once a year has a question, its supply and the month that it starts in don't change.
- The books stay in order: each ballot is charged to its voter, in its question's year, and each member's saved total is the sum of their ballots. Most of the proofs below rest on this.

Of questions and voting (src/agenda.stet, src/club.stet, src/deadlines.stet, src/ballots.stet and src/ballot_box.stet):

- Posting adds one open question, as it was written, and changes no year's supply. It succeeds exactly when there's no "vote by" day, or one whose deadline is still to come and that's at most 360 days ahead. The question needs the quorum's share of the members who have accepted and haven't been removed, rounded up.
- If an edit of a question or of the settings is taken, it saves what was typed, and never overwrites a change that the secretary hadn't seen. Settings that leave the quorum as it was add nothing to the history.
- Nobody votes, moves, withdraws, closes or cancels from an out-of-date screen. A voter's must have the question's present wording and their present ballot. A secretary's must have its wording, its "vote by" day and its number of ballots. A change that has since been changed back isn't noticed.
- A vote is taken exactly when the question is open, any deadline is still to come, your screen is up to date, and its bonus votes fit in what you have left plus those on the ballot that it replaces. So an ordinary vote always fits. It's saved as you chose it.
- A move is taken exactly when it's between two different questions of one year, both are open with any deadline still to come, your screen is up to date for both, the receiving ballot is Yes or No, and the number is from 1 up to what the other holds. That many come off the one and go on the other. Nothing else changes, including their sides and what you have left, and a move that's refused changes nothing.
- Withdrawing and canceling succeed exactly when the question is open, any deadline is still to come and the screen is up to date. So does a secretary's closing, but only if there's no deadline at all. Each then does what it says.
- The step that closes a question at its deadline succeeds exactly when it's open and that has come. That the step is run within a minute, or at the next start, is only tested.
- Casting or withdrawing touches no other ballot, not even another of yours, and closing or canceling touches no other question. A cancellation or a lapse gives each member back just what they put on that question.

Of invitations and removals (src/people.stet and src/main.stet):

- There's only one way to send an invitation, and one to withdraw it. That they keep the list of members in step with the accounts, and that sending one again adds no entry, is only tested. So is the refusal of a second person at one address.
- There's only one way to remove someone or let them back in, and it adds an entry to the history, with both people's names at the time. It adds none if they were already out, or already in. That they really are shut out or let in is only tested.

Of what the server tells you (share/votes.stet, src/questions.stet, src/ballots.stet and src/history.stet):

- A motion that's counted passes exactly when its votes weigh strictly more for than against. In that count, voting never hurts your own side, and abstaining adds to neither. But any ballot can complete a quorum (Limits, below).
- The list of turnarounds has each closed question that would have gone the other way without bonus votes, once, and no others. The side that won a turnaround always had more bonus votes.
- A question's own page is sent its saved status and result, how many ballots it needs, and your own ballot.
- Your held and spent figures add up your bonus votes on that year's open and closed questions. What's left is the rest of the year's supply, or none if you were invited after that year, and is never negative. On an open question, it's just what the ballot box would let you add.
- "Move bonus votes here" is sent all of the ballots that you could move a bonus vote from, as they now stand, and no others. That they come once each, in the order posted, is only tested.
- You're sent the whole history, newest first. Everyone in an entry comes with the name that they had then, and with any other that they have now. A name with no @ in it is sent whole. That an address in a name is cut short is only tested.
- A question's page is sent just those who, by the history, were removed while it was open, or were out then and have since been let back in, once each. Which name each is sent under is only tested.

Of secrets, even from a secretary (src/secrecy.stet). The secrets are who else has voted, how they voted and what they have left. Each question's number of ballots and a result's totals are public, and can give a voter away (Limits, below). Apart from those:

- What you're sent about questions, supplies, the history, the club's settings and your account doesn't depend on the secrets.
- You can't learn them by casting, withdrawing, moving bonus votes, posting, editing, closing or canceling, or by changing the settings, your name or your notices. They make no difference to the reply, to a refusal or to what you're sent afterward.
- You learn none of them when a question closes itself, or its reminder is queued.
- When someone else casts or withdraws a ballot, what you're sent doesn't show who it was or how they voted, and no mail is queued. That you see no other sign of it at all isn't proved.
- When someone else moves bonus votes, what you're sent doesn't change at all, and no mail is queued.

### Where the proofs stop

- They begin at a query or a mutation. They trust Stet's libraries to say who is calling and in what role, and to store the rows. That the page sends what you chose, and previews a move correctly, is only tested.
- A claim says nothing of a call that panics. src/no_panics.stet rules that out for the ballot box, apart from the store's own checks and the subtraction of each refund when a question is canceled or lapses. It doesn't cover the queries, the check for an out-of-date screen or the queueing of mail.
- The secrecy proofs say nothing of timing, of the log, or of what's in a mail and who gets it.
- Of what other people do, they cover only casting, withdrawing and moving. It isn't proved that someone's other actions, such as closing a question or changing their name, keep their own ballot from you.
- The secrecy proofs cover the calls that they name, and not those that list or manage people, sign in, or change or reset a password.

Those calls, and any new one, have only these safeguards. The ballot tables are private to src/state.stet and its parts, which hand out only a question's count and the caller's own rows, and tell the sender of reminders alone who has a ballot. Each of the ballot box's five changes can be reached only through its own mutation, or for closing, through the deadline's step too (src/main.stet). No other file may call those mutations outside the proofs (package.stet). That file also keeps the app from setting a member's address or password for them. A new mutation beside `close` could still try it on a copy of the data, so src/access.tests fails at any call that it doesn't list.

## What's checked as it runs

Every change is checked against all of the rules in src/rules.stet, and saves nothing if it breaks one. Three of them are checked and not proved: that only a secretary sets someone else's name, that whoever is added is saved with when they were invited, and that only you turn off your notices. An abstention with bonus votes is refused as its call is read. When the server starts on rows that another build saved, such as an old backup's, it checks that the books are in order, and won't start if they aren't.

## What's only tested

Everything else: how the page draws and words what it's sent, the lists of open and ended questions, the order of each list but the history, which edits are accepted, the latest day that a refusal gives, that the log doesn't say who voted or was reminded or tell of a move, that a secretary's rewording isn't lost, mail and reminders, that an earlier release's data opens with its history intact, accounts, that a removed member is kept out and comes back as an ordinary member, races, lost replies and crashes. src/model.tests compares the server with a plain model of the brief, as deadlines and years pass, bonus votes are moved, the supply and the quorum change, and members are invited, join, change their names, leave and come back. src/access.tests looks for leaks through the app's own routes.

## Limits

- A No ballot can complete a quorum, and so let a motion pass that would have lapsed. So can an abstention.
- A secretary can lower the quorum before posting a question, and raise it again afterward. The history shows both changes, and the question's page shows how many ballots it needs, or that it has no minimum.
- Nobody checks whose an address is. A secretary can invite one of their own under any name, and members see only that the invitation was made.
- Two people who keep one name look alike, in the history and everywhere else.
- A smaller slip in a "vote by" day still binds. One that's up to 360 days ahead can't be moved back, and nor can a farther one that an earlier release saved.
- Whoever reads the server's mail can tell who was reminded, and so who hadn't voted. On your own machine, where mail is printed, that's whoever reads the log.
- A reminder that can't be delivered isn't logged, since that would give its member away. If the relay is down, the log says only that the queue of reminders is held up, which shows that at least one is waiting.
- A result's totals are exact. If the quorum lets it be counted, a lone ballot is there for all to read, two voters can each work out the other's, and a unanimous result shows how every voter voted. A ballot that's given away shows its bonus votes too, and so can show what its voter has left. The live number of ballots can show that everyone who could vote has.
- Apart from that, ballots are sealed from members and secretaries, but not from whoever can read the server's data folder or its mail.
- A delayed ballot may still be taken if it arrives after its member has cast and withdrawn on another device. So may a delayed move, if its ballots were changed and then changed back.
- The library logs any call from someone who isn't signed in, by its route and with no name. So if a session has just ended, the log shows that someone tried to cast or move, though nothing was saved. Their signing in again is logged too, which can show who it was.

## Finding your way

- src/ is the server. Start with state.stet for the data, rules.stet for the rules, and access.stet for who sees what. ballot_specs.stet and supply_specs.stet define the terms that the claims use. The page calls agenda, ballots, questions, club, people, history, account and reset. deadlines.stet and reminders.stet run by themselves.
- site/ is the page, which starts in site/src/app.stet. It uses Stet's look, data table, dialogs, menus, toasts, icons and avatars. The coins and the result bars are drawn by hand, since Stet has no part for charts. The tabs widget isn't used, since each section is a screen with an address of its own.
- share/ has the counting, the quorum and the time of a deadline, which both use.
- After changing a saved type, run `stet accept`, and commit what it writes.

## Putting it online

For a hosting service, run `stet release --verify --target x86_64-linux-gnu` and then `stet deploy docker`, which adds a Dockerfile and out/backup. Ship everything in out/, and give it these settings. `stet doc DEPLOY BACKUPS` has the rest.
- HOST=0.0.0.0 serves other machines, and PORT is 8080 by default. HOSTS lists the names that people call it by, separated by commas, such as notes.example.com or a router's nas.lan or nas.fritz.box. The server refuses any other, apart from an address or a local name such as localhost.
- STET_BEHIND_PROXY=https says that a proxy in front of it handles TLS. With no proxy, as on a local network, set it to `none`. Passwords and cookies then travel unencrypted.
- DATA is the folder that it saves in, which has to be on a disk that lasts. After the first start, set DATA_THERE=1, so that it won't start empty if that disk is missing. Back it up with `out/backup --from FOLDER --to NEW_FOLDER`, and never with cp.
- ADMIN_EMAIL and ADMIN_PASSWORD add the first secretary. Use an address that's theirs, since its mail can reset the password. If no secretary can sign in, a new address adds another.
- Leave STET_AUDIT unset. Set to `all`, it has every call logged with its caller, which shows who voted and who moved bonus votes.
- A release from before the history had invitations can't open data that this one has written, so back up before you upgrade.
- SMTP is the mail relay's HOST:PORT, and SMTP_LOGIN is user:password@HOST if it needs a login. MAIL_FROM is the sender's address, and SITE_URL is where a mail's links lead.
