# Save Your Say

Yes-or-no ballots for a club. Every member has one vote on each question, and a few bonus votes a year to add where it matters most to them. Ballots are sealed. When the secretary closes a question, everyone sees the result with and without bonuses, and the decisions that bonuses turned around get a list of their own. NOTES.md has the rules in full.

## Starting it

    ADMIN_EMAIL=you@example.com ADMIN_PASSWORD='a long password' stet run --watch

Open http://127.0.0.1:8081 and sign in with those. You're the secretary, and the first screen says how to set up the club and invite its members. On your own machine, mail is printed instead of sent, so look there for each invitation's link. This and `stet test` need Node 22.15 or later.

## What's proved

These hold for every change that the server can make, including any that's added later (src/rules.stet):

- Nobody commits more bonus votes than a year's supply, across all of that year's questions.
- A canceled question keeps no ballots, so nothing that was put on it counts against anyone's supply.
- Apart from a cancellation, only you can cast, change or withdraw your ballot, and only while its question is open.
- Only a secretary changes the settings or a question. A question that has a ballot keeps its wording, and one that's over never changes.
- Once a year has a question, its supply and the month that it starts in don't change.

These are proved of the functions that do the work:

- A motion passes exactly when the votes that are counted weigh strictly more for than against, and voting never hurts your own side (share/votes.stet). Every saved result comes from that count. That it's given just that question's ballots is only tested.
- On an open question, the ballot box takes any vote that fits in what you have left, and saves it as you chose it (src/ballot_box.stet). The check before that, for an out-of-date screen, is only tested.
- What's on another member's ballot, and how much they have left, makes no difference to any query about questions or supplies, even for a secretary (src/secrecy.stet). The totals that are saved when a question closes are public.

## What's only tested

Everything else: the page and its figures, the list of turnarounds, mail, accounts, races, lost replies and crashes. So is that nobody learns who voted, and that no mutation's reply gives away a ballot. src/model.tests compares the server with a plain model of the brief.

Ballots are sealed from members and secretaries, but not from whoever can read the server's data folder or its mail.

## Finding your way

- src/ is the server. Start with state.stet for the data, rules.stet for the rules, and access.stet for who sees what. The page calls agenda, ballots, questions, club, people, account and reset.
- site/ is the page, which starts in site/src/app.stet. It uses Stet's look, data table, dialogs, menus, toasts, icons and avatars. The coins and the result bars are drawn by hand, since Stet has no part for charts. The tabs widget isn't used, since each section is a screen with an address of its own.
- share/votes.stet has the counting, which both use.
- After changing a saved type, run `stet accept`, and commit what it writes.

## Putting it online

For a hosting service, run `stet release --verify --target x86_64-linux-gnu` and then `stet deploy docker`, which adds a Dockerfile and out/backup. Ship everything in out/, and give it these settings. `stet doc DEPLOY BACKUPS` has the rest.
- HOST=0.0.0.0 serves other machines, and PORT is 8080 by default. HOSTS lists the names that people call it by, separated by commas, such as notes.example.com or a router's nas.lan or nas.fritz.box. The server refuses any other, apart from an address or a local name such as localhost.
- STET_BEHIND_PROXY=https says that a proxy in front of it handles TLS. With no proxy, as on a local network, set it to `none`. Passwords and cookies then travel unencrypted.
- DATA is the folder that it saves in, which has to be on a disk that lasts. After the first start, set DATA_THERE=1, so that it won't start empty if that disk is missing. Back it up with `out/backup --from FOLDER --to NEW_FOLDER`, and never with cp.
- ADMIN_EMAIL and ADMIN_PASSWORD add the first secretary. Use an address that's theirs, since its mail can reset the password. If no secretary can sign in, a new address adds another.
- SMTP is the mail relay's HOST:PORT, and SMTP_LOGIN is user:password@HOST if it needs a login. MAIL_FROM is the sender's address, and SITE_URL is where a mail's links lead.
