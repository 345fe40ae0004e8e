# Save Your Say

Save Your Say is a web app that runs a club's yes-or-no ballots. Every member has one vote on each question, and a few bonus votes a year to add where it matters most to them. A secretary invites the members and posts the questions. Ballots are sealed, and when a question closes, everyone sees its result with and without bonus votes. The decisions that bonus votes turned around get a list of their own.

A club can also set a quorum, and give a question a deadline. NOTES.md has the rules in detail.

## Trying it

You need Stet, and Node 22.15 or later. Start the server from this folder:

    ADMIN_EMAIL=you@example.com ADMIN_PASSWORD='a long password' stet run

1. Open http://127.0.0.1:8080, and sign in with that address and password. You are the secretary.
2. Choose **Members** and then **Invite members**. Invite Ann at ann@example.com and Bo at bo@example.com, and choose **Done**. On your own machine mail isn't sent, so the server prints a link for each of them in the terminal.
3. Choose **Vote** and then **Post a question**. Type "Buy a boat?", leave "Vote by" empty, and choose **Post and open voting**.
4. Choose **No** and then **Seal my ballot**.
5. Open Ann's link, set a password, choose **Sign in with it**, and sign in as ann@example.com. Open the question, choose **Yes** and **+2**, and seal the ballot.
6. Do the same with Bo's link, but choose **No** and add no bonus votes.
7. Sign out from the menu at the top right, and sign in as you@example.com again. Open the question, and choose **Close and count** and then **Close it**.

The page says "Passed" and "Turned around", and explains: "More members said No, but bonus votes carried it." The count is 1 to 2 without bonus votes, and 3 to 2 with them. The question is now listed under **Turnarounds**.

The club is saved in the folder data/, so stop the server and delete that folder to start again.

## What is proved

`stet prove` shows that the server keeps these promises, whatever it is sent.

- **Nobody overspends.** A member never commits more bonus votes than the year's supply, even across several open questions, and the figure that they're sent for what's left is right. A question that is canceled, or lapses for want of a quorum, gives back exactly what was put on it.
- **Your ballot is yours.** Only you can cast, change or withdraw it, and only while voting is open. It is accepted whenever voting is open, your screen is up to date and your bonus votes fit, and it is saved as you chose it. Moving bonus votes between two of your ballots changes nothing else.
- **The count is right.** A result adds up that question's ballots and no others, and a motion passes only with strictly more weight for than against. The list of turnarounds has exactly the decisions that would have gone the other way without bonus votes.
- **A question can't be changed under its voters.** Its wording is fixed while it has a ballot, and it never changes once it's over. Only a secretary can post, edit, close or cancel one, except that it closes itself at its deadline.
- **The quorum and the deadline bind.** A question is counted only if it has as many ballots as it needed when it was posted. A binding "vote by" day is never set more than 360 days ahead, moved earlier or cleared, and its question is never counted before the deadline.
- **The history can't be rewritten.** Every invitation, withdrawal, removal, return and change of the quorum adds an entry that says which secretary made it, and no entry is ever changed or lost.
- **Ballots stay sealed, even from a secretary.** What the server tells you about questions, supplies and the history doesn't depend on who else voted, how they voted or what they have left. The exceptions are each question's number of ballots, and a result's totals.

The exact statements are the rules in src/rules.stet and src/rules/, the proofs in src/secrecy.stet, and the `claim` lines beside the code.

### Where the proofs stop

- They cover the server's own code and the counting. They trust Stet's libraries to say who is calling, to keep the accounts and to store the data.
- They say nothing of a call that stops at an internal error. That is ruled out only for the code that changes the ballots, with the exceptions that src/no_panics.stet lists.
- The secrecy proofs say nothing of timing, the log or mail, or of the calls that list or manage people, sign in or set a password. Of what other people do, they cover only casting, withdrawing and moving bonus votes.

## What is only tested

`stet test` covers the rest:

- It tests that the page sends what you chose, and shows what it was sent.
- It tests the lists of open and ended questions, which edits of a question are accepted, and the wording of refusals.
- It tests mail, who gets a reminder, and that a question really closes within a minute of its deadline.
- It tests accounts, including that they stay in step with the history and that a removed member is really kept out.
- It tests that the log doesn't say who voted, and that the history shows no email addresses.
- It tests races, lost replies, crashes, and opening the data of earlier releases.

The tests also play random club business against both the server and a plain model of the rules, and compare the two.

Three rules are checked on every change, but aren't proved: only a secretary puts someone else on the list of members or takes them off it, each newcomer is saved with when they were invited, and only you can turn off your emails. The server also won't start on another release's data, or an old backup, unless the bonus votes in it add up.

## Limits

- A result's totals are exact, and can give a vote away. A lone ballot is there for all to read, two voters can each work out the other's, and a unanimous result shows how every voter voted. That also shows their bonus votes, and so can show what they have left. The number of ballots is shown as it changes, which can show that everyone has voted.
- Ballots aren't sealed from whoever can read the server's data folder or its mail. The mail shows who was reminded, and so who hadn't voted. On your own machine, it's printed in the log.
- The log notes any call from someone who isn't signed in, with no name. So if a member's session has just ended, it shows that someone tried to vote or to move bonus votes, and their signing in again can show who.
- A No or an abstention can complete a quorum, and so let a motion pass that would have lapsed.
- A secretary can lower the quorum for one question and then raise it again, though the history shows both changes. People who haven't accepted their invitations don't count toward it, so a new club's first question may need few ballots.
- Nobody checks whose an address is, so a secretary can invite one of their own under any name. Two members can have the same name, and then look alike everywhere.
- A mistyped "vote by" day that's up to 360 days ahead can't be moved back, and nor can a farther one that an earlier release saved.
- A reminder that can't be delivered isn't logged, since that would give its member away. If the mail relay is down, the log says only that reminders are waiting.
- A ballot or a move that's delayed on its way may still be taken, if its member has meanwhile changed those ballots and then changed them back.

## Putting it online

For a hosting service, run `stet release --verify --target x86_64-linux-gnu` and then `stet deploy docker`, which adds a Dockerfile and out/backup. Ship everything in out/, and give it these settings. `stet doc DEPLOY BACKUPS` has the rest.

- HOST=0.0.0.0 serves other machines, and PORT is 8080 by default. HOSTS lists the names that people call it by, separated by commas, such as notes.example.com or a router's nas.lan or nas.fritz.box. The server refuses any other, apart from an address or a local name such as localhost.
- STET_BEHIND_PROXY=https says that a proxy in front of it handles TLS. With no proxy, as on a local network, set it to `none`. Passwords and cookies then travel unencrypted.
- DATA is the folder that it saves in, which has to be on a disk that lasts. After the first start, set DATA_THERE=1, so that it won't start empty if that disk is missing. Back it up with `out/backup --from FOLDER --to NEW_FOLDER`, and never with cp.
- ADMIN_EMAIL and ADMIN_PASSWORD add the first secretary. Use an address that's theirs, since its mail can reset the password. If no secretary can sign in, a new address adds another.
- Leave STET_AUDIT unset. Set to `all`, it has every call logged with its caller, which shows who voted and who moved bonus votes.
- A release from before the history had invitations can't open data that this one has written, so back up before you upgrade.
- SMTP is the mail relay's HOST:PORT, and SMTP_LOGIN is user:password@HOST if it needs a login. MAIL_FROM is the sender's address, and SITE_URL is where a mail's links lead.

## Working on it

The server is in src/, the page is in site/, and share/ has what both use. AGENTS.md says where everything is.

The page uses Stet's look, data table, dialogs, menus, toasts, icons and avatars. The coins and the result bars are drawn by hand, since Stet has no part for charts. The tabs widget isn't used, since each section is a screen with an address of its own.
