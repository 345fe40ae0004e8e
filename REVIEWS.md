# Reviews

## 2027-01-08, at b8108d2

**No bug found.**

### What I tried

- **On the built server:** moves of -1, 0, too many, 2^63 and 1.5; a stranger; one move repeated by its member, by another, and after a kill; 1,800 casts and moves by one member from 12 callers at once. Titles with emoji, line breaks and control characters, through to the mail. The first and last days of the calendar. One address invited in several spellings, and ADMIN_EMAIL set to a member's. A second server on the same data, and a data file cut short, both of which refuse to start.
- **At size:** 200 members and 500 questions, with 100,000 ballots. A result matched my own count. Closing took under 0.1 s, a move 6 ms and a restart 0.3 s, in 70 MB.
- **In the page:** a move while offline, with "Keep them as they are" or Escape pressed as it waits; across the year's end, and a restart at the deadline; while another tab is changing the ballot; and as the session ends, with the same member or another then signing in. In Chromium, a supply of 20 and the longest titles on a phone, and tables of more than one page.

### For the owner to decide

README.md or NOTES.md names each of these gaps. I saw each, and each could hurt someone.

1. **A secretary can skip the quorum without members noticing.** With a quorum of 75% and four members, the secretary sets it to 0, posts, sets it back, votes Yes and closes. Members read "Passed", "with 1 ballot", and nothing says that this question had no quorum. The log says only that the settings changed. Should members see changes to the quorum, as they see removals?
2. **A result can give away a remaining supply,** which SPEC.md says members never see. Bo alone votes, Yes +5, and the result shows 1 ballot and 5 bonus votes. Whoever knows that the ballot was his knows that he has none left. The page warns that totals can give away a vote, and doesn't mention the supply.
3. **Voting No can pass a motion.** With 3 ballots needed, two Yes ballots lapse, but two Yes and one No pass. The ballot doesn't warn of that.
4. **The log can suggest who moved bonus votes,** though the ticket says that no line tells of a move. Ann confirms a move just after her session has ended, and signs in again as the page asks. The log has `unknown_caller "POST /_calls/ballots/move_bonus"`, and soon afterward her id and `logged in`. Any member can match that id to her name. It doesn't show the questions or the number.
5. **A delayed request can override a later decision.** Bo's Yes +5 is held up. He casts No from another device, and withdraws it. The Yes +5 then arrives, and is counted. Likewise, a held-up move is taken after its member has made it elsewhere and moved the votes back.
6. **A reminder can be lost with nobody told.** If the relay answers 550 for a minute as reminders go out, none is sent once it recovers, and the log is empty. Some relays answer that way for a sending limit.

## 2027-01-08, at 2506e1b

**No bug found.** This review looked where the one above didn't: at accounts, the secretary's screens, mail and hosting.

### What I tried

- **Accounts:** a reset link across a removal and a return; promoting and removing someone who is only invited; accepting an invitation as it's withdrawn, 20 times; odd addresses; a restart after ADMIN_EMAIL's secretary was removed.
- **In Chromium:** two secretaries editing one question, or the settings; a demotion while typing; a question ending, or a member being renamed, under an open dialog or menu; Back between half-filled ballots, after a rewording and after signing out; double clicks on the ballot's buttons; half-typed dates, overlong text, and odd text followed by an edit of the day alone; searching Decisions; a deadline in six time zones, one across a change of clocks.
- **Secrecy:** a member who alters their page's requests for live updates got the same replies before and after someone else's move.
- **Mail:** ten full mailboxes among thirty, which held up nobody else's notices; titles that look like mail headers; a question posted while mail wasn't set up, whose notices went later. In scenes, reminders with a slow relay, a full disk, a kill and a shutdown.
- **Hosting, on a release build:** a proxy's headers, calls from another site, and a data folder that's missing, linked, or replaced while in use. No ballot that had been accepted was lost.
- **At size:** 200 members voted within ten seconds, all polling for updates, in a club with 500 long questions. No ballot took over 0.3 s, and the result matched my own count.

I couldn't try `stet deploy docker`, out/backup or the verifying step of `stet release --verify`, since this toolchain lacks their tools.

### For the owner to decide

I saw each of these, and they're numbered on from the list above. The first five follow from rules in NOTES.md, but could hurt someone.

7. **A secretary can vote in an invitee's place.** They invite Eve, withdraw that before she accepts, and invite a second address of their own as "Eve". They then cast Yes +5 from both accounts. Members see an Eve who can vote, and the history has nothing. Should it list invitations and withdrawals?
8. **A secretary can put a removal under another's name.** They rename themselves "Ann", who is also a secretary, remove Bo, and change their name back. The history says for good that Ann removed Bo. Only the server's log says otherwise.
9. **A mistyped day can't be corrected.** A secretary moves a question's day to 2072 in place of 2027. It can then be neither moved back nor closed. The only way out is to cancel it, which discards its ballots.
10. **A new club's quorum can be far smaller than meant.** With a quorum of 50%, three members and twenty invitations pending, a question needs 2 ballots for good. The first screen leads straight from inviting to posting, and the form doesn't show how many will be needed.
11. **Two people who share an address become one, with no warning.** Invite Pat and then Sam at one address, before Pat accepts. The page says that each invitation is on its way, but only Sam is listed.

In the last two, NOTES.md promises more than the server does. I don't count them as bugs, since they're the server library's way of stopping and logging.

12. **A reminder can be sent twice,** though NOTES.md says that one that the relay may already have taken isn't sent again. Kill the server after the relay has a reminder and before it confirms, and the member gets another at the next start. A shutdown does the same if the relay never confirms.
13. **The log can say how many were reminded, or that someone tried a move.** A shutdown as three reminders go out logs `waiting up to 19 s more for the relay to confirm emails (3 in all)`. A move while the data folder is missing logs `503 no such file or folder (POST /_calls/ballots/move_bonus)`, and isn't saved. Neither line names anyone.
