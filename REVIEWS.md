# Reviews

## 2027-01-08, at b8108d2

**No bug found.**

### What I tried

- **On the built server:** moves of -1, 0, too many, 2^63 and 1.5; a stranger; one move repeated by its member, by another, and after a kill; 1,800 casts and moves by one member from 12 callers at once. Titles with emoji, line breaks and control characters, through to the mail. The first and last days of the calendar. One address invited in several spellings, and ADMIN_EMAIL set to a member's. A second server on the same data, and a data file cut short, both of which refuse to start.
- **At size:** 200 members and 500 questions, with 100,000 ballots. A result matched my own count. Closing took under 0.1 s, a move 6 ms and a restart 0.3 s, in 70 MB.
- **In the page:** a move while offline, with "Keep them as they are" or Escape pressed as it waits; across the year's end, and a restart at the deadline; while another tab is changing the ballot; and as the session ends, with the same member or another then signing in. In Chromium, a supply of 20 and the longest titles on a phone, and tables of more than one page.

### For the owner to decide

README.md or NOTES.md names each of these gaps. I saw each, and each could hurt someone.

1. **A secretary can skip the quorum without members noticing.** With a quorum of 75% and four members, the secretary sets it to 0, posts, sets it back, votes Yes and closes. Members read "Passed", "with 1 ballot", and nothing says that this question had no quorum. The log says only that the settings changed. Should members see changes to the quorum, as they see removals?
2. **A result can give away a remaining supply,** which SPEC.md says members never see. Bo alone votes, Yes +5, and the result shows 1 ballot and 5 bonus votes. Whoever knows that the ballot was his knows that he has none left. The page warns that totals can give away a vote, and doesn't mention the supply.
3. **Voting No can pass a motion.** With 3 ballots needed, two Yes ballots lapse, but two Yes and one No pass. The ballot doesn't warn of that.
4. **The log can suggest who moved bonus votes,** though the ticket says that no line tells of a move. Ann confirms a move just after her session has ended, and signs in again as the page asks. The log has `unknown_caller "POST /_calls/ballots/move_bonus"`, and soon afterward her id and `logged in`. Any member can match that id to her name. It doesn't show the questions or the number.
5. **A delayed request can override a later decision.** Bo's Yes +5 is held up. He casts No from another device, and withdraws it. The Yes +5 then arrives, and is counted. Likewise, a held-up move is taken after its member has made it elsewhere and moved the votes back.
6. **A reminder can be lost with nobody told.** If the relay answers 550 for a minute as reminders go out, none is sent once it recovers, and the log is empty. Some relays answer that way for a sending limit.
