# Notes

## Rules that always hold

Who may see and do what:

- A visitor can only sign in, or ask for a link to choose a password. Nobody joins without a secretary's invitation, and an invitation never replaces or renames another person's.
- A member sees every question, how many ballots it has, every result, and the names of everyone who is invited, in the club or removed from it. No totals are shown until a question closes.
- Only I can cast, change or withdraw my ballot, and only while its question is open and before any deadline. Nobody else, not even a secretary, is shown whether I voted, my ballot or my remaining supply.
- A secretary is a member who also posts, edits, closes and cancels questions, changes the club's settings, and invites and removes people. Only a secretary sees email addresses.
- No page, reply or line of the log tells anyone who was reminded, or how many. The owner accepts one exception: a shutdown may log how many were going out.
- Every invitation, withdrawal, removal, letting back in and change of the quorum that a secretary makes is in the history, and no entry is ever changed or lost. Every member can read it, and it has no email addresses.

Votes:

- Every member has one ordinary vote on each question. That includes a secretary, and someone who joins while it's open. An abstention takes no bonus votes, and is on neither side.
- Everyone has the same supply in a year, and it doesn't change once that year has a question.
- Nobody commits more bonus votes than they have, even across several open questions, or any from a year that ended before they were invited.
- A move of bonus votes happens whole or not at all, and changes nothing but the bonus votes on two of my own ballots from one year. Until a result is counted, it changes nothing that anyone else sees, and no email or line of the log tells of it. The owner accepts one exception: the log may show that a move was tried and not saved.
- A cancellation or a lapse returns every bonus vote that was put on the question.

Questions:

- A question's wording doesn't change while it has a ballot, or once its year has ended. One that has been closed, has lapsed or has been canceled never changes again, and none is ever deleted.
- A result is the sum of the ballots that its question had when it closed. A motion passes only with strictly more weight for than against, so a tie fails.
- How many ballots a question needs is fixed when it's posted. It never passes, fails or shows totals with fewer.
- A binding day is never set more than 360 days after today's date in UTC, moved earlier or cleared. Its question is never counted early, its result is that of the ballots held at the deadline, and from then on it can't be edited or canceled.

## Other rules that a user would notice

Years and supplies:

- The club's year starts at midnight UTC on the first of a month, which is January unless a secretary chooses another before the club's first question.
- The supply is from 1 to 20 bonus votes, and starts at 5. A change applies from the first year that has no question yet. Unused bonus votes don't carry over.
- A question takes the bonus votes of the year that it was posted in, and returns any to that year. After that year it can still be voted on, given a later day, closed or canceled.
- Someone who joins partway through a year gets its whole supply. On an earlier year's question they have only their ordinary vote, and their ballot says why. That goes by when they were invited, or added by ADMIN_EMAIL, which changes only if the invitation is withdrawn and a new one made. Anyone who was saved with no such date counts as having always been there.

Ballots and results:

- A member may put all of their remaining bonus votes on one question. They count on the same side as the ordinary vote, and are spent when it's counted, win or lose.
- A ballot may be Abstain, which is sealed, changed and withdrawn like any other. A result gives the number of abstentions, and if every ballot abstains, the motion fails.
- A sealed Yes or No offers "Move bonus votes here", if any of the member's other open questions of that year holds some of theirs. It lists those in the order posted, with how many each holds. They choose one and a number from 1 up to that, see how both ballots will read, and confirm. They need none left, both ballots keep their sides even if one is left with no bonus votes, and the moved votes are spent or returned with their new question. Any other move is refused with the reason, and so is one where either ballot has changed since it was shown, or either deadline has come.
- A decision was "turned around" if it would have gone the other way without bonus votes. That includes a tie that they broke in favor, and a majority in favor that they brought to a tie.
- Before and after sealing a ballot, and on the Decisions screen, members read that no name is ever shown with a ballot, but that the totals can give a vote away. A secretary is warned before closing a question that would lapse, or else has only one or two ballots.
- The ballots of a question that's canceled or lapses are discarded uncounted, so nobody sees even their own afterward.
- If a ballot arrives or the year ends while a secretary is rewording a question, their text can't be saved, but stays on the screen for them to copy. They're told to cancel the question and post a new one.

The quorum:

- The quorum is a whole percentage from 0 to 100, and starts at 0, meaning none. A question needs that share of the people who can vote when it's posted, rounded up, which leaves out anyone who is only invited or has been removed. Each ballot counts once toward it, whatever its bonus votes. That includes an abstention, a newcomer's and a removed member's.
- A question that closes with too few ballots lapses. It's listed in Decisions as "No quorum", shows only how many ballots it had and needed, and is never a turnaround.
- Ballots are shown against the number needed on open questions, in results, in the emails about both and in the text for the minutes. A question that needs none shows just its number of ballots, and while the club has a quorum, its page says that it was posted with no minimum.

Deadlines and mail:

- A "vote by" day sets a deadline of 12:00 UTC the next day, when it has passed in every time zone. Pages give that in the reader's own time, and emails in UTC. A day can be added or moved later, with no email, but not to one whose deadline has come. The refusal of one that's too far ahead gives the latest day allowed, and a farther one that's already saved doesn't block other edits. The question closes itself within a minute of its deadline, or when a stopped server next starts, and is dated at the deadline. A secretary can cancel it until then, but can only close a question that has no deadline.
- A question from before there were quorums and deadlines has neither, and no reminder. Any day that it has or is given is only the secretary's plan, and can be any distance ahead.
- Members are emailed when a question is posted, closed or canceled, unless they did it themselves or have turned notices off.
- 48 hours before a deadline that was set at least that far ahead, one reminder goes to everyone who can vote, has no ballot on the question and hasn't turned notices off. Moving the day drops the old one's if it's unsent. One that's held up goes later to those who still have no ballot, unless the deadline has passed. One that the relay refuses for good, or may already have taken, isn't sent again. The owner accepts one exception: a stop during sending may repeat a reminder.

Members and the history:

- An invitation to an address that has one pending under another name is refused, and the refusal says whose it is. Names have to match exactly, so "pat" isn't "Pat". To correct a name, withdraw the invitation and make a new one.
- There can be several secretaries. Each can demote or remove any other, but not themselves.
- A removed member's ballots still count, even on an open question. If they're let back in, they return as an ordinary member, with their supply as they left it, plus whatever has been returned since.
- The history is on the Members screen, newest first, and can be filtered to one kind of entry. An entry says who it's about, or what the quorum was changed from and to, and by which secretary and when. It has the names as they were then, and adds any that has changed since, as in "Ann (now Secretary)", unless that person's invitation was withdrawn. An address that was typed as a name is cut short, as in "eve@…". There's no entry for a request that's refused or changes nothing, for sending an invitation again, or for a secretary who is added by ADMIN_EMAIL.
- A question's page names, once each, everyone who was removed while it was open, or who was out at some time while it was open and has since been let back in. It uses the name that they had while they were out, never shows whether they voted, and links to the history's removals and returns. A withdrawn invitation doesn't count, and nor does a removal after its deadline. A question that ended before there was a history names nobody.
- The server's log says which secretary did what, and who signs in, but not who votes.
