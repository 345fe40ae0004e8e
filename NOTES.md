# Notes

## Open questions

None.

## Rules that always hold

Who may see and do what:

- A visitor can only sign in, or ask for a link to choose a password. Nobody joins without a secretary's invitation.
- A member sees every question, how many ballots it has, every result and the other members' names. They see and change only their own ballots, and see only their own supply.
- Every invitation, withdrawal, removal, letting back in and change of the quorum that a secretary makes is in the history, and no entry is ever changed or lost. Every member can read it, and it has no email addresses.
- An invitation never replaces or renames another person's.
- A secretary is a member who also posts, edits, closes and cancels questions, changes the club's settings, and invites and removes people. Only a secretary sees email addresses. They see no more of anyone's ballot or supply than other members do.

Voting:

- Every member has one ordinary vote on each question. That includes a secretary, and someone who joins while it's open.
- Nobody can commit more bonus votes than they have, even across several open questions at once.
- Nobody commits bonus votes from a year that ended before they were invited.
- Only I can cast, change or withdraw my ballot, and only while its question is open and before any deadline.
- A move of bonus votes happens whole or not at all, and changes nothing but the bonus votes on two of my own ballots.
- Until a result is counted, a move changes nothing that anyone else sees, and no email or line of the log tells of it. The owner accepts one exception: the log may show that a move was tried and not saved.
- Nobody else is shown whether I voted, my ballot or my remaining supply. No totals are shown until a question closes.
- No page, reply or line of the log tells anyone who was reminded, or how many. The owner accepts one exception: a shutdown may log how many were going out.
- An abstention takes no bonus votes, and is on neither side.
- A question's wording doesn't change while it has a ballot, or once its year has ended.
- A result is the sum of the ballots that its question had when it closed.
- A motion passes only with strictly more weight for than against, so a tie fails.
- How many ballots a question needs is fixed when it's posted. It never passes, fails or shows totals with fewer.
- A question with a deadline is never counted early, and its result is that of the ballots held at the deadline. From then on it can't be edited or canceled.
- A deadline is never moved earlier or cleared.
- No binding day is set more than 360 days after today's date in UTC.
- A cancellation or a lapse returns every bonus vote that was put on the question.
- A question that has been closed, has lapsed or has been canceled never changes again, and no question is ever deleted.
- Everyone has the same supply in a year, and it doesn't change once that year has a question.

## Other rules that a user would notice

- A decision was "turned around" if it would have gone the other way without bonus votes. That includes a tie that they broke in favor, and a majority in favor that they brought to a tie.
- Totals are exact, and the number of ballots is shown as it changes. Before and after sealing a ballot, and on the Decisions screen, members read that no name is ever shown with a ballot, but that the totals can give a vote away when few people vote or all agree. A secretary is warned before closing a question that would lapse, or else has only one or two ballots.
- A member may put all of their remaining bonus votes on one question. They count on the same side as the ordinary vote.
- A sealed Yes or No ballot on an open question offers "Move bonus votes here", if any of the member's other open questions of that year holds some of theirs. It lists those in the order posted, with how many each holds. They choose one and a number from 1 up to that, see how both ballots will read, and confirm.
- Bonus votes can't be moved between two years' questions.
- A move needs no bonus votes left, and leaves as many as before. Both ballots keep their sides, and one that gives up all of its bonus votes stays as a plain ballot. The moved votes are then spent or returned with the question that they were moved to.
- A move is refused, with the reason, if the number is out of range, the questions are the same or of different years, the receiving ballot is missing or is Abstain, either question is over, or either ballot has changed since the screen showed it. A question is over from its deadline on, even if it hasn't yet closed itself.
- A ballot may be Abstain. It's sealed, changed and withdrawn like any other, and a result gives the number of abstentions. If every ballot abstains, the motion fails.
- The quorum is a whole percentage from 0 to 100, which a secretary sets. It starts at 0, meaning none. A question needs that percentage of the people who can vote when it's posted, rounded up. Someone who is only invited, or has been removed, can't vote.
- Each ballot counts once toward the quorum, whatever its bonus votes. That includes an abstention, a newcomer's and a removed member's.
- A question that closes with too few ballots lapses. Its outcome is "No quorum", and it shows only how many ballots it had and needed. It's listed in Decisions, and is never a turnaround.
- Ballots are shown against the quorum on open questions, in results, in the emails about both and in the text for the minutes. A question that needs no ballots shows just its number of ballots. While the club has a quorum, that question's page also says that it was posted with no minimum number of ballots, whether it's open or over.
- Bonus votes on a question that's counted are spent, whether that side won or lost.
- Unused bonus votes don't carry over. Someone who joins partway through a year gets its whole supply. On an earlier year's question they have only their ordinary vote, and their ballot says why.
- An invitation to an address that has one pending under another name is refused, and the refusal says whose it is. Names have to match exactly, so "pat" is another name than "Pat". To correct a name, withdraw the invitation and make a new one.
- Sending an invitation again, or removing someone and letting them back in, doesn't change when they were invited. Withdrawing an invitation and making a new one does. A secretary added by ADMIN_EMAIL is invited when they're added. People who were saved before these dates were kept count as having always been there.
- The ballots of a question that's canceled or lapses are discarded uncounted, so nobody sees even their own afterward.
- The supply is from 1 to 20 bonus votes, and is 5 unless a secretary changes it. A change applies from the first year that has no question yet.
- The club's year starts at midnight UTC on the first of a month, which is January unless a secretary chooses another before the club's first question.
- A "vote by" day binds. Its deadline is 12:00 UTC the next day, when it has passed in every time zone. Pages give that in the reader's own time, and emails in UTC. A day can be added or moved later, but not set to one whose deadline has come. The refusal of one that's too far ahead gives the latest day allowed. A farther day that's already saved stays, and doesn't block other edits. No email says that a day was added or moved.
- A question with a deadline closes itself within a minute, or when a stopped server next starts, and is dated at its deadline. A secretary can't close it, but may cancel it until then. A question with no day is closed by a secretary.
- 48 hours before a deadline, a reminder goes to everyone who can vote, has no ballot on the question and hasn't turned notices off. Each deadline has one, unless it was set less than 48 hours ahead. Moving the day drops the old one's if it's unsent.
- A reminder that's held up, by a stopped server or a mail relay that's down, goes later to those who still have no ballot, unless the deadline has passed. One that the relay refuses for good, or may already have taken, isn't sent again. The owner accepts one exception: a stop during sending may repeat a reminder.
- A question that was posted before there were quorums and deadlines has neither, and no reminder. Its day is only the secretary's plan, even one that's added or moved later, and can be any distance ahead.
- A question belongs to the year that it was posted in, and takes that year's bonus votes. After that year it can still be voted on, given a later "vote by" day, closed or canceled. If it's canceled or lapses, its bonus votes go back to that year.
- If a ballot arrives or the year ends while a secretary is rewording a question, their text can't be saved, but stays on the screen for them to copy. They're told to cancel the question and post a new one.
- Every member sees the names of everyone who is invited, in the club or removed from it.
- The history is on the Members screen, newest first, and can be filtered to one kind of entry, such as removals and returns. A question's page that names anyone links to just those. An entry says who it's about, or what the quorum was changed from and to. It also says by which secretary and when, with the names as they were then. Where someone in it now has another name, it shows both, as in "Ann (now Secretary)". Someone whose invitation was withdrawn has only the name that they had. An address that was typed as a name is cut short there, as in "eve@…".
- A request that's refused or changes nothing adds no entry to the history. Nor does sending an invitation again, or a secretary's being added by ADMIN_EMAIL. An existing club gets no entries for the past.
- A question's page names, once each, everyone who was removed while it was open, or who was out at some time while it was open and has since been let back in. It uses the name that they had while they were out, and never shows whether they voted. Withdrawing an invitation isn't a removal. A removal after its deadline doesn't count, even if the question hadn't yet closed itself. A question that ended before there was a history names nobody.
- A removed member's ballots still count, even on a question that's open. If they're let back in, their supply is as they left it, plus whatever a cancellation or a lapse has returned since.
- There can be several secretaries. Each can demote or remove any other, but not themselves. One who is removed and let back in returns as an ordinary member.
- Two members can have the same name.
- The server's log says which secretary did what, and who signs in, but not who votes.
- Members are emailed when a question is posted, closed or canceled, unless they've turned that off. The secretary who did it isn't. When a question closes itself, secretaries are emailed too.
